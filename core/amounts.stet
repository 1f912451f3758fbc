// Why no sum of costs overflows. Each client has a share of max_amount that covers any of its
// bills, and so does each site, so a running total stays within the shares that it has passed.

import ./problems { Problem, barred, max_amount }
import ./rules
import ./validity { magnitude, worst_opening, worst_service }

// The shares of the first `count` clients.
pub spec fn client_shares(problem: Problem, count: Int) -> Int {
  opaque

  require 0 <= count <= problem.weights.size
  claim 0 <= result <= max_amount
  claim if count == 0 { result == 0 }

  worst_service(problem.weights, problem.outside_prices, problem.costs, count)
}

// The shares of the first `count` sites.
pub spec fn site_shares(problem: Problem, count: Int) -> Int {
  opaque

  require 0 <= count <= problem.sites.size
  claim 0 <= result <= max_amount
  claim if count == 0 { result == 0 }

  worst_opening(problem.sites[..count])
}

// The client's bill at this cost is within its share.
pub spec fn fits(problem: Problem, client: Int, cost: Int) -> Bool {
  0 <= client < problem.weights.size
    and magnitude(cost) <= max_amount
    and magnitude(problem.weights[client] * cost)
      <= client_shares(problem, client + 1) - client_shares(problem, client)
}

pub proof fn cost_fits(problem: Problem, site: Int, client: Int) {
  require 0 <= site < problem.sites.size, 0 <= client < problem.weights.size
  claim problem.costs[site][client] == barred or fits(problem, client, problem.costs[site][client])
}

pub proof fn price_fits(problem: Problem, client: Int) {
  require 0 <= client < problem.weights.size
  claim if problem.outside_prices[client] is some(price) { fits(problem, client, price) }
}

pub proof fn opening_cost_fits(problem: Problem, site: Int) {
  require 0 <= site < problem.sites.size
  claim magnitude(problem.sites[site].opening_cost)
    == site_shares(problem, site + 1) - site_shares(problem, site)
}

pub proof fn total_fits(problem: Problem, is_open: [Bool]) {
  require rules.is_permitted(problem, is_open)
  claim magnitude(rules.total(problem, is_open)) <= max_amount

  opening_costs_fit(problem, is_open, is_open.size)
  bills_fit(problem, is_open, problem.weights.size)
}

proof fn opening_costs_fit(problem: Problem, is_open: [Bool], count: Int) {
  require is_open.size == problem.sites.size, 0 <= count <= is_open.size
  decreases count
  claim magnitude(range_list(0, count)
      .sum(site => if is_open[site] { problem.sites[site].opening_cost } else { 0 }))
    <= site_shares(problem, count)

  if count > 0 { opening_costs_fit(problem, is_open, count - 1) }
}

proof fn bills_fit(problem: Problem, is_open: [Bool], count: Int) {
  require rules.is_permitted(problem, is_open), 0 <= count <= problem.weights.size
  decreases count
  claim magnitude(range_list(0, count).sum(client => rules.bill(problem, is_open, client)))
    <= client_shares(problem, count)

  if count > 0 {
    client = count - 1
    bills_fit(problem, is_open, client)
    price_fits(problem, client)
    prove every site in 0..is_open.size {
      problem.costs[site][client] == barred or fits(problem, client, problem.costs[site][client])
    } by {
      cost_fits(problem, site, client)
    }

    prove fits(problem, client, rules.unit_cost(problem, is_open, client))
  }
}
