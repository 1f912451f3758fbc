// Adds up what a choice of sites costs.

import ./allowances { priced_weight_fits }
import ./amounts
import ./nearest { Nearest, all_fit }
import ./problems { Problem, max_amount }
import ./rules
import ./validity { magnitude, priced_weight }

internal fn opening_cost(problem: Problem, is_open: [Bool]) -> Int {
  proved require is_open.size == problem.sites.size
  claim never panics
  claim result == rules.opening_cost(problem, is_open) and magnitude(result) <= max_amount

  var sum = 0
  for site, flag in is_open {
    invariant magnitude(sum) <= amounts.site_shares(problem, site)

    proof amounts.opening_cost_fits(problem, site)
    if flag { sum += problem.sites[site].opening_cost }
  }

  sum
}

// Returns the service cost, and then the outside cost.
internal fn client_costs(problem: Problem, nearest: [Nearest]) -> (Int, Int) {
  proved require all_fit(nearest, problem)
  claim never panics
  claim result.0 == service_bills(problem, nearest, nearest.size)
  claim result.1 == outside_bills(problem, nearest, nearest.size)
  claim magnitude(result.0) + magnitude(result.1) <= max_amount

  var service = 0, outside = 0
  for client, near in nearest {
    invariant magnitude(service) + magnitude(outside) <= amounts.client_shares(problem, client)

    if near.has_site() {
      service += problem.weights[client] * near.cost
    } else {
      outside += problem.weights[client] * problem.outside_price(client)
    }
  }

  (service, outside)
}

internal fn unserved_weight(problem: Problem, nearest: [Nearest]) -> Int {
  proved require all_fit(nearest, problem)
  claim never panics
  claim result == range_list(0, nearest.size)
    .sum(client => if nearest[client].has_site() { 0 } else { problem.weights[client] })
  claim 0 <= result <= max_amount

  var sum = 0
  for client, near in nearest {
    invariant 0 <= sum <= priced_weight(problem.weights, problem.outside_prices, client)

    proof priced_weight_fits(problem, client + 1)
    if not near.has_site() { sum += problem.weights[client] }
  }

  sum
}

internal spec fn service_bills(problem: Problem, nearest: [Nearest], count: Int) -> Int {
  require count <= nearest.size, count <= problem.weights.size

  range_list(0, count).sum(client => if nearest[client].has_site() {
    problem.weights[client] * nearest[client].cost
  } else {
    0
  })
}

internal spec fn outside_bills(problem: Problem, nearest: [Nearest], count: Int) -> Int {
  require count <= nearest.size, count <= problem.weights.size

  range_list(0, count).sum(client => if nearest[client].has_site() {
    0
  } else {
    problem.weights[client] * problem.outside_price(client)
  })
}

internal proof fn bills_match_rules(problem: Problem, is_open: [Bool], nearest: [Nearest]) {
  require is_open.size == problem.sites.size, nearest.size == problem.weights.size
  require every client, near in nearest { rules.least_cost(problem, is_open, client) == near.cost }
  claim service_bills(problem, nearest, nearest.size) == rules.service_cost(problem, is_open)
  claim outside_bills(problem, nearest, nearest.size) == rules.outside_cost(problem, is_open)
  claim rules.service_cost(problem, is_open) + rules.outside_cost(problem, is_open)
    == rules.all_bills(problem, is_open)
}
