// What the words of SPEC.md mean. The claims are written in these terms, and no code runs them.
// A choice has one flag for each site, which says whether it's open.

import ./problems { Problem, barred }

// What the site would charge for a unit of the client's weight. It's `barred` if the site isn't
// allowed to serve the client.
pub spec fn allowed_cost(problem: Problem, site: Int, client: Int) -> Int {
  require 0 <= site < problem.sites.size, 0 <= client < problem.weights.size

  cost = problem.costs[site][client]
  if problem.outside_prices[client] is some(price) and cost > price { barred } else { cost }
}

// The least that an open site would charge for a unit of the client's weight. It's `barred` if no
// open site is allowed to serve the client.
pub spec fn least_cost(problem: Problem, is_open: [Bool], client: Int) -> Int {
  require is_open.size <= problem.sites.size, 0 <= client < problem.weights.size
  claim every site in 0..is_open.size {
    if is_open[site] { result <= allowed_cost(problem, site, client) }
  }

  claim result <= barred
  claim result == barred or any site in 0..is_open.size {
    is_open[site] and result == allowed_cost(problem, site, client)
  }

  if is_open.size == 0 { return barred }
  last = is_open.size - 1
  others = least_cost(problem, is_open[..last], client)
  if is_open[last] { min(others, allowed_cost(problem, last, client)) } else { others }
}

// No open site is allowed to serve the client.
pub spec fn is_unserved(problem: Problem, is_open: [Bool], client: Int) -> Bool {
  require is_open.size <= problem.sites.size, 0 <= client < problem.weights.size

  least_cost(problem, is_open, client) == barred
}

// What a unit of the client's weight costs, whether it's served or not. It's `barred` if the client
// is unserved and has no price.
pub spec fn unit_cost(problem: Problem, is_open: [Bool], client: Int) -> Int {
  require is_open.size <= problem.sites.size, 0 <= client < problem.weights.size

  if is_unserved(problem, is_open, client) {
    problem.outside_prices[client] else barred
  } else {
    least_cost(problem, is_open, client)
  }
}

pub spec fn unserved_weight(problem: Problem, is_open: [Bool]) -> Int {
  require is_open.size == problem.sites.size

  range_list(0, problem.weights.size)
    .sum(client => if is_unserved(problem, is_open, client) { problem.weights[client] } else { 0 })
}

pub spec fn serves_enough(problem: Problem, is_open: [Bool]) -> Bool {
  is_open.size == problem.sites.size
    and (every client in 0..problem.weights.size {
      if is_unserved(problem, is_open, client) { problem.outside_prices[client] is not none }
    })
    and not exceeds_limit(problem, is_open)
}

pub spec fn exceeds_limit(problem: Problem, is_open: [Bool]) -> Bool {
  require is_open.size == problem.sites.size

  problem.max_unserved_weight is some(limit) and unserved_weight(problem, is_open) > limit
}

pub spec fn open_count(is_open: [Bool]) -> Int { is_open.count(flag => flag) }

pub spec fn keeps_fixed_sites(problem: Problem, is_open: [Bool]) -> Bool {
  is_open.size == problem.sites.size and every site in 0..is_open.size {
    if problem.sites[site].is_fixed { is_open[site] }
  }
}

pub spec fn opens_none_ruled_out(problem: Problem, is_open: [Bool]) -> Bool {
  is_open.size == problem.sites.size and every site in 0..is_open.size {
    if problem.is_ruled_out[site] { not is_open[site] }
  }
}

// Such a choice opens no more sites than are left.
pub proof fn opens_at_most_what_is_left(problem: Problem, is_open: [Bool]) {
  require opens_none_ruled_out(problem, is_open)
  claim open_count(is_open) <= problem.is_ruled_out.count(flag => not flag)
}

pub spec fn is_permitted(problem: Problem, is_open: [Bool]) -> Bool {
  keeps_fixed_sites(problem, is_open)
    and opens_none_ruled_out(problem, is_open)
    and problem.min_open <= open_count(is_open) <= problem.max_open
    and serves_enough(problem, is_open)
}

// The choice that opens every site but these and those that are ruled out already.
pub spec fn all_left(problem: Problem, sites: [Int]) -> [Bool] {
  range_list(0, problem.sites.size)
    .map(site => not problem.is_ruled_out[site] and not sites.has(site))
}

// These are all sites, and opening all that are left would break no rule but max_open.
pub spec fn can_do_without(problem: Problem, sites: [Int]) -> Bool {
  (every site in sites {
    0 <= site < problem.sites.size and not problem.sites[site].is_fixed
  })
    and problem.min_open <= open_count(all_left(problem, sites))
    and serves_enough(problem, all_left(problem, sites))
}

// It has these sites ruled out too, and all else about it reads the same.
pub spec fn is_reduced(problem: Problem, sites: [Int], reduced: Problem) -> Bool {
  reduced.sites == problem.sites
    and reduced.weights == problem.weights
    and reduced.outside_prices == problem.outside_prices
    and reduced.min_open == problem.min_open
    and reduced.max_open == problem.max_open
    and reduced.max_unserved_weight == problem.max_unserved_weight
    and every site in 0..problem.sites.size {
      reduced.is_ruled_out[site] == (problem.is_ruled_out[site] or sites.has(site))
        and every client in 0..problem.weights.size {
          reduced.cost(site, client) == problem.cost(site, client)
        }
    }
}

pub spec fn choice_of(problem: Problem, sites: [Int]) -> [Bool] {
  range_list(0, problem.sites.size).map(site => sites.has(site))
}

pub spec fn names_permitted_sites(problem: Problem, sites: [Int]) -> Bool {
  (every site in sites { 0 <= site < problem.sites.size })
    and is_permitted(problem, choice_of(problem, sites))
}

pub spec fn opening_cost(problem: Problem, is_open: [Bool]) -> Int {
  require is_open.size == problem.sites.size

  range_list(0, is_open.size)
    .sum(site => if is_open[site] { problem.sites[site].opening_cost } else { 0 })
}

pub spec fn service_cost(problem: Problem, is_open: [Bool]) -> Int {
  require is_open.size == problem.sites.size

  range_list(0, problem.weights.size).sum(client => if is_unserved(problem, is_open, client) {
    0
  } else {
    bill(problem, is_open, client)
  })
}

pub spec fn outside_cost(problem: Problem, is_open: [Bool]) -> Int {
  require is_open.size == problem.sites.size

  range_list(0, problem.weights.size).sum(client => if is_unserved(problem, is_open, client) {
    bill(problem, is_open, client)
  } else {
    0
  })
}

pub spec fn bill(problem: Problem, is_open: [Bool], client: Int) -> Int {
  require is_open.size == problem.sites.size, 0 <= client < problem.weights.size

  problem.weights[client] * unit_cost(problem, is_open, client)
}

// The service cost and the outside cost together.
pub spec fn all_bills(problem: Problem, is_open: [Bool]) -> Int {
  require is_open.size == problem.sites.size

  range_list(0, problem.weights.size).sum(client => bill(problem, is_open, client))
}

pub spec fn total(problem: Problem, is_open: [Bool]) -> Int {
  require is_open.size == problem.sites.size

  opening_cost(problem, is_open) + all_bills(problem, is_open)
}

// How much more a client costs after a change, or 0 if that leaves it with no site and no price.
pub spec fn rise_in_cost(problem: Problem, before: [Bool], after: [Bool], client: Int) -> Int {
  require before.size == problem.sites.size,
    after.size == before.size,
    0 <= client < problem.weights.size

  cost = unit_cost(problem, after, client)
  if cost == barred {
    0
  } else {
    problem.weights[client] * (cost - unit_cost(problem, before, client))
  }
}

pub spec fn opened(is_open: [Bool], site: Int) -> [Bool] {
  require 0 <= site < is_open.size

  is_open.with_item_at(site, true)
}

pub spec fn closed(is_open: [Bool], site: Int) -> [Bool] {
  require 0 <= site < is_open.size

  is_open.with_item_at(site, false)
}

pub spec fn is_improvement(problem: Problem, before: [Bool], after: [Bool]) -> Bool {
  require before.size == problem.sites.size

  is_permitted(problem, after) and total(problem, after) < total(problem, before)
}

// If the site is open, closing it doesn't help. If it's closed, opening it doesn't, and nor does
// swapping it for any open site.
pub spec fn is_settled_at(problem: Problem, is_open: [Bool], site: Int) -> Bool {
  require is_open.size == problem.sites.size, 0 <= site < is_open.size

  if is_open[site] {
    return not is_improvement(problem, is_open, closed(is_open, site))
  }

  not is_improvement(problem, is_open, opened(is_open, site)) and every other in 0..is_open.size {
    if is_open[other] {
      not is_improvement(problem, is_open, opened(closed(is_open, other), site))
    }
  }
}

// No single permitted opening, closing or swap lowers the total.
pub spec fn is_settled(problem: Problem, is_open: [Bool]) -> Bool {
  is_open.size == problem.sites.size
    and every site in 0..is_open.size { is_settled_at(problem, is_open, site) }
}

// The choice is permitted, and has a lower total than this.
pub spec fn beats(problem: Problem, is_open: [Bool], amount: Int) -> Bool {
  is_permitted(problem, is_open) and total(problem, is_open) < amount
}

// If the site is open, closing it doesn't beat the amount. If it's closed, opening it doesn't, and
// nor does swapping it for any open site.
pub spec fn no_move_at_beats(problem: Problem, is_open: [Bool], site: Int, amount: Int) -> Bool {
  require 0 <= site < is_open.size

  if is_open[site] { return not beats(problem, closed(is_open, site), amount) }

  not beats(problem, opened(is_open, site), amount) and every other in 0..is_open.size {
    if is_open[other] {
      not beats(problem, opened(closed(is_open, other), site), amount)
    }
  }
}

// No single permitted opening, closing or swap gives a total below the amount.
pub spec fn no_move_beats(problem: Problem, is_open: [Bool], amount: Int) -> Bool {
  every site in 0..is_open.size { no_move_at_beats(problem, is_open, site, amount) }
}

// No permitted choice at all has a lower total.
pub spec fn is_lower_bound(problem: Problem, bound: Int) -> Bool {
  every is_open: List<Bool> {
    if is_permitted(problem, is_open) { bound <= total(problem, is_open) }
  }
}

// No choice at all is permitted.
pub spec fn is_impossible(problem: Problem) -> Bool {
  every is_open: List<Bool> { not is_permitted(problem, is_open) }
}

// Serving enough is no puzzle: all the sites that are left may open, or any one of them would do,
// or none need.
pub spec fn is_easy_to_serve(problem: Problem) -> Bool {
  problem.max_open >= problem.is_ruled_out.count(flag => not flag)
    or (problem.max_open > 0 and bars_nothing(problem))
    or needs_no_sites(problem)
}

pub spec fn needs_no_sites(problem: Problem) -> Bool {
  problem.max_unserved_weight is none
    and every price in problem.outside_prices { price is not none }
}

pub spec fn bars_nothing(problem: Problem) -> Bool {
  every site in 0..problem.sites.size {
    problem.is_ruled_out[site]
      or every client in 0..problem.weights.size { allowed_cost(problem, site, client) != barred }
  }
}
