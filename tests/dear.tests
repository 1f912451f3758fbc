// Problems on which the search could settle on a dear site or a high price that it doesn't need.

import random
import siting { Client, Limits, Options, Problem, Site, solve }
import ../bench/traps { Trap, planted }
import ./cases { problem_of, ring }

test "a dear hub stays closed when depots can do its work" {
  expect solve(problem_of(ring(9, [1_000_000]))).total == 509
  expect solve(problem_of(ring(100, [1_000_000]))).total <= 5400
}

test "a hub opens when it has to, or when it's cheap" {
  needed = solve(problem_of(ring(9, [1_000_000], Limits { max_open: 4 })))
  expect needed.sites == [9] and needed.total == 1_000_450

  cheap = solve(problem_of(ring(9, [10])))
  expect cheap.sites == [9] and cheap.total == 460
}

// 40 depots that each serve a few of 120 clients, and 1 to 4 dear hubs that serve most or all of
// them. Returns the problem and the hubs' numbers.
fn depots_and_hubs(seed: Int) -> (Problem, List<Int>) {
  var rng = random.new(seed)
  numbers = List.filled_by(44, site => Int(site))
  hubs = rng.sample(numbers, 1 + rng.below(4))
  depots = numbers.filter(site => not hubs.has(site))
  sites = numbers.map(site => Site {
    opening_cost: if hubs.has(site) { 10.pow(4 + rng.below(9)) } else { 100 + rng.below(100) },
  })

  hub_share = [0.6, 0.9, 1.0][rng.below(3)]
  clients = List.filled_by(120, _ => {
    nearby = rng.sample(depots, 2 + rng.below(3))
    costs: List<Int?> = numbers.map(site => {
      is_allowed = if hubs.has(site) { rng.chance(hub_share) } else { nearby.has(site) }
      if is_allowed { some(rng.below(10)) } else { none }
    })

    Client { weight: rng.below(4), costs, outside_price: if rng.chance(0.5) { 10 } else { none } }
  })

  max_unserved_weight: Int? = if rng.chance(0.5) { rng.below(30) } else { none }
  (Problem.new(sites, clients, Limits { max_unserved_weight }), hubs)
}

test "offering hubs that nobody has to open costs little, even with no restarts" {
  (problem, hubs) = depots_and_hubs(each(0..20))
  options = Options { restarts: each(0, 8) }
  without_hubs = solve(problem.without(hubs), options).total
  expect solve(problem, options).total <= without_hubs + without_hubs / 20
}

test "a limit on unserved weight doesn't open a site that's dearer than it needs" {
  sites = [100, 1_000_000, 100_000].map(opening_cost => Site { opening_cost })
  clients = [
    Client { weight: 3, costs: [none, 1, 1], outside_price: 2 },
    Client { weight: 11, costs: [1, none, none], outside_price: 2 },
    Client { weight: 38, costs: [none, 1, none], outside_price: 2 },
  ]

  plan = solve(Problem.new(sites, clients, Limits { max_unserved_weight: 38 }))
  expect plan.sites == [0, 2] and plan.total == 100_190
}

// Only sites 3 and 4 can serve everybody within max_open, and anybody who's left out is very dear.
fn last_resort(max_unserved_weight: Int? = none) -> Problem {
  sites = [10, 20, 10, 20, 20].map(opening_cost => Site { opening_cost })
  allowed: List<List<Int>> = [[2, 3], [0, 4], [3, 4], [0, 4], [0, 1, 3], [2, 4]]
  clients = allowed.map(its_sites => Client {
    costs: List.filled_by(5, site => if its_sites.has(site) { some(1) } else { none }),
    outside_price: 1_000_000,
  })

  Problem.new(sites, clients, Limits { max_open: 2, max_unserved_weight })
}

test "a very high price isn't paid when other sites within max_open would serve everybody" {
  plan = solve(last_resort(), Options { seed: each(0, Int.min_value(), Int.max_value()) })
  expect plan.sites == [3, 4] and plan.total == 46
}

test "it is paid once one of those sites is ruled out, unless a limit makes that impossible" {
  plan = solve(last_resort().without([4]))
  expect plan.sites == [0, 2] and plan.total == 1_000_025 and plan.unserved == [2]

  limited = last_resort(max_unserved_weight: 0).without([4])
  expect solve(limited) fails :impossible
}

test "whatever is dear, a plan costs little more than a choice that's known to avoid it" {
  set_time_limit(120s)
  (problem, known) = planted(each(0..6), each(Trap.all))
  total = siting.evaluate(problem, known).total
  expect solve(problem).total <= total + total / 2
}
