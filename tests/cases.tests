// Makes problems for the tests.

import random
import siting { Client, Limits, Problem, Site }
import ../bench/maps { Layout, map_of }
import ./model { Case }

// Its costs follow no geometry. Some cases are full of ties, some have negative costs or barred
// pairs, and some have no answer.
pub fn random_case(seed: Int, most_sites: Int = 7, most_clients: Int = 10) -> Case {
  var rng = random.new(seed)
  dearest = [1, 3, 20, 1000, 1_000_000_000_000_000][rng.below(5)]
  cheapest = if rng.chance(0.2) { -dearest } else { 0 }
  barred_share = [0.0, 0.2, 0.5, 0.7][rng.below(4)]
  fixed_share = [0.0, 0.0, 0.2][rng.below(3)]
  opening_scale = rng.below(6)

  sites = List.filled_by(1 + rng.below(most_sites), _ => Site {
    opening_cost: opening_scale * (cheapest + rng.below(dearest - cheapest + 1)),
    is_fixed: rng.chance(fixed_share),
  })

  clients = List.filled_by(rng.below(most_clients + 1), _ => {
    surely_allowed = rng.below(sites.size)
    costs: List<Int?> = List.filled_by(sites.size, site => {
      cost = cheapest + rng.below(dearest - cheapest + 1)
      if site != surely_allowed and rng.chance(barred_share) { none } else { some(cost) }
    })

    Client { weight: rng.below(5), costs }
  })

  min_open = if rng.chance(0.3) { rng.below(sites.size + 1) } else { 0 }
  least = max(min_open, sites.count(site => site.is_fixed))
  max_open: Size? = if rng.chance(0.6) { least + rng.below(sites.size / 2 + 2) } else { none }
  Case { sites, clients, limits: Limits { min_open, max_open } }
}

// A random case in which some or all of the clients have a price, often equal to one of its costs.
// Most have a limit on the unserved weight.
pub fn priced_case(seed: Int, most_sites: Int = 7, most_clients: Int = 10) -> Case {
  var case = random_case(seed, most_sites, most_clients), rng = random.new(seed ^ 1)
  priced_share = [0.3, 0.8, 1.0][rng.below(3)]
  for edit client in case.clients {
    if not rng.chance(priced_share) { continue }
    cost = client.costs[rng.below(client.costs.size)] else 0
    client.outside_price = [cost, cost, cost - 1, 2 * cost, cost / 2][rng.below(5)]
    if rng.chance(0.05) { client.costs = client.costs.map(_ => none) }
  }

  if rng.chance(0.7) {
    never_served = case.unserved(List.filled_by(case.sites.size, site => site))
    least = never_served.sum(number => case.clients[number].weight)
    case.limits.max_unserved_weight = least + rng.below(case.clients.size + 1)
  }

  case
}

// A random case, with or without prices, and some sites to rule out. That may well be refused.
pub fn reduced_case(seed: Int, most_sites: Int = 7) -> Case {
  var rng = random.new(seed ^ 2)
  var case = if rng.chance(0.3) {
    random_case(seed, most_sites)
  } else {
    priced_case(seed, most_sites)
  }

  case.ruled_out =
    List.filled_by(1 + rng.below(case.sites.size / 2 + 1), _ => rng.below(case.sites.size))
  case
}

pub fn problem_of(case: Case) -> Problem {
  problem = Problem.new(case.sites, case.clients, case.limits)
  if case.ruled_out.is_empty() { problem } else { problem.without(case.ruled_out) }
}

// Three depots along a road, with a town beside each. Depot 0 can't reach the far town.
pub fn road() -> Case {
  Case {
    sites: [Site { opening_cost: 10 }, Site { opening_cost: 50 }, Site { opening_cost: 10 }],
    clients: [
      Client { weight: 4, costs: [1, 5, 9] },
      Client { weight: 2, costs: [5, 1, 6] },
      Client { weight: 3, costs: [none, 5, 1] },
    ],
  }
}

// Client 1 may only go to site 0, whose cost equals its price.
pub fn towns(limits: Limits = Limits {}) -> Case {
  Case {
    sites: [Site { opening_cost: 10 }, Site { opening_cost: 50 }, Site { opening_cost: 30 }],
    clients: [
      Client { weight: 4, costs: [1, 5, 9] },
      Client { weight: 2, costs: [5, 7, 6], outside_price: 5 },
      Client { weight: 3, costs: [none, 5, 1], outside_price: 8 },
    ],
    limits,
  }
}

// Each depot costs 100, and serves two neighboring clients for 1. The hubs come after the depots,
// and serve everybody for 50.
pub fn ring(depots: Size, hub_costs: [Int], limits: Limits = Limits {}) -> Case {
  require depots > 0

  sites = List.filled(depots, Site { opening_cost: 100 })
    + hub_costs.map(opening_cost => Site { opening_cost })
  clients = List.filled_by(depots, client => Client {
    costs: List.filled_by(sites.size, site => {
      if site >= depots { return some(50) }
      if client == site or client == (site + 1) % depots { some(1) } else { none }
    }),
  })

  Case { sites, clients, limits }
}

// A map that's small enough for the tests, which aren't optimized.
pub const city = Layout {
  sites: 150,
  clients: 1200,
  opening_costs: :between(5000, 9999),
  weights: :up_to(9),
  side: 1000,
  has_shared_places: true,
  tariff: :blocks,
}

// A site only reaches 200, so it takes just over 20 sites to serve everybody.
pub fn short_range_map(seed: Int, limits: Limits = Limits {}, price: Int? = none) -> Problem {
  map_of(seed, Layout { ..city, range: 200, limits, outside_price: price })
}
