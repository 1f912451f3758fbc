// Problems on which the search could settle on a dear site or a high price that it doesn't need.

import siting { Client, Limits, Problem, Site, solve }

// Each depot serves two neighboring clients. The last site is a hub, which serves them all.
fn ring(depots: Size, hub_cost: Int, limits: Limits = Limits {}) -> Problem {
  require depots > 0

  sites = List.filled(depots, Site { opening_cost: 100 }) + [Site { opening_cost: hub_cost }]
  Problem.from_function(sites, List.filled(depots, 1), (site, client) => {
    if site == depots { return some(50) }
    if client == site or client == (site + 1) % depots { some(1) } else { none }
  }, limits)
}

test "a dear hub stays closed when depots can do its work" {
  expect solve(ring(9, 1_000_000)).total == 509
  expect solve(ring(100, 1_000_000)).total <= 5400
}

test "a hub opens when it has to, or when it's cheap" {
  needed = solve(ring(9, 1_000_000, Limits { max_open: 4 }))
  expect needed.sites == [9] and needed.total == 1_000_450

  cheap = solve(ring(9, 10))
  expect cheap.sites == [9] and cheap.total == 460
}
