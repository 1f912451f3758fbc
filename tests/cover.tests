// Problems in which max_open makes it hard to serve everybody.

import random
import siting { Client, Limits, Options, Site, solve }
import ./cases { problem_of, random_case, short_range_map }
import ./model { Case }

// Each list names the sites that may serve one client.
fn cover_case(site_count: Size, allowed: [List<Int>], max_open: Size) -> Case {
  clients = allowed.map(sites => Client {
    costs: List.filled_by(site_count, site => if sites.has(site) { some(1) } else { none }),
  })

  Case {
    sites: List.filled(site_count, Site { opening_cost: 1 }),
    clients,
    limits: Limits { max_open },
  }
}

// Site 2 serves the most clients, but the only answer with two sites is 0 and 1.
fn trap(max_open: Size) -> Case {
  cover_case(3, [[0], [0, 2], [0, 2], [1], [1, 2], [1, 2]], max_open)
}

fn expect_right_verdict(case: Case) {
  if case.optimum() is none {
    expect solve(problem_of(case)) fails :impossible
  } else {
    case.expect_accurate(solve(problem_of(case)))
  }
}

test "it finds an answer that a greedy choice misses" {
  expect solve(problem_of(trap(2))).sites == [0, 1]
}

test "it tells an impossible problem from one that it gave up on" {
  expect solve(problem_of(trap(1))) fails :impossible
  expect solve(problem_of(trap(0))) fails :impossible
  expect solve(problem_of(trap(2)), Options { max_cover_work: 0 }) fails :gave_up
}

test "when the work runs out on a map that has an answer, it gives up" {
  problem = short_range_map(2, Limits { max_open: 22 })
  expect solve(problem, Options { max_cover_work: each(1, 1000, 100_000) }) fails :gave_up
  expect solve(problem).sites.size == 22
}

test "when the work runs out on a map that has no answer, it doesn't guess" {
  problem = short_range_map(2, Limits { max_open: 18 })
  expect solve(problem, Options { max_cover_work: each(1, 1000, 100_000) }) fails :gave_up
  expect solve(problem) fails :impossible
}

// 22 sites can serve this map, and 19 can't. It's the longest search that the default allows, so it
// also shows that the search's tallies don't overflow there.
test "the default amount of work can run out too" {
  set_time_limit(120s)
  expect solve(short_range_map(2, Limits { max_open: 21 })) fails :gave_up
}

test "however little work it may do, it gives the right verdict or none" (seed: Int) {
  var rng = random.new(seed)
  allowed = List.filled_by(16, _ => List.filled_by(3, _ => rng.below(8)))
  for max_open in 2..=5 {
    case = cover_case(8, allowed, max_open)
    has_answer = case.optimum() is not none
    for max_cover_work in [1, 300, 600, 1200, 2400] {
      plan = solve(problem_of(case), Options { max_cover_work }) catch e {
        expect e is :gave_up or not has_answer
        continue
      }

      case.expect_accurate(plan)
    }
  }
}

test "a fixed site uses up room, even if it serves nobody" {
  var case = cover_case(2, [[0]], 1)
  case.sites[1].is_fixed = true
  expect solve(problem_of(case)) fails :impossible
}

test "it has a plan exactly when some choice is permitted" (seed: Int) {
  expect_right_verdict(random_case(seed))
}

test "its verdict is right at every limit, when each client has few sites" (seed: Int) {
  var rng = random.new(seed)
  allowed = List.filled_by(16, _ => List.filled_by(3, _ => rng.below(8)))
  for max_open in 1..=6 { expect_right_verdict(cover_case(8, allowed, max_open)) }
}

// Most of the other sites serve more clients, so the exhaustive search alone gives up on this.
test "it finds 20 sites that were hidden among 200" {
  set_time_limit(120s)
  var rng = random.new(each(1..=3))
  allowed =
    List.filled_by(400, client => [180 + client % 20] + List.filled_by(10, _ => rng.below(180)))
  case = cover_case(200, allowed, 20)
  plan = solve(problem_of(case))
  expect plan.total == case.total(plan.sites.map(site => Int(site)))
}

// Each client has a few sites, and most have a price.
fn partial_case(seed: Int, site_count: Size, client_count: Size, max_open: Size) -> Case {
  var rng = random.new(seed)
  (most_sites, heaviest, priced_share) =
    (1 + rng.below(6), [1, 9, 1000][rng.below(3)], [0.9, 1.0][rng.below(2)])
  allowed = List.filled_by(
    client_count,
    _ => List.filled_by(1 + rng.below(most_sites), _ => rng.below(site_count)),
  )
  var case = cover_case(site_count, allowed, max_open)
  for edit client in case.clients {
    client.weight = rng.below(heaviest + 1)
    if rng.chance(priced_share) { client.outside_price = 1 }
  }

  case
}

// The least weight that a choice can leave unserved, or none if no choice is permitted at all.
fn least_unserved(case: Case) -> Int? {
  widest = case.every_choice()
    .filter(open => open.size == case.limits.max_open and case.total(open) is not none)
  widest.map(open => case.unserved(open).sum(number => case.clients[number].weight)).min()
}

fn expect_exact_threshold(take case: Case) {
  least = least_unserved(case) else {
    expect solve(problem_of(case)) fails :impossible
    return
  }

  case.limits.max_unserved_weight = least
  case.expect_accurate(solve(problem_of(case)))
  if least == 0 { return }
  case.limits.max_unserved_weight = least - 1
  expect solve(problem_of(case)) fails :impossible
}

test "it meets the tightest limit that can be met, and no tighter one" (seed: Int) {
  for max_open in 0..=5 { expect_exact_threshold(partial_case(seed, 7, 16, max_open)) }
}

test "it doesn't give up on 12 sites and 100 clients" {
  set_time_limit(120s)
  expect_exact_threshold(partial_case(each(0..6), 12, 100, max_open: each(3, 6, 9)))
}

test "on a map, it meets a limit that takes a well-chosen few sites" {
  (max_open, max_unserved_weight) = each((12, 800), (16, 200))
  problem = short_range_map(2, Limits { max_open, max_unserved_weight }, price: 200)
  plan = solve(problem, Options { restarts: 0 })
  expect plan.unserved_weight <= max_unserved_weight and plan.sites.size <= max_open
}

test "a small allowance doesn't stop it from finding sites that serve everybody" {
  limits = Limits { max_open: 22, max_unserved_weight: each(0, 1) }
  expect solve(short_range_map(each(1, 2), limits, price: 200), Options { restarts: 0 }) succeeds
}

test "on a map, it shows that far too few sites can't meet a limit" {
  limits = Limits { max_open: 8, max_unserved_weight: 300 }
  expect solve(short_range_map(2, limits, price: 200)) fails :impossible
}

test "forfeits near 10^18 don't overflow a tally" {
  var case = trap(2)
  case.clients = List.filled_by(60, number => case.clients[number % 6])
  case.clients.push(Client { weight: 10.pow(18), costs: [0, none, none], outside_price: 0 })
  case.limits.max_unserved_weight = 10.pow(18) - 1
  expect solve(problem_of(case)).sites == [0, 1]
}
