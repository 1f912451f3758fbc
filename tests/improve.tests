import siting { Client, Limits, Options, Site }
import ./cases { priced_case, problem_of, random_case, ring, road }
import ./model { Case }

test "it opens, closes and swaps" {
  problem = problem_of(road())
  expect siting.improve(problem, [2]).sites == [0, 2]
  expect siting.improve(problem, [0, 1, 2]).sites == [0, 2]

  just_one = problem_of(Case { ..road(), limits: Limits { max_open: 1 } })
  expect siting.improve(just_one, [1]).sites == [2]
}

test "a fixed site stays open however much it costs" {
  var case = road()
  case.sites[1] = Site { opening_cost: 1_000_000, is_fixed: true }
  expect siting.improve(problem_of(case), [1]).sites == [0, 1, 2]
}

test "a client with no weight isn't stranded to save money" {
  case = Case { ..road(), clients: [Client { weight: 0, costs: [none, 1, none] }] }
  expect siting.improve(problem_of(case), [0, 1, 2]).sites == [1]
}

test "a search that's cut short says so, and one that just finishes has settled" {
  problem = problem_of(road())
  expect not siting.improve(problem, [2], Options { max_moves: 0 }).is_settled
  expect siting.improve(problem, [2], Options { max_moves: 1 }).is_settled
}

test "a limit on moves stops it after the first hub, the second, or some of the depots" {
  (max_moves, total) = each((1, 1_000_909), (2, 909), (3, 809), (6, 509))
  problem = problem_of(ring(9, [1_000_000, 1_000_000]))
  plan = siting.improve(problem, List.filled_by(11, site => Int(site)), Options { max_moves })
  expect plan.total == total and plan.is_settled == (max_moves == 6)
}

test "it never ends up dearer than a single move would" {
  seed = each(0..150)
  case = if seed % 2 == 0 { random_case(seed) } else { priced_case(seed) }
  problem = problem_of(case) catch _ { return }
  for start in case.every_choice() {
    if case.total(start) is none { continue }
    plan = siting.improve(problem, start, Options { bound_rounds: 0 })
    expect case.totals_after_a_move(start).all(total => plan.total <= total)
  }
}

// Raises the limit one move at a time, until the search settles.
fn expect_single_moves(case: Case, start: [Int]) {
  problem = problem_of(case)
  var before = siting.evaluate(problem, start), max_moves = 0
  while not before.is_settled {
    max_moves += 1
    after = siting.improve(problem, start, Options { max_moves })
    expect after.total < before.total
    expect after.sites.count(site => not before.is_open[site]) <= 1
    expect before.sites.count(site => not after.is_open[site]) <= 1
    case.expect_accurate(after)
    before = after
  }

  case.expect_accurate(before)
  expect siting.improve(problem, start).sites == before.sites
}

test "each move opens at most one site and closes at most one, and lowers the total" (seed: Int) {
  case = Case { ..random_case(seed, most_sites: 14, most_clients: 20), limits: Limits {} }
  expect_single_moves(case, List.filled_by(case.sites.size, site => site))
}

test "so it does from any start, with prices and limits" {
  case = priced_case(each(0..60), most_sites: 6)
  for start in case.every_choice() {
    if case.total(start) is not none { expect_single_moves(case, start) }
  }
}

test "so it does whether the hubs go or one stays" {
  case = ring(9, List.filled(each(1, 2, 3), each(10, 101, 1_000_000)))
  expect_single_moves(case, List.filled_by(case.sites.size, site => site))
}
