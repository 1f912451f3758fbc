import random
import siting { Client, Limits, Options, Plan, Site, improve }
import ./cases { priced_case, problem_of, random_case, ring, road }
import ./model { Case }

const dear = 1_000_000

fn improve_from_all(case: Case) -> Plan {
  improve(problem_of(case), List.filled_by(case.sites.size, site => Int(site)))
}

test "it opens, closes and swaps" {
  problem = problem_of(road())
  expect improve(problem, [2]).sites == [0, 2]
  expect improve(problem, [0, 1, 2]).sites == [0, 2]

  just_one = problem_of(Case { ..road(), limits: Limits { max_open: 1 } })
  expect improve(just_one, [1]).sites == [2]
}

test "a fixed site stays open however much it costs" {
  var case = road()
  case.sites[1] = Site { opening_cost: 1_000_000, is_fixed: true }
  expect improve(problem_of(case), [1]).sites == [0, 1, 2]
}

test "a client with no weight isn't stranded to save money" {
  case = Case { ..road(), clients: [Client { weight: 0, costs: [none, 1, none] }] }
  expect improve(problem_of(case), [0, 1, 2]).sites == [1]
}

test "a search that's cut short says so, and one that just finishes has settled" {
  problem = problem_of(road())
  expect not improve(problem, [2], Options { max_moves: 0 }).is_settled
  expect improve(problem, [2], Options { max_moves: 1 }).is_settled
}

test "a limit on moves stops it after the first hub, the second, or some of the depots" {
  (max_moves, total) = each((1, 1_000_909), (2, 909), (3, 809), (6, 509))
  problem = problem_of(ring(9, [1_000_000, 1_000_000]))
  plan = improve(problem, List.filled_by(11, site => Int(site)), Options { max_moves })
  expect plan.total == total and plan.is_settled == (max_moves == 6)
}

test "it never ends up dearer than a single move would" {
  seed = each(0..150)
  case = if seed % 2 == 0 { random_case(seed) } else { priced_case(seed) }
  problem = problem_of(case) catch _ { return }
  for start in case.every_choice() {
    if case.total(start) is none { continue }
    plan = improve(problem, start, Options { bound_rounds: 0 })
    expect case.totals_after_a_move(start).all(total => plan.total <= total)
  }
}

// Raises the limit one move at a time, until the search settles.
fn expect_single_moves(case: Case, start: [Int]) {
  problem = problem_of(case)
  var before = siting.evaluate(problem, start), max_moves = 0
  while not before.is_settled {
    max_moves += 1
    after = improve(problem, start, Options { max_moves })
    expect after.total < before.total
    expect after.sites.count(site => not before.is_open[site]) <= 1
    expect before.sites.count(site => not after.is_open[site]) <= 1
    case.expect_accurate(after)
    before = after
  }

  case.expect_accurate(before)
  expect improve(problem, start).sites == before.sites
}

test "each move opens at most one site and closes at most one, and lowers the total" (seed: Int) {
  case = Case { ..random_case(seed, most_sites: 14, most_clients: 20), limits: Limits {} }
  expect_single_moves(case, List.filled_by(case.sites.size, site => site))
}

test "so it does from any start, with prices and limits" {
  case = priced_case(each(0..60), most_sites: 6)
  for start in case.every_choice() {
    if case.total(start) is not none { expect_single_moves(case, start) }
  }
}

test "so it does whether the hubs go or one stays" {
  case = ring(9, List.filled(each(1, 2, 3), each(10, 101, 1_000_000)))
  expect_single_moves(case, List.filled_by(case.sites.size, site => site))
}

test "one, two or three dear hubs all close, and the depots stay" {
  (depots, most) = each((9, 609), (100, 6700))
  plan = improve_from_all(ring(depots, List.filled(each(1, 2, 3), dear)))
  expect plan.sites.all(site => site < depots) and plan.total <= most
}

test "a dear hub closes when some weight may go unserved" {
  var case = ring(9, [dear], Limits { max_unserved_weight: 1 })
  for edit client in case.clients { client.outside_price = 60 }
  plan = improve_from_all(case)
  expect plan.sites.size == 4 and plan.unserved.size == 1 and plan.total == 468
}

test "a dear hub stays if it's fixed, if it's needed, or if it has settled alone" {
  case = ring(9, [dear])
  var fixed = copy case
  fixed.sites[9] = Site { opening_cost: dear, is_fixed: true }
  plans = [
    improve_from_all(fixed),
    improve(problem_of(Case { ..case, ruled_out: [0, 1] }), [2, 3, 4, 5, 6, 7, 8, 9]),
    improve(problem_of(case), [9]),
  ]

  for plan in plans { expect plan.sites == [9] and plan.total == 1_000_450 }
}

test "whatever the limits, dear sites all close if the others are permitted alone" {
  seed = each(0..400)
  var rng = random.new(seed ^ 3)
  var case = if rng.chance(0.5) { random_case(seed, 16, 20) } else { priced_case(seed, 16, 20) }
  if case.clients.any(client => client.costs.any(cost => (cost else 0).abs() > 1000)) { return }
  if case.sites.any(site => site.opening_cost.abs() > 5000) { return }

  // Some sites are dear, by very different amounts, and some of those may serve everybody.
  var cheap = List<Int>(), mine = List<Int>()
  for number in 0..case.sites.size {
    if not case.sites[number].is_fixed and rng.chance(0.4) {
      case.sites[number].opening_cost = 10.pow(8 + rng.below(6)) + rng.below(3)
      if rng.chance(0.5) {
        for edit client in case.clients { client.costs[number] = client.costs[number] else 0 }
      }

      mine.push(number)
    } else if case.sites[number].is_fixed or rng.chance(0.9) {
      cheap.push(number)
      mine.push(number)
    }
  }

  if case.limits.max_open is not none { case.limits.max_open = mine.size + rng.below(2) }
  without_dear = case.total(cheap) else return
  plan = improve(problem_of(case), mine, Options { bound_rounds: 0 })
  case.expect_accurate(plan)
  expect plan.total <= without_dear
  expect plan.sites.all(site => case.sites[site].opening_cost < dear)
}

test "a hub stays if it costs less alone than its depots would" {
  var case = ring(100, [each(150, 1000, 4000)])
  for edit client in case.clients { client.costs[100] = 2 }
  expect improve_from_all(case).sites == [100]
}
