// Improving a network that already has dear sites among its cheap ones.

import random
import siting { Limits, Options, Plan, Site, improve }
import ./cases { priced_case, problem_of, random_case, ring }
import ./model { Case }

const dear = 1_000_000

fn improve_from_all(case: Case) -> Plan {
  improve(problem_of(case), List.filled_by(case.sites.size, site => Int(site)))
}

test "one, two or three dear hubs all close, and the depots stay" {
  (depots, most) = each((9, 609), (100, 6700))
  plan = improve_from_all(ring(depots, List.filled(each(1, 2, 3), dear)))
  expect plan.sites.all(site => site < depots) and plan.total <= most
}

test "a dear hub closes when some weight may go unserved" {
  var case = ring(9, [dear], Limits { max_unserved_weight: 1 })
  for edit client in case.clients { client.outside_price = 60 }
  plan = improve_from_all(case)
  expect plan.sites.size == 4 and plan.unserved.size == 1 and plan.total == 468
}

test "a dear hub stays if it's fixed, if it's needed, or if it has settled alone" {
  case = ring(9, [dear])
  var fixed = copy case
  fixed.sites[9] = Site { opening_cost: dear, is_fixed: true }
  plans = [
    improve_from_all(fixed),
    improve(problem_of(Case { ..case, ruled_out: [0, 1] }), [2, 3, 4, 5, 6, 7, 8, 9]),
    improve(problem_of(case), [9]),
  ]

  for plan in plans { expect plan.sites == [9] and plan.total == 1_000_450 }
}

test "whatever the limits, dear sites all close if the others are permitted alone" {
  seed = each(0..400)
  var rng = random.new(seed ^ 3)
  var case = if rng.chance(0.5) { random_case(seed, 16, 20) } else { priced_case(seed, 16, 20) }
  if case.clients.any(client => client.costs.any(cost => (cost else 0).abs() > 1000)) { return }
  if case.sites.any(site => site.opening_cost.abs() > 5000) { return }

  // Some sites are dear, by very different amounts, and some of those may serve everybody.
  var cheap = List<Int>(), mine = List<Int>()
  for number in 0..case.sites.size {
    if not case.sites[number].is_fixed and rng.chance(0.4) {
      case.sites[number].opening_cost = 10.pow(8 + rng.below(6)) + rng.below(3)
      if rng.chance(0.5) {
        for edit client in case.clients { client.costs[number] = client.costs[number] else 0 }
      }

      mine.push(number)
    } else if case.sites[number].is_fixed or rng.chance(0.9) {
      cheap.push(number)
      mine.push(number)
    }
  }

  if case.limits.max_open is not none { case.limits.max_open = mine.size + rng.below(2) }
  without_dear = case.total(cheap) else return
  plan = improve(problem_of(case), mine, Options { bound_rounds: 0 })
  case.expect_accurate(plan)
  expect plan.total <= without_dear
  expect plan.sites.all(site => case.sites[site].opening_cost < dear)
}

test "a hub stays if it costs less alone than its depots would" {
  var case = ring(100, [each(150, 1000, 4000)])
  for edit client in case.clients { client.costs[100] = 2 }
  expect improve_from_all(case).sites == [100]
}
