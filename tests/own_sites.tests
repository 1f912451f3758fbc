// Improving a network that already has dear sites among its cheap ones.

import siting { Limits, Plan, Site, improve }
import ./cases { problem_of, ring }
import ./model { Case }

const dear = 1_000_000

fn improve_from_all(case: Case) -> Plan {
  improve(problem_of(case), List.filled_by(case.sites.size, site => Int(site)))
}

test "one, two or three dear hubs all close, and the depots stay" {
  (depots, most) = each((9, 609), (100, 6700))
  plan = improve_from_all(ring(depots, List.filled(each(1, 2, 3), dear)))
  expect plan.sites.all(site => site < depots) and plan.total <= most
}

test "a dear hub closes when some weight may go unserved" {
  var case = ring(9, [dear], Limits { max_unserved_weight: 1 })
  for edit client in case.clients { client.outside_price = 60 }
  plan = improve_from_all(case)
  expect plan.sites.size == 4 and plan.unserved.size == 1 and plan.total == 468
}

test "a dear hub stays if it's fixed, if it's needed, or if it has settled alone" {
  case = ring(9, [dear])
  var fixed = copy case
  fixed.sites[9] = Site { opening_cost: dear, is_fixed: true }
  plans = [
    improve_from_all(fixed),
    improve(problem_of(Case { ..case, ruled_out: [0, 1] }), [2, 3, 4, 5, 6, 7, 8, 9]),
    improve(problem_of(case), [9]),
  ]

  for plan in plans { expect plan.sites == [9] and plan.total == 1_000_450 }
}
