// Problems with a limit on the weight that may go unserved.

import random
import siting { Assignment, Client, Damage, Limits, Problem, Site, evaluate, improve, solve }
import ./cases { problem_of, road, short_range_map, towns }
import ./model { Case }

fn towns_within(max_unserved_weight: Int?, max_open: Size? = none) -> Problem {
  problem_of(towns(Limits { max_open, max_unserved_weight }))
}

test "a limit may be reached, and a damage counts the stranded and the unserved toward it" {
  (limit, exceeds_limit) = each((3, true), (8, true), (9, false))
  plan = solve(towns_within(limit))
  expect plan.sites == [0] and plan.total == 48 and plan.unserved == [2]
  expect plan.damages == [Damage { site: 0, stranded: [0], sent_outside: [1], exceeds_limit }]
}

test "a limit can force a dearer plan" {
  problem = towns_within(2)
  plan = solve(problem)
  expect plan.sites == [0, 2] and plan.total == 57 and plan.unserved == []
  expect plan.assignments[..2]
    == [Assignment { site: 0, backup: 2 }, Assignment { site: 0, backup: none }]
  expect problem.cost(2, 1) == 6
  expect plan.damages == [
    Damage { site: 0, extra_cost: 32, sent_outside: [1] },
    Damage { site: 2, extra_cost: 21, sent_outside: [2], exceeds_limit: true },
  ]
}

test "with one site, a limit decides which it is, or leaves none" {
  plan = solve(towns_within(2, max_open: 1))
  expect plan.sites == [2] and plan.unserved == [1]
  expect (plan.opening_cost, plan.service_cost, plan.outside_cost, plan.total) == (30, 39, 10, 79)

  problem = towns_within(1, max_open: 1)
  expect solve(problem) fails :impossible
}

test "a choice that's over the limit is refused, and a move to it doesn't count" {
  expect evaluate(towns_within(2), [0, 2]).is_settled
  expect not evaluate(towns_within(none), [0, 2]).is_settled
  expect evaluate(towns_within(2), [0]) fails :too_much_unserved
  expect improve(towns_within(2), [0]) fails :too_much_unserved
  expect evaluate(towns_within(2), []) fails :unserved_client(0)
}

test "the clients that no site may serve count toward the limit" {
  var case = towns(Limits { max_unserved_weight: 1 })
  case.clients.push(Client { weight: 1, costs: [none, none, none], outside_price: 20 })
  case.clients.push(Client { weight: 0, costs: [3, 3, 3], outside_price: 2 })
  plan = solve(problem_of(case))
  expect plan.sites == [0, 2] and plan.total == 77 and plan.unserved == [3, 4]

  case.limits.max_unserved_weight = 0
  expect problem_of(case) fails :limit_out_of_reach

  case.clients[3].costs = [21, 21, 21]
  expect problem_of(case) fails :limit_out_of_reach
}

test "a negative limit is refused, and so is a price that's too large" {
  expect towns_within(each(-1, Int.min_value())) fails :negative_limit
  expect Problem.new([], [], Limits { max_unserved_weight: -1 }) fails :negative_limit

  var case = towns()
  case.clients[2].outside_price = 10.pow(18)
  expect problem_of(case) fails :too_large
}

test "a swap may trade one unserved client for another, but not pass the limit" {
  case = Case {
    sites: [10, 30, 1].map(opening_cost => Site { opening_cost }),
    clients: [
      Client { weight: 5, costs: [1, 1, none], outside_price: 2 },
      Client { weight: 1, costs: [none, none, 1], outside_price: 2 },
    ],
    limits: Limits { max_open: 1, max_unserved_weight: 1 },
  }

  problem = problem_of(case)
  expect evaluate(problem, [1]).total == 37
  expect evaluate(problem, [2]) fails :too_much_unserved
  for plan in [solve(problem), improve(problem, [1])] {
    expect plan.sites == [0] and plan.total == 17 and plan.is_settled and plan.unserved == [1]
  }
}

test "with no prices, a limit only shows in the damages" {
  plan = solve(problem_of(Case { ..road(), limits: Limits { max_unserved_weight: 2 } }))
  expect plan.sites == [0, 2] and plan.total == 37
  expect plan.damages.map(damage => damage.exceeds_limit) == [false, true]
}

test "with no prices, a limit doesn't change the sites or the bound" {
  limited = solve(short_range_map(2, Limits { max_open: 23, max_unserved_weight: each(0, 100) }))
  plain = solve(short_range_map(2, Limits { max_open: 23 }))
  expect (limited.sites, limited.total, limited.lower_bound)
    == (plain.sites, plain.total, plain.lower_bound)
}

test "weights and limits at the ends of their ranges are exact" {
  most = 10.pow(18)
  heavy = Client { weight: Int.max_value(), costs: [0, none] }
  case = Case {
    sites: List.filled(2, Site { opening_cost: 1 }),
    clients: [heavy, heavy, Client { weight: most, costs: [none, 0], outside_price: 0 }],
    limits: Limits { max_unserved_weight: each(0, most - 1, most, Int.max_value()) },
  }

  plan = solve(problem_of(case))
  case.expect_accurate(plan)
  expect plan.total == case.optimum() and plan.damages[0].exceeds_limit
}

// Either the weights are huge or the costs are, and the limit is at or beside a sum of weights.
test "a table of extremes gets an accurate plan and a true bound, or the right refusal" (
  seed: Int,
) {
  var rng = random.new(seed)
  huge = 125_000_000_000_000_000
  (heavy, dear) = if rng.chance(0.5) { (huge, 1) } else { (1, huge) }
  weights = [0, 1, heavy - 1, heavy]
  amounts = [0, 1, dear - 1, dear, -dear]
  clients = List.filled_by(5, _ => Client {
    weight: weights[rng.below(4)],
    costs: List.filled_by(3, _ => amounts.get(rng.below(7))),
    outside_price: amounts.get(rng.below(6)),
  })

  limit = clients.sum(client => client.weight * rng.below(2)) + rng.below(3) - 1
  sites = List.filled_by(3, _ => Site { opening_cost: [0, 1, huge, -huge][rng.below(4)] })
  uncapped = Case { sites, clients, limits: Limits { max_unserved_weight: limit } }
  if uncapped.total([0, 1, 2]) is none {
    expect problem_of(uncapped) fails _
    return
  }

  case = Case { ..uncapped, limits: Limits { ..uncapped.limits, max_open: each(0..=3) } }
  optimum = case.optimum() else {
    expect solve(problem_of(case)) fails :impossible
    return
  }

  plan = solve(problem_of(case))
  case.expect_accurate(plan)
  expect plan.lower_bound <= optimum
}
