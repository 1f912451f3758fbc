// Problems in which clients may go unserved, at a price.

import siting { Assignment, Client, Damage, Limits, Options, Plan, evaluate, solve }
import ./cases { priced_case, problem_of, towns }
import ./model { Case }

fn costs_of(plan: Plan) -> (Int, Int, Int, Int) {
  (plan.opening_cost, plan.service_cost, plan.outside_cost, plan.total)
}

test "a client goes outside when no open site is allowed to serve it" {
  plan = solve(problem_of(towns()))
  expect plan.sites == [0] and costs_of(plan) == (10, 14, 24, 48)
  expect plan.unserved == [2] and plan.unserved_weight == 3
  expect plan.assignments == [
    Assignment { site: 0, backup: none },
    Assignment { site: 0, backup: none },
    Assignment { site: none, backup: none },
  ]

  expect plan.damages == [Damage { site: 0, extra_cost: 0, stranded: [0], sent_outside: [1] }]
}

test "a client with no price still has to be served" {
  expect evaluate(problem_of(towns()), []) fails :unserved_client(0)
}

test "if every client has a price, a plan may open nothing" {
  var case = towns(Limits { max_open: each(none, some(0)) })
  case.clients[0].outside_price = 2
  plan = solve(problem_of(case))
  expect plan.sites == [] and plan.total == 42 and plan.damages == []
  expect plan.unserved == [0, 1, 2] and plan.unserved_weight == 9
}

test "a fixed site doesn't serve the clients that it's too dear for" {
  var case = towns()
  case.clients[0].outside_price = 2
  case.sites[2].is_fixed = true
  plan = solve(problem_of(case))
  expect plan.sites == [2] and plan.total == 51 and plan.unserved == [0, 1]
}

test "a priced client that no site may serve is unserved, even with no weight" {
  var case = towns()
  case.clients.push(Client { weight: 1, costs: [none, none, none], outside_price: 20 })
  case.clients.push(Client { weight: 0, costs: [3, 3, 3], outside_price: 2 })
  plan = solve(problem_of(case))
  expect plan.sites == [0] and plan.total == 68 and plan.unserved == [2, 3, 4]
}

test "with no sites at all, everybody goes outside" {
  case = Case { sites: [], clients: [Client { weight: 2, costs: [], outside_price: -4 }] }
  plan = solve(problem_of(case))
  case.expect_accurate(plan)
  expect plan.total == -8 and plan.lower_bound == -8
}

test "solve has an accurate plan and a true bound, unless no choice is permitted" (seed: Int) {
  case = priced_case(seed)
  optimum = case.optimum() else {
    expect solve(problem_of(case)) fails :impossible
    return
  }

  plan = solve(problem_of(case), Options { bound_rounds: each(0, 5, 500) })
  case.expect_accurate(plan)
  expect plan.is_settled and plan.lower_bound <= optimum
}
