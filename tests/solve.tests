import random
import siting { Client, Limits, Options, Problem, Site, solve }
import ./cases { problem_of, random_case, road }
import ./model { Case }

test "it keeps within the limits" {
  expect solve(problem_of(road())).sites == [0, 2]
  expect solve(problem_of(Case { ..road(), limits: Limits { max_open: 1 } })).sites == [2]
  expect solve(problem_of(Case { ..road(), limits: Limits { min_open: 3 } })).sites == [0, 1, 2]
}

test "with no clients, it opens only what's fixed or pays for itself" {
  expect solve(Problem.new([], [])).total == 0

  sites = [
    Site { opening_cost: 1 },
    Site { opening_cost: -2 },
    Site { opening_cost: 7, is_fixed: true },
  ]
  plan = solve(Problem.new(sites, []))
  expect plan.sites == [1, 2] and plan.total == 5 and plan.is_settled
}

test "totals at both ends of the range are exact" {
  most = 1_000_000_000_000_000_000
  sites = List.filled(3, Site { opening_cost: 0 })
  case = Case {
    sites,
    clients: [Client { costs: [most, none, -most] }],
    limits: Limits { min_open: each(0..=3) },
  }

  plan = solve(problem_of(case))
  case.expect_accurate(plan)
  expect plan.total == -most
}

test "a plan is accurate, and has settled unless it was cut short" (seed: Int) {
  var case = random_case(seed, most_sites: 12, most_clients: 20)
  case.limits.max_open = none
  plan = solve(problem_of(case))
  case.expect_accurate(plan)
  expect plan.is_settled
  case.expect_accurate(solve(problem_of(case), Options { max_moves: each(0, 1) }))
}

test "restarts find the optimum of nearly every small problem, and never do harm" {
  var solvable = 0, missed = 0, missed_without = 0
  for seed in 0..300 {
    case = random_case(seed, most_sites: 9, most_clients: 20)
    optimum = case.optimum() else continue
    total = solve(problem_of(case)).total
    total_without = solve(problem_of(case), Options { restarts: 0 }).total
    expect optimum <= total <= total_without
    solvable += 1
    missed += Int(total > optimum)
    missed_without += Int(total_without > optimum)
  }

  expect solvable >= 200 and 100 * missed <= solvable and missed < missed_without
}

test "the same seed gives the same plan" (seed: Int) {
  var case = random_case(seed, most_sites: 20, most_clients: 30)
  case.limits.max_open = none
  expect solve(problem_of(case), Options { seed }) == solve(problem_of(case), Options { seed })
}

test "on a map of 100 sites and 600 clients, the total is within 1% of the bound" {
  var rng = random.new(1)
  places = List.filled_by(600, _ => (rng.below(1000), rng.below(1000)))
  sites = List.filled_by(100, _ => Site { opening_cost: 5000 + rng.below(5000) })
  weights = List.filled_by(600, _ => 1 + rng.below(9))
  limits = each(Limits {}, Limits { max_open: 5 }, Limits { min_open: 40 })
  problem = Problem.from_function(sites, weights, (site, client) => {
    (places[site].0 - places[client].0).abs() + (places[site].1 - places[client].1).abs()
  }, limits)

  plan = solve(problem)
  expect plan.is_settled and 0 <= plan.total - plan.lower_bound <= plan.total / 100
}
