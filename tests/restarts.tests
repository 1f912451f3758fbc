import siting { Limits, Options, Plan, solve }
import ../bench/maps { Layout, half_dear, map_of }
import ./cases { priced_case, problem_of, short_range_map }

test "with no rounds for the bound, restarts still get rid of dear sites" {
  set_time_limit(120s)
  problem = map_of(1, Layout { ..half_dear, limits: Limits { max_open: 26 } })
  expect solve(problem, Options { bound_rounds: 0, restarts: 200 }).total <= 14_300_000
}

test "with no rounds for the bound, restarts lower the total, and the seed decides them" {
  problem = short_range_map(2, Limits { max_open: 30 })
  options = Options { bound_rounds: 0, seed: 1 }
  plan = solve(problem, options)
  expect plan.total < solve(problem, Options { ..options, restarts: 0 }).total
  expect plan.sites != solve(problem, Options { ..options, seed: 2 }).sites
}

test "bound_rounds changes nothing in a plan but its bound" (seed: Int) {
  var case = priced_case(seed, most_sites: 20, most_clients: 40)
  case.limits.max_open = none
  problem = problem_of(case)
  options = Options { seed, restarts: each(0, 8), max_moves: each(none, some(1)) }
  plan = solve(problem, options)
  for bound_rounds in [0, 1, 20, 2000] {
    other = solve(problem, Options { ..options, bound_rounds })
    expect Plan { ..other, lower_bound: plan.lower_bound } == plan
  }
}
