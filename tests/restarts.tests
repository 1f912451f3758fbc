import siting { Limits, Options, solve }
import ../bench/maps { Layout, map_of }
import ./cases { short_range_map }

test "with no rounds for the bound, restarts still get rid of dear sites" {
  set_time_limit(120s)
  problem = map_of(1, Layout { limits: Limits { max_open: 26 } })
  expect solve(problem, Options { bound_rounds: 0, restarts: 200 }).total <= 14_300_000
}

test "with no rounds for the bound, restarts lower the total, and the seed decides them" {
  problem = short_range_map(2, max_open: 30)
  options = Options { bound_rounds: 0, seed: 1 }
  plan = solve(problem, options)
  expect plan.total < solve(problem, Options { ..options, restarts: 0 }).total
  expect plan.sites != solve(problem, Options { ..options, seed: 2 }).sites
}
