import siting { Client, Limits, Options, Plan, Problem, Site, solve }
import ../bench/maps { Layout, map_of }
import ./cases { city, problem_of, random_case, road, short_range_map }
import ./model { Case }

test "it keeps within the limits" {
  expect solve(problem_of(road())).sites == [0, 2]
  expect solve(problem_of(Case { ..road(), limits: Limits { max_open: 1 } })).sites == [2]
  expect solve(problem_of(Case { ..road(), limits: Limits { min_open: 3 } })).sites == [0, 1, 2]
}

test "with no clients, it opens only what's fixed or pays for itself" {
  expect solve(Problem.new([], [])).total == 0

  sites = [
    Site { opening_cost: 1 },
    Site { opening_cost: -2 },
    Site { opening_cost: 7, is_fixed: true },
  ]
  plan = solve(Problem.new(sites, []))
  expect plan.sites == [1, 2] and plan.total == 5 and plan.is_settled
}

test "totals at both ends of the range are exact" {
  most = 1_000_000_000_000_000_000
  sites = List.filled(3, Site { opening_cost: 0 })
  case = Case {
    sites,
    clients: [Client { costs: [most, none, -most] }],
    limits: Limits { min_open: each(0..=3) },
  }

  plan = solve(problem_of(case))
  case.expect_accurate(plan)
  expect plan.total == -most
}

test "a plan is accurate, and has settled unless it was cut short" (seed: Int) {
  var case = random_case(seed, most_sites: 12, most_clients: 20)
  case.limits.max_open = none
  plan = solve(problem_of(case))
  case.expect_accurate(plan)
  expect plan.is_settled
  case.expect_accurate(solve(problem_of(case), Options { max_moves: each(0, 1) }))
}

test "restarts find the optimum of nearly every small problem, and never do harm" {
  var solvable = 0, missed = 0, missed_without = 0
  for seed in 0..300 {
    case = random_case(seed, most_sites: 9, most_clients: 20)
    optimum = case.optimum() else continue
    total = solve(problem_of(case)).total
    total_without = solve(problem_of(case), Options { restarts: 0 }).total
    expect optimum <= total <= total_without
    solvable += 1
    missed += Int(total > optimum)
    missed_without += Int(total_without > optimum)
  }

  expect solvable >= 200 and 100 * missed <= solvable and missed < missed_without
}

test "the same seed gives the same plan" (seed: Int) {
  var case = random_case(seed, most_sites: 20, most_clients: 30)
  case.limits.max_open = none
  expect solve(problem_of(case), Options { seed }) == solve(problem_of(case), Options { seed })
}

test "the seed decides the restarts, and nothing else" {
  problem = short_range_map(2, Limits { max_open: 30 })
  expect solve(problem, Options { seed: 1 }).sites != solve(problem, Options { seed: 2 }).sites
  expect solve(problem, Options { seed: 1, restarts: 0 })
    == solve(problem, Options { seed: 2, restarts: 0 })
}

test "restarts still find better plans when max_open is tight" {
  problem = short_range_map(2, Limits { max_open: each(22, 23, 25) })
  expect solve(problem).total < solve(problem, Options { restarts: 0 }).total
}

test "it keeps to max_moves, in the restarts too, and to bound_rounds" {
  problem = short_range_map(2)
  expect not solve(problem, Options { max_moves: 0, bound_rounds: 0 }).is_settled
  expect solve(problem, Options { bound_rounds: 1 }).lower_bound < solve(problem).lower_bound
}

test "on a map of 100 sites and 600 clients, the total is within 1% of the bound" {
  limits = each(Limits {}, Limits { max_open: 5 }, Limits { min_open: 40 })
  plan = solve(map_of(1, Layout { ..city, sites: 100, clients: 600, limits }))
  expect plan.is_settled and 0 <= plan.total - plan.lower_bound <= plan.total / 100
}

// In thousandths of the total, rounded up.
fn gap(plan: Plan) -> Int {
  (1000 * (plan.total - plan.lower_bound)).ceil_div(plan.total)
}

// Nobody is promised these figures. They're a little above today's, so that a loss would show.
test "with a short range, the gap is under 0.1%, or 7% if max_open is tight" {
  seed = each(1..=3)
  expect 0 <= gap(solve(short_range_map(seed))) <= 1

  gaps = [22, 23, 25, 28].map(max_open => gap(solve(short_range_map(seed, Limits { max_open }))))
  expect gaps.all(thousandths => 0 <= thousandths <= 70)
  expect gaps.sum() <= 40 * gaps.size
}

// A gap can hide a worse plan behind a better bound, or the reverse, so this watches each alone.
test "at the tightest max_open that it can meet, neither the plan nor the bound gets worse" {
  (seed, max_open, total, lower_bound) =
    each((1, 22, 792_341, 762_582), (2, 22, 820_768, 785_813), (3, 21, 799_773, 783_010))
  plan = solve(short_range_map(seed, Limits { max_open }))
  expect plan.total <= total + total / 100
  expect plan.lower_bound >= lower_bound - lower_bound / 1000
}
