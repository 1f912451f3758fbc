// Problems with some sites ruled out.

import siting { Assignment, Damage, Limits, Options, Problem, evaluate, improve, solve }
import ./cases { priced_case, problem_of, reduced_case, towns }
import ./model { Case }

fn towns_without(sites: [Int], limits: Limits = Limits {}) -> Problem {
  problem_of(towns(limits)).without(sites)
}

fn table_of(problem: Problem) -> List<List<Int?>> {
  List.filled_by(problem.weights.size, client => {
    List.filled_by(problem.sites.size, site => problem.cost(site, client))
  })
}

test "sites may be named in any order, again, or in several steps" {
  first = problem_of(towns())
  second = first.without([0])
  for problem in [first.without([2, 0, 2]), second.without([2]), second.without([0, 2])] {
    expect problem.is_ruled_out == [true, false, true]
  }

  expect second.without([]).is_ruled_out == [true, false, false]
  expect first.is_ruled_out == [false, false, false]
}

test "the sites, the clients, the limits and the costs read back as they were given" {
  case = towns(Limits { min_open: 1, max_open: 2, max_unserved_weight: 2 })
  problem = problem_of(case).without([0]).without(each([], [0], [2]))
  expect table_of(problem) == case.clients.map(client => client.costs)
  expect problem.sites == case.sites
  expect problem.weights == [4, 2, 3] and problem.outside_prices == [none, 5, 8]
  expect problem.min_open == 1 and problem.max_open == 2 and problem.max_unserved_weight == 2
}

test "a number that isn't a site is refused" {
  number = each(3, -1, Int.min_value(), Int.max_value())
  expect towns_without([0, number]) fails :no_such_site(number)
}

test "a fixed site can't be ruled out" {
  var case = towns()
  case.sites[1].is_fixed = true
  expect problem_of(case).without([0, 1]) fails :fixed_site_ruled_out(1)
  expect problem_of(case).without([0, 2]) succeeds
}

test "the first number that can't be ruled out is the one that's refused" {
  var case = towns()
  case.sites[1].is_fixed = true
  problem = problem_of(case)
  (sites, text) = each(
    ([1, 7], "site 1 is fixed, so it can't be ruled out"),
    ([7, 1], "there's no site 7 to rule out"),
  )

  expect problem.without(sites) fails _
  _ = problem.without(sites) catch e { expect "{e}" == text }
}

test "min_open sites have to be left, and a repeat counts once" {
  problem = towns_without([0, 0], Limits { min_open: 2 })
  expect problem.without([0]) succeeds
  expect problem.without([1]) fails :too_few_sites_left
}

test "a client with no price has to have a site left" {
  expect towns_without([0, 1, 2]) fails :no_site_allowed(0)
  expect towns_without([0, 1]).without([2]) fails :no_site_allowed(0)

  var case = towns()
  case.clients[0].outside_price = 2
  expect problem_of(case).without([0, 1, 2]) succeeds
}

test "the sites that are left have to be able to keep the limit" {
  expect towns_without([1, 2], Limits { max_unserved_weight: 2 }) fails :limit_out_of_reach
  expect towns_without([1, 2], Limits { max_unserved_weight: 3 }) succeeds

  // The other sites cost client 1 more than its price.
  expect towns_without([0], Limits { max_unserved_weight: 1 }) fails :limit_out_of_reach
}

test "the next best site opens under its own number, and the first problem is unchanged" {
  first = problem_of(towns())
  second = first.without([0])
  plan = solve(second)
  expect plan.sites == [2] and plan.total == 79 and plan.unserved == [1]
  expect second.cost(0, 0) == 1
  expect solve(first).sites == [0] and solve(first).total == 48
}

test "a move to a ruled-out site doesn't count, and a choice that has one is refused" {
  problem = towns_without([0])
  expect evaluate(problem, [2]).is_settled and not evaluate(problem_of(towns()), [2]).is_settled
  expect evaluate(problem, [1]).total == 95
  expect improve(problem, [1]).sites == [2] and improve(problem, [1]).total == 79
  expect evaluate(problem, [0, 2]) fails :ruled_out_site(0)
  expect improve(problem, [0, 2]) fails :ruled_out_site(0)
}

test "a ruled-out site is the reason, whatever other rule the choice breaks" {
  var case = Case { ..towns(Limits { max_open: 1 }), ruled_out: [2, 1] }
  case.sites[0].is_fixed = true
  expect evaluate(problem_of(case), each([1], [2, 1], [0, 1])) fails :ruled_out_site(1)
  expect evaluate(problem_of(case), [1, 3]) fails :unknown_site(3)
}

test "a grant doesn't open a ruled-out site" {
  var case = towns()
  case.sites[1].opening_cost = -100
  problem = problem_of(case)
  expect solve(problem).sites == [0, 1] and solve(problem).total == -61
  expect solve(problem.without([1])).sites == [0] and solve(problem.without([1])).total == 48
}

test "min_open is made up from the sites that are left, though they're dearer" {
  expect solve(towns_without([2], Limits { min_open: 2 }), Options { max_moves: 0 }).sites == [0, 1]
}

test "ruling out in one step or in two gives the same plan" {
  for problem in [towns_without([2, 0, 2]), towns_without([0]).without([2])] {
    expect solve(problem).sites == [1] and solve(problem).total == 95
  }
}

test "ruling out no sites gives the problem's own plan" (seed: Int) {
  expect solve(towns_without([])) == solve(problem_of(towns()))

  case = priced_case(seed)
  if case.optimum() is none { return }
  expect solve(problem_of(case).without([])) == solve(problem_of(case))
}

test "with every site ruled out, everybody goes outside" {
  var case = Case { ..towns(), ruled_out: [0, 1, 2] }
  case.clients[0].outside_price = 2
  plan = solve(problem_of(case))
  expect plan.sites == [] and plan.total == 42 and plan.unserved == [0, 1, 2]
}

test "a limit is kept by the sites that are left, and a ruled-out site is no backup" {
  plan = solve(towns_without([2], Limits { max_unserved_weight: 2 }))
  expect plan.sites == [0, 1] and plan.total == 89 and plan.unserved == []
  expect plan.assignments[2] == Assignment { site: 1, backup: none }
  expect plan.damages[1]
    == Damage { site: 1, extra_cost: 9, sent_outside: [2], exceeds_limit: true }

  single = solve(towns_without([2], Limits { max_open: 1, max_unserved_weight: 2 }))
  expect single.sites == [1] and single.total == 95
}

test "when only max_open is in the way, it's solve that says so" {
  problem = towns_without([1, 2], Limits { max_open: 0 })
  expect solve(problem) fails :impossible

  // Only site 1 could serve everybody by itself.
  var case = Case { ..towns(Limits { max_open: 1, max_unserved_weight: 0 }), ruled_out: [1] }
  case.clients[1].costs[1] = 5
  reduced = problem_of(case)
  expect solve(reduced) fails :impossible
}

test "it's refused just when no choice would work, even with no max_open" (seed: Int) {
  case = reduced_case(seed)
  if Case { ..case, limits: Limits { ..case.limits, max_open: none } }.optimum() is none {
    expect problem_of(case) fails _
  } else {
    expect table_of(problem_of(case)) == case.clients.map(client => client.costs)
  }
}

test "solve agrees with the model, even when it's cut short" (seed: Int) {
  case = reduced_case(seed, most_sites: 9)
  problem = problem_of(case) catch _ { return }
  optimum = case.optimum() else {
    expect solve(problem) fails :impossible
    return
  }

  for options in [Options {}, Options { max_moves: 0 }] {
    plan = solve(problem, options)
    case.expect_accurate(plan)
    expect plan.lower_bound <= optimum
  }
}
