import siting { Assignment, Client, Damage, Limits, Options, Problem, Site }
import ./cases { priced_case, problem_of, random_case, reduced_case, road, towns }
import ./model { Case }

test "a plan gives the costs, the assignments and the damage" {
  plan = siting.evaluate(problem_of(road()), [2, 0, 2])
  expect plan.sites == [0, 2] and plan.is_open == [true, false, true]
  expect plan.opening_cost == 20 and plan.service_cost == 17 and plan.total == 37
  expect plan.assignments == [
    Assignment { site: 0, backup: 2 },
    Assignment { site: 0, backup: 2 },
    Assignment { site: 2, backup: none },
  ]

  expect plan.damages == [Damage { site: 0, extra_cost: 34 }, Damage { site: 2, stranded: [2] }]
}

test "a client with no weight still goes to its cheapest site" {
  case = Case { ..road(), clients: [Client { weight: 0, costs: [3, 2, 2] }] }
  plan = siting.evaluate(problem_of(case), [0, 1, 2])
  expect plan.assignments == [Assignment { site: 1, backup: 2 }]
}

test "a choice that isn't permitted is refused with the reason" {
  var case = road()
  expect siting.evaluate(problem_of(case), [1, 3]) fails :unknown_site(3)
  expect siting.evaluate(problem_of(case), [-1]) fails :unknown_site(-1)
  expect siting.evaluate(problem_of(case), [0]) fails :unserved_client(2)

  case.limits = Limits { min_open: 2, max_open: 2 }
  expect siting.evaluate(problem_of(case), [1, 1]) fails :too_few_open
  expect siting.evaluate(problem_of(case), [0, 1, 2]) fails :too_many_open

  case.sites[1] = Site { opening_cost: 50, is_fixed: true }
  expect siting.evaluate(problem_of(case), [0, 2]) fails :fixed_site_closed(1)
}

test "a refusal says what's wrong in words" {
  refusals: List<(List<Int>, Limits, Text)> = [
    ([7], Limits {}, "there's no site 7"),
    ([0], Limits { max_unserved_weight: 2 }, "more than max_unserved_weight is unserved"),
    ([0, 2], Limits { max_open: 1 }, "more than max_open sites are open"),
    ([0], Limits { min_open: 2 }, "fewer than min_open sites are open"),
  ]

  for (sites, limits, text) in refusals {
    problem = problem_of(towns(limits))
    expect siting.evaluate(problem, sites) fails _
    _ = siting.evaluate(problem, sites) catch e { expect "{e}" == text }
  }
}

fn expect_every_choice_right(case: Case, problem: Problem) {
  for open in case.every_choice() {
    if open.first_where(site => case.ruled_out.has(site)) is some(site) {
      expect siting.evaluate(problem, open) fails :ruled_out_site(site)
      expect siting.improve(problem, open) fails :ruled_out_site(site)
      continue
    }

    total = case.total(open) else {
      expect siting.evaluate(problem, open) fails _
      expect siting.improve(problem, open) fails _
      continue
    }

    plan = siting.evaluate(problem, open)
    expect plan.sites.map(site => Int(site)) == open
    case.expect_accurate(plan)

    for options in [Options {}, Options { bound_rounds: 0 }] {
      better = siting.improve(problem, open, options)
      case.expect_accurate(better)
      expect better.is_settled and better.total <= total
    }
  }
}

test "every choice is described, improved or refused as the model says" (seed: Int) {
  case = random_case(seed, most_sites: 5)
  expect_every_choice_right(case, problem_of(case))
}

test "so it is with prices" (seed: Int) {
  case = priced_case(seed, most_sites: 5)
  expect_every_choice_right(case, problem_of(case))
}

test "so it is with sites ruled out" (seed: Int) {
  case = reduced_case(seed, most_sites: 5)
  problem = problem_of(case) catch _ { return }
  expect_every_choice_right(case, problem)
}
