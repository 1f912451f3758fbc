// Finding the bound shouldn't take much longer when costs tie, or when few sites open.
// test/bound_speed.sh runs this.

import random
import siting { Limits, Problem, Site }
import ./stopwatch { time_of }

fn is_within(name: Str, time: Duration, factor: Int, usual: Duration) -> Bool {
  Console.print("{name}: {time}, and may take {factor} times {usual}")
  time <= usual * factor
}

fn evaluates_ties_quickly() -> Bool {
  sites = List.filled(1000, Site { opening_cost: 1000 })
  problem = Problem.from_function(sites, List.filled(10_000, 1), (_, _) => 5)
  plan = siting.evaluate(problem, [0, 1])
  Console.print("two tied sites cost {plan.total}, with a bound of {plan.lower_bound}")

  solving = time_of(() => { _ = siting.solve(problem) })
  evaluating = time_of(() => { _ = siting.evaluate(problem, [0, 1]) })
  is_within("evaluating them", evaluating, 3, solving)
    and (plan.total, plan.lower_bound) == (52_000, 51_000)
}

// 1,000 free sites and 4,000 clients on a square of side 10,000.
fn meeting_points(max_open: Size) -> Problem {
  var rng = random.new(1)
  places = List.filled_by(5000, _ => (rng.below(10_000), rng.below(10_000)))
  sites = List.filled(1000, Site { opening_cost: 0 })
  Problem.from_function(
    sites,
    List.filled(4000, 1),
    (site, client) => {
      (from, to) = (places[site], places[1000 + client])
      ((from.0 - to.0).pow(2) + (from.1 - to.1).pow(2)).isqrt()
    },
    Limits { max_open },
  )
}

fn opens_two_quickly() -> Bool {
  (few, many) = (meeting_points(2), meeting_points(100))
  plan = siting.solve(few)
  Console.print("two meeting points cost {plan.total}, with a bound of {plan.lower_bound}")

  usual = time_of(() => { _ = siting.solve(many) })
  is_within("choosing them", time_of(() => { _ = siting.solve(few) }), 3, usual)
    and plan.total - plan.lower_bound <= plan.total / 100
}

type Costs = flat | zones | two_levels | ranked | distance

// As large as `meeting_points`. A high opening cost or a low max_open lets only a few sites open.
fn few_open(costs: Costs, opening_cost: Int, max_open: Size?) -> Problem {
  var rng = random.new(2)
  places = List.filled_by(5000, _ => (rng.below(10_000), rng.below(10_000)))
  sites = List.filled(1000, Site { opening_cost })
  Problem.from_function(
    sites,
    List.filled(4000, 1),
    (site, client) => {
      (from, to) = (places[site], places[1000 + client])
      match costs {
        :flat => 5
        :zones => if from.0 % 3 == to.0 % 3 { 1 } else { 3 }
        :two_levels => if (from.0 + to.0) % 2 == 0 { 5 } else { 6 }
        :ranked => from.0 / 1000 + to.0
        :distance => (from.0 - to.0).abs() + (from.1 - to.1).abs()
      }
    },
    Limits { max_open },
  )
}

// No call takes much longer than solving an ordinary table of the same size.
fn is_quick_on_every_kind() -> Bool {
  ordinary = meeting_points(100)
  usual = time_of(() => { _ = siting.solve(ordinary) })
  var is_quick = true
  for costs in Costs.all {
    problems = [("dear", few_open(costs, 3_000_000, none)), ("limited", few_open(costs, 1000, 2))]
    for (name, problem) in problems {
      solving = time_of(() => { _ = siting.solve(problem) })
      evaluating = time_of(() => { _ = siting.evaluate(problem, [0, 1]) })
      if not is_within("{costs.name}, {name}", max(solving, evaluating), 4, usual) {
        is_quick = false
      }
    }
  }

  is_quick
}

fn main() -> u8 {
  verdicts = [evaluates_ties_quickly(), opens_two_quickly(), is_quick_on_every_kind()]
  u8(Int(verdicts.has(false)))
}
