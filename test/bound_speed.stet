// Finding the bound shouldn't take much longer when costs tie, or when few sites open.

import random
import siting { Limits, Problem, Site }
import ./support/stopwatch { time_of }

fn is_within(name: Str, time: Duration, factor: Int, usual: Duration) -> Bool {
  Console.print("{name}: {time}, and may take {factor} times {usual}")
  time <= usual * factor
}

fn evaluates_ties_quickly() -> Bool {
  sites = List.filled(1000, Site { opening_cost: 1000 })
  problem = Problem.from_function(sites, List.filled(10_000, 1), (_, _) => 5)
  plan = siting.evaluate(problem, [0, 1])
  Console.print("two tied sites cost {plan.total}, with a bound of {plan.lower_bound}")

  solving = time_of(() => { _ = siting.solve(problem) })
  evaluating = time_of(() => { _ = siting.evaluate(problem, [0, 1]) })
  is_within("evaluating them", evaluating, 3, solving)
    and (plan.total, plan.lower_bound) == (52_000, 51_000)
}

// 1,000 free sites and 4,000 clients on a square of side 10,000.
fn meeting_points(max_open: Size) -> Problem {
  var rng = random.new(1)
  places = List.filled_by(5000, _ => (rng.below(10_000), rng.below(10_000)))
  sites = List.filled(1000, Site { opening_cost: 0 })
  Problem.from_function(
    sites,
    List.filled(4000, 1),
    (site, client) => {
      (from, to) = (places[site], places[1000 + client])
      ((from.0 - to.0).pow(2) + (from.1 - to.1).pow(2)).isqrt()
    },
    Limits { max_open },
  )
}

fn opens_two_quickly() -> Bool {
  (few, many) = (meeting_points(2), meeting_points(100))
  plan = siting.solve(few)
  Console.print("two meeting points cost {plan.total}, with a bound of {plan.lower_bound}")

  usual = time_of(() => { _ = siting.solve(many) })
  is_within("choosing them", time_of(() => { _ = siting.solve(few) }), 3, usual)
    and plan.total - plan.lower_bound <= plan.total / 100
}

fn main() -> u8 {
  verdicts = [evaluates_ties_quickly(), opens_two_quickly()]
  u8(Int(verdicts.has(false)))
}
