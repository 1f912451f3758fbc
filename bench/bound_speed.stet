// Finding the bound shouldn't take much longer when costs tie, or when few sites open.
// test/bound_speed.sh runs this.

import siting { Limits, Problem, Site }
import ./maps { Layout, Tariff, map_of }
import ./stopwatch { time_of }

fn is_within(name: Str, time: Duration, factor: Int, usual: Duration) -> Bool {
  Console.print("{name}: {time}, and may take {factor} times {usual}")
  time <= usual * factor
}

fn evaluates_ties_quickly() -> Bool {
  sites = List.filled(1000, Site { opening_cost: 1000 })
  problem = Problem.from_function(sites, List.filled(10_000, 1), (_, _) => 5)
  plan = siting.evaluate(problem, [0, 1])
  Console.print("two tied sites cost {plan.total}, with a bound of {plan.lower_bound}")

  solving = time_of(() => { _ = siting.solve(problem) })
  evaluating = time_of(() => { _ = siting.evaluate(problem, [0, 1]) })
  is_within("evaluating them", evaluating, 3, solving)
    and (plan.total, plan.lower_bound) == (52_000, 51_000)
}

const free_sites = Layout { sites: 1000, clients: 4000, opening_costs: :in_turn([0]) }

fn meeting_points(max_open: Size) -> Problem {
  map_of(1, Layout { ..free_sites, limits: Limits { max_open } })
}

fn opens_two_quickly() -> Bool {
  (few, many) = (meeting_points(2), meeting_points(100))
  plan = siting.solve(few)
  Console.print("two meeting points cost {plan.total}, with a bound of {plan.lower_bound}")

  usual = time_of(() => { _ = siting.solve(many) })
  is_within("choosing them", time_of(() => { _ = siting.solve(few) }), 3, usual)
    and plan.total - plan.lower_bound <= plan.total / 100
}

// As large as `meeting_points`. A high opening cost or a low max_open lets only a few sites open.
fn few_open(tariff: Tariff, opening_cost: Int, max_open: Size?) -> Problem {
  limits = Limits { max_open }
  map_of(2, Layout { ..free_sites, opening_costs: :in_turn([opening_cost]), tariff, limits })
}

// No call takes much longer than solving an ordinary table of the same size.
fn is_quick_on_every_kind() -> Bool {
  ordinary = meeting_points(100)
  usual = time_of(() => { _ = siting.solve(ordinary) })
  var is_quick = true
  for tariff in [Tariff.flat, :zones, :two_levels, :ranked, :blocks] {
    problems = [("dear", few_open(tariff, 3_000_000, none)), ("limited", few_open(tariff, 1000, 2))]
    for (name, problem) in problems {
      solving = time_of(() => { _ = siting.solve(problem) })
      evaluating = time_of(() => { _ = siting.evaluate(problem, [0, 1]) })
      if not is_within("{tariff.name}, {name}", max(solving, evaluating), 4, usual) {
        is_quick = false
      }
    }
  }

  is_quick
}

fn main() -> u8 {
  verdicts = [evaluates_ties_quickly(), opens_two_quickly(), is_quick_on_every_kind()]
  u8(Int(verdicts.has(false)))
}
