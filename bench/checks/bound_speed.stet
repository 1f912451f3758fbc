// Finding the bound shouldn't take much longer when costs tie, or when few sites open.

import siting { Limits, Problem, Site }
import ../maps { Layout, Tariff, map_of }
import ./reports { Report }
import ./stopwatch { time_of }

const free_sites = Layout { sites: 1000, clients: 4000, opening_costs: :in_turn([0]) }

fn evaluates_ties_quickly(edit report: Report) {
  sites = List.filled(1000, Site { opening_cost: 1000 })
  problem = Problem.from_function(sites, List.filled(10_000, 1), (_, _) => 5)
  plan = siting.evaluate(problem, [0, 1])
  report.exactly("the total of two tied sites", plan.total, 52_000)
  report.exactly("their bound", plan.lower_bound, 51_000)

  solving = time_of(() => { _ = siting.solve(problem) })
  evaluating = time_of(() => { _ = siting.evaluate(problem, [0, 1]) })
  report.at_most("evaluating them", evaluating, solving * 3)
}

fn meeting_points(max_open: Size) -> Problem {
  map_of(1, Layout { ..free_sites, limits: Limits { max_open } })
}

fn opens_two_quickly(edit report: Report) {
  (few, many) = (meeting_points(2), meeting_points(100))
  plan = siting.solve(few)
  report.at_most("the gap of two meeting points", plan.total - plan.lower_bound, plan.total / 100)

  usual = time_of(() => { _ = siting.solve(many) })
  report.at_most("choosing them", time_of(() => { _ = siting.solve(few) }), usual * 3)
}

// As large as `meeting_points`. A high opening cost or a low max_open lets only a few sites open.
fn few_open(tariff: Tariff, opening_cost: Int, max_open: Size?) -> Problem {
  limits = Limits { max_open }
  map_of(2, Layout { ..free_sites, opening_costs: :in_turn([opening_cost]), tariff, limits })
}

// No call takes much longer than solving an ordinary table of the same size.
fn is_quick_on_every_kind(edit report: Report) {
  ordinary = meeting_points(100)
  usual = time_of(() => { _ = siting.solve(ordinary) })
  for tariff in [Tariff.flat, :zones, :two_levels, :ranked, :blocks] {
    problems = [("dear", few_open(tariff, 3_000_000, none)), ("limited", few_open(tariff, 1000, 2))]
    for (name, problem) in problems {
      solving = time_of(() => { _ = siting.solve(problem) })
      evaluating = time_of(() => { _ = siting.evaluate(problem, [0, 1]) })
      report.at_most("{tariff.name}, {name}", max(solving, evaluating), usual * 4)
    }
  }
}

fn main() -> u8 {
  var report = Report.new()
  evaluates_ties_quickly(edit report)
  opens_two_quickly(edit report)
  is_quick_on_every_kind(edit report)
  report.exit_code()
}
