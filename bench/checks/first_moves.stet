// Choosing the first moves of `improve` shouldn't take much longer than describing the start does.

import siting { Options, Problem, Site }
import ./reports { Report }
import ./stopwatch { time_of }

// It starts from the first `count` sites.
fn begins_quickly(edit report: Report, name: Str, problem: Problem, count: Size) {
  sites = List.filled_by(count, site => Int(site))
  times = [0, 1].map(max_moves => time_of(() => {
    options = Options { max_moves, bound_rounds: 0 }
    _ = siting.improve(problem, sites, options) catch e { panic("{e}") }
  }))

  report.at_most("one move when {name}", times[1], times[0] * 5)
}

fn main() -> u8 {
  sites = List.filled_by(8000, site => Site { opening_cost: 1_000_000 + site })
  crowded = Problem.from_function(sites, List.filled(20, 1), (site, client) => site * client % 997)
  ranked = Problem.from_function(sites[..1000], List.filled(300, 1), (site, _) => 1000 - site)
  var report = Report.new()
  begins_quickly(edit report, "far more sites are open than there are clients", crowded, 4000)
  begins_quickly(edit report, "dearer sites serve better", ranked, 1000)
  report.exit_code()
}
