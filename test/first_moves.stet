// Choosing the first moves of `improve` shouldn't take much longer than describing the start does.

import siting { Options, Problem, Site }
import ../bench/stopwatch { time_of }

// It starts from the first `count` sites.
fn begins_quickly(name: Str, problem: Problem, count: Size) -> Bool {
  sites = List.filled_by(count, site => Int(site))
  times = [0, 1].map(max_moves => time_of(() => {
    options = Options { max_moves, bound_rounds: 0 }
    _ = siting.improve(problem, sites, options) catch e { panic("{e}") }
  }))

  Console.print("{name}: {times[1]} for one move, against {times[0]} for none")
  times[1] <= times[0] * 5
}

fn main() -> u8 {
  sites = List.filled_by(8000, site => Site { opening_cost: 1_000_000 + site })
  crowded = Problem.from_function(sites, List.filled(20, 1), (site, client) => site * client % 997)
  ranked = Problem.from_function(sites[..1000], List.filled(300, 1), (site, _) => 1000 - site)
  verdicts = [
    begins_quickly("far more open sites than clients", crowded, 4000),
    begins_quickly("dearer sites serve better", ranked, 1000),
  ]

  u8(Int(verdicts.has(false)))
}
