// The local search, which opens, closes and swaps sites until no single move helps.

import ./problems { Problem }
import ./tracking { Scratch, Tracker }

pub data Outcome { is_open: List<Bool>, total: Int, is_settled: Bool }

// Starts from a permitted choice. It makes each helpful move as soon as it's found, so that one
// pass over the table can make many.
pub fn descend(problem: Problem, start: [Bool], max_moves: Size?) -> Outcome {
  var tracker = Tracker.new(problem, start), scratch = Scratch.new(problem), moves = 0
  loop {
    moves_before = moves
    for site in 0..problem.sites.size {
      move = tracker.improvement_at(site, edit scratch) else continue
      if moves == max_moves {
        return Outcome { is_open: tracker.is_open, total: tracker.total(), is_settled: false }
      }

      tracker.apply(move)
      moves += 1
    }

    if moves == moves_before {
      return Outcome { is_open: tracker.is_open, total: tracker.total(), is_settled: true }
    }
  }
}
