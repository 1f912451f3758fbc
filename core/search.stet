// The local search, which opens, closes and swaps sites until no single move helps.

import ./problems { Problem }
import ./rules
import ./tracking { Scratch, Tracker }

pub data Outcome { is_open: List<Bool>, total: Int, is_settled: Bool }

// It makes each helpful move as soon as it's found, so that one
// pass over the table can make many.
pub fn descend(problem: Problem, start: [Bool], max_moves: Size?) -> Outcome {
  proved require rules.is_permitted(problem, start)
  claim result.is_true(problem)
  claim result.total <= rules.total(problem, start)
  claim if max_moves is none { result.is_settled }
  claim if max_moves == 0 { result.is_open == start }

  var tracker = Tracker.new(problem, start), scratch = Scratch.new(problem), moves = 0
  loop {
    // Every move keeps the choice permitted, and the tracker up to date.
    invariant tracker.is_sound() and tracker.problem == problem
    invariant if max_moves == 0 { moves == 0 and tracker.is_open == start }

    moves_before = moves
    for site in 0..problem.sites.size {
      invariant rules.total(problem, tracker.is_open) <= rules.total(problem, start)
      invariant if moves == moves_before {
        every tried in 0..site { rules.is_settled_at(problem, tracker.is_open, tried) }
      }

      move = tracker.improvement_at(site, edit scratch) else continue
      if moves == max_moves {
        return Outcome { is_open: tracker.is_open, total: tracker.total(), is_settled: false }
      }

      tracker.apply(move)
      moves += 1
    }

    if moves == moves_before {
      return Outcome { is_open: tracker.is_open, total: tracker.total(), is_settled: true }
    }
  }
}

pub spec fn Outcome.is_true(self, problem: Problem) -> Bool {
  rules.is_permitted(problem, @is_open)
    and @total == rules.total(problem, @is_open)
    and @is_settled == rules.is_settled(problem, @is_open)
}
