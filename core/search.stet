// The local search, which opens, closes and swaps sites until no single move helps.

import random
import ./amounts
import ./choices
import ./problems { Problem, max_amount }
import ./rules
import ./tracking { Scratch, Tracker }

pub data Outcome { is_open: List<Bool>, total: Int, is_settled: Bool }

pub fn descend(problem: Problem, start: [Bool], max_moves: Size?) -> Outcome {
  proved require rules.is_permitted(problem, start)
  claim never panics
  claim terminates
  claim result.is_true(problem)
  claim result.total <= rules.total(problem, start)
  claim if max_moves is none { result.is_settled }
  claim if max_moves == 0 { result.is_open == start }

  descend_in_order(problem, start, visiting_order(start), max_moves)
}

// It makes each helpful move as soon as it's found, so that one pass over the table can make many.
internal fn descend_in_order(
  problem: Problem,
  start: [Bool],
  order: [Size],
  max_moves: Size?,
) -> Outcome {
  proved require rules.is_permitted(problem, start) and lists_all_sites(order, start.size)
  claim never panics
  claim terminates
  claim result.is_true(problem)
  claim result.total <= rules.total(problem, start)
  claim if max_moves is none { result.is_settled }
  claim if max_moves == 0 { result.is_open == start }

  proof amounts.total_fits(problem, start)
  var tracker = Tracker.new(problem, start), scratch = Scratch.new(problem), moves = 0
  loop {
    // Every move keeps the choice permitted, and the tracker up to date.
    invariant tracker.is_sound() and tracker.problem == problem
    invariant 0 <= moves <= rules.total(problem, start) - rules.total(problem, tracker.is_open)
    decreases rules.total(problem, tracker.is_open) + max_amount

    proof amounts.total_fits(problem, tracker.is_open)
    moves_before = moves
    spec total_before = rules.total(problem, tracker.is_open)
    for done, site in order {
      invariant moves_before
        <= moves
        <= moves_before + total_before - rules.total(problem, tracker.is_open)
      invariant if moves == moves_before {
        every tried in order[..done] { rules.is_settled_at(problem, tracker.is_open, tried) }
      }

      step = tracker.improvement_at(site, tracker.open_sites, edit scratch) else continue
      if moves == max_moves {
        return Outcome { is_open: tracker.is_open, total: tracker.total(), is_settled: false }
      }

      tracker.apply(step.move)
      moves += 1
    }

    if moves == moves_before {
      return Outcome { is_open: tracker.is_open, total: tracker.total(), is_settled: true }
    }
  }
}

// A client that loses its nearest site or its backup has to look at every open site again. So the
// open sites are shuffled, or a sorted list could have each closing hit all the clients. The closed
// ones follow in order, which reads the table faster.
internal fn visiting_order(is_open: [Bool]) -> List<Size> {
  claim never panics
  claim lists_all_sites(result, is_open.size)

  shuffled_sites(is_open) + choices.sites_of(is_open.map(flag => not flag))
}

internal fn shuffled_sites(is_open: [Bool]) -> List<Size> {
  claim never panics
  claim choices.lists_open_sites(result, is_open)

  var open_sites = choices.sites_of(is_open), rng = random.new(0)
  rng.shuffle(edit open_sites)
  open_sites
}

internal spec fn lists_all_sites(order: [Size], count: Int) -> Bool {
  (every site in order { site < count }) and every site in 0..count { order.has(site) }
}

pub spec fn Outcome.is_true(self, problem: Problem) -> Bool {
  rules.is_permitted(problem, @is_open)
    and @total == rules.total(problem, @is_open)
    and @is_settled == rules.is_settled(problem, @is_open)
}
