// Improves a choice that the user made. The search takes the first helpful move that it finds, and
// a small saving can shut out a large one, as when closing a depot leaves a dear hub needed. So the
// first moves are chosen with more care.

import ./choices
import ./problems { Problem }
import ./rules
import ./search { Outcome }
import ./shedding { Progress, shed }
import ./tracking { Scratch, Step, Tracker }

pub fn improve(problem: Problem, start: [Bool], max_moves: Size?) -> Outcome {
  proved require rules.is_permitted(problem, start)
  claim never panics
  claim terminates
  claim result.is_true(problem)
  claim result.total <= rules.total(problem, start)
  claim if max_moves is none {
    result.is_settled and rules.no_move_beats(problem, start, result.total)
  }

  claim if max_moves == 0 or rules.is_settled(problem, start) { result.is_open == start }

  if max_moves == 0 { return search.descend(problem, start, 0) }

  var tracker = Tracker.new(problem, start)
  step = best_step(tracker)
    else return Outcome { is_open: start, total: tracker.total(), is_settled: true }

  tracker.apply(step.move)
  lead = first_moves(problem, start, tracker.is_open, max_moves)
  search.descend(problem, lead.is_open, max_moves.map(most => most - lead.moves))
}

// It tries two ways to begin, and takes the one that ends cheaper. Making the best move and then
// closing the dearest sites first gets rid of those that are needless. Closing the cheapest first
// keeps a hub that costs less than all the depots that it can replace.
//
// Both are tried to their ends, so a limit on moves only cuts the same series of moves short.
fn first_moves(problem: Problem, start: [Bool], after_best: [Bool], max_moves: Size?) -> Progress {
  proved require rules.is_permitted(problem, start) and rules.is_permitted(problem, after_best)
  proved require rules.total(problem, after_best) <= rules.total(problem, start) and max_moves != 0
  claim never panics
  claim terminates
  claim rules.is_permitted(problem, result.is_open)
  claim rules.total(problem, result.is_open) <= rules.total(problem, start)
  claim match max_moves {
    some(most) => result.moves <= most
    none => rules.total(problem, result.is_open) <= rules.total(problem, after_best)
  }

  falling = dearest_first(problem, after_best)
  rising = dearest_first(problem, start).reversed()
  var from_dear = shed(problem, after_best, falling, none)
  from_cheap = shed(problem, start, rising, none)
  if from_cheap.total < from_dear.total {
    if max_moves is some(most) and most < from_cheap.moves {
      return shed(problem, start, rising, most)
    }

    return from_cheap
  }

  if max_moves is some(most) and most <= from_dear.moves {
    from_dear = shed(problem, after_best, falling, most - 1)
  }

  Progress { ..from_dear, moves: from_dear.moves + 1 }
}

fn dearest_first(problem: Problem, is_open: [Bool]) -> List<Size> {
  proved require is_open.size == problem.sites.size
  claim never panics
  claim choices.lists_open_sites(result, is_open)

  choices.sites_of(is_open).sorted_by(site => -i128(problem.sites[site].opening_cost))
}

// Returns the move that lowers the total most, if any does.
fn best_step(tracker: Tracker) -> Step? {
  proved require tracker.is_sound()

  spec problem = tracker.problem
  spec is_open = tracker.is_open
  spec total = rules.total(problem, is_open)
  claim never panics
  claim (result is none) == rules.is_settled(problem, is_open)
  claim if result is some(step) { step.is_true(problem, is_open) }
  claim rules.no_move_beats(problem, is_open, total + (result?.change else 0))

  order = search.visiting_order(tracker.is_open)
  var best: Step? = none, scratch = Scratch.new(tracker.problem)
  for done, site in order {
    invariant if best is some(step) {
      step.is_true(problem, is_open) and not rules.is_settled(problem, is_open)
    }

    invariant every tried in order[..done] {
      rules.no_move_at_beats(problem, is_open, tried, total + (best?.change else 0))
    }

    step = tracker.improvement_at(site, edit scratch) else continue
    if step.change < (best?.change else 0) { best = step }
  }

  best
}
