// Improves a choice that the user made. The search takes the first helpful move that it finds, and
// a small saving can shut out a large one, as when closing a depot leaves a dear hub needed. So the
// first moves are chosen with more care.

import ./choices
import ./problems { Problem }
import ./rules
import ./search { Outcome }
import ./shedding { Shedding, shed }
import ./tracking { Scratch, Step, Tracker }

pub fn improve(problem: Problem, start: [Bool], max_moves: Size?) -> Outcome {
  proved require rules.is_permitted(problem, start)
  claim never panics
  claim terminates
  claim result.is_true(problem)
  claim result.total <= rules.total(problem, start)
  claim if max_moves is none {
    result.is_settled and rules.no_move_beats(problem, start, result.total)
  }

  claim if max_moves == 0 or rules.is_settled(problem, start) { result.is_open == start }

  // This is how `evaluate` describes a choice. With no move to choose, all that's left is to say
  // whether it has settled. A descent stops at the first helpful move, where `best_step` tries all.
  if max_moves == 0 { return search.descend(problem, start, 0) }

  // The start's order serves throughout. Sites that close early stay shuffled in it, and in a
  // sorted one, swaps would creep along a road a site at a time.
  order = search.visiting_order(start)
  var tracker = Tracker.new(problem, start)
  step = best_step(tracker, order)
    else return Outcome { is_open: start, total: tracker.total(), is_settled: true }

  // There are two ways to begin. The best move and then closing the dearest first gets rid of
  // needless dear sites. Closing in the search's own order tends to keep a hub that pays for
  // itself. Both are judged by where they end, so that a limit on moves can't change the winner.
  tracker.apply(step.move)
  after_best_move = shed(problem, tracker.is_open, dearest_first(problem, tracker.is_open))
  in_search_order = shed(problem, start, search.shuffled_sites(start))
  if in_search_order.last_total() < after_best_move.last_total() {
    follow(problem, in_search_order, order, max_moves)
  } else {
    follow(problem, after_best_move, order, max_moves.map(most => most - 1))
  }
}

// Makes the closings and then searches on, for as long as the moves last.
fn follow(problem: Problem, shedding: Shedding, order: [Size], max_moves: Size?) -> Outcome {
  proved require shedding.is_true(problem) and search.lists_all_sites(order, problem.sites.size)
  claim never panics
  claim terminates
  claim result.is_true(problem)
  claim result.total <= rules.total(problem, shedding.start)
  claim if max_moves is none { result.is_settled and result.total <= shedding.last_total() }

  closings = shedding.closed.size
  if max_moves is some(most) and most < closings {
    is_open = shedding.choice_after(most)
    return Outcome { is_open, total: shedding.totals[most], is_settled: false }
  }

  moves_left = max_moves.map(most => most - closings)
  search.descend_in_order(problem, shedding.choice_after(closings), order, moves_left)
}

fn dearest_first(problem: Problem, is_open: [Bool]) -> List<Size> {
  proved require is_open.size == problem.sites.size
  claim never panics
  claim choices.lists_open_sites(result, is_open)

  search.shuffled_sites(is_open).sorted_by(site => -i128(problem.sites[site].opening_cost))
}

// Returns the move that lowers the total most, if any does.
fn best_step(tracker: Tracker, order: [Size]) -> Step? {
  proved require tracker.is_sound() and search.lists_all_sites(order, tracker.is_open.size)

  spec problem = tracker.problem
  spec is_open = tracker.is_open
  spec total = rules.total(problem, is_open)
  claim never panics
  claim (result is none) == rules.is_settled(problem, is_open)
  claim if result is some(step) { step.is_true(problem, is_open) }
  claim rules.no_move_beats(problem, is_open, total + (result?.change else 0))

  rivals = tracker.rivals()
  var best: Step? = none, scratch = Scratch.new(tracker.problem)
  for done, site in order {
    invariant if best is some(step) {
      step.is_true(problem, is_open) and not rules.is_settled(problem, is_open)
    }

    invariant every tried in order[..done] {
      rules.no_move_at_beats(problem, is_open, tried, total + (best?.change else 0))
    }

    step = tracker.improvement_at(site, rivals, edit scratch) else continue
    if step.change < (best?.change else 0) { best = step }
  }

  best
}
