// Improves a choice that the user made. The search takes the first helpful move that it finds, and
// a small saving can shut out a large one, as when closing a depot leaves a dear hub needed. So the
// first moves are chosen with more care.

import ./choices
import ./problems { Problem }
import ./rules
import ./search { Outcome }
import ./shedding { shed }
import ./tracking { Scratch, Step, Tracker }

pub fn improve(problem: Problem, start: [Bool], max_moves: Size?) -> Outcome {
  proved require rules.is_permitted(problem, start)
  claim never panics
  claim terminates
  claim result.is_true(problem)
  claim result.total <= rules.total(problem, start)
  claim if max_moves is none {
    result.is_settled and rules.no_move_beats(problem, start, result.total)
  }

  claim if max_moves == 0 or rules.is_settled(problem, start) { result.is_open == start }

  if max_moves == 0 { return search.descend(problem, start, 0) }

  // The start's order serves throughout. Sites that close early stay shuffled in it, and in a
  // sorted one, swaps would creep along a road a site at a time.
  order = search.visiting_order(start)
  var tracker = Tracker.new(problem, start)
  step = best_step(tracker, order)
    else return Outcome { is_open: start, total: tracker.total(), is_settled: true }

  // There are two ways to begin. The best move and then closing the dearest first gets rid of
  // needless dear sites. The search's own order tends to keep a hub that pays for itself.
  tracker.apply(step.move)
  moves_left = max_moves.map(most => most - 1)
  by_cost = shed(problem, tracker.is_open, dearest_first(problem, tracker.is_open), moves_left)
  usual = shed(problem, start, search.shuffled_sites(start), max_moves)
  lead = if usual.total < by_cost.total { usual } else { by_cost }
  lead.cut_short else search.descend_in_order(problem, lead.is_open, order, lead.moves_left)
}

fn dearest_first(problem: Problem, is_open: [Bool]) -> List<Size> {
  proved require is_open.size == problem.sites.size
  claim never panics
  claim choices.lists_open_sites(result, is_open)

  search.shuffled_sites(is_open).sorted_by(site => -i128(problem.sites[site].opening_cost))
}

// Returns the move that lowers the total most, if any does.
fn best_step(tracker: Tracker, order: [Size]) -> Step? {
  proved require tracker.is_sound() and search.lists_all_sites(order, tracker.is_open.size)

  spec problem = tracker.problem
  spec is_open = tracker.is_open
  spec total = rules.total(problem, is_open)
  claim never panics
  claim (result is none) == rules.is_settled(problem, is_open)
  claim if result is some(step) { step.is_true(problem, is_open) }
  claim rules.no_move_beats(problem, is_open, total + (result?.change else 0))

  rivals = tracker.rivals()
  var best: Step? = none, scratch = Scratch.new(tracker.problem)
  for done, site in order {
    invariant if best is some(step) {
      step.is_true(problem, is_open) and not rules.is_settled(problem, is_open)
    }

    invariant every tried in order[..done] {
      rules.no_move_at_beats(problem, is_open, tried, total + (best?.change else 0))
    }

    step = tracker.improvement_at(site, rivals, edit scratch) else continue
    if step.change < (best?.change else 0) { best = step }
  }

  best
}
