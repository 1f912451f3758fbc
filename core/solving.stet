// Searches from a first start, bounds the total, and then searches again from other starts.

import random
import ./ascending { Ascent }
import ./bounds
import ./cover/covering { NoPlan }
import ./cover/tallies
import ./options { Options }
import ./problems { Problem }
import ./roaming { Roamer }
import ./rules
import ./search { Outcome }
import ./starts

// The rounds of the bound's ascent that guide the restarts.
const guide_rounds = 500

// A restart gets max_cover_work divided by this.
const restart_work_divisor = 10

pub data Solution { best: Outcome, lower_bound: Int }

// What the restarts steer by. It's the same whatever bound_rounds is, so that the plan is too.
data Guide {
  bound: Int,
  // For each site, its chance of being in a drawn start. The sites that the ascent kept opening
  // tend to be near a very good plan.
  chances: List<F64>,
}

pub fn solve(problem: Problem, options: Options) -> Solution fails NoPlan {
  claim never panics except [tallies.overflowed]
  claim terminates
  claim if succeeds {
    result.best.is_true(problem) and rules.is_lower_bound(problem, result.lower_bound)
  }

  claim if succeeds and options.max_moves is none { result.best.is_settled }
  claim if fails :impossible { rules.is_impossible(problem) }
  claim if rules.is_easy_to_serve(problem) { succeeds }

  start = starts.first_choice(problem, options.max_cover_work)
  first = search.descend(problem, start, options.max_moves)
  if options.restarts == 0 {
    lower_bound = ascending.lower_bound(problem, first, options.bound_rounds)
    return Solution { best: first, lower_bound }
  }

  (lower_bound, guide) = bound_and_guide(problem, first, options.bound_rounds)
  Solution { best: best_of_restarts(problem, first, lower_bound, guide, options), lower_bound }
}

// One ascent serves for both, by stopping first for the one that takes fewer rounds.
fn bound_and_guide(problem: Problem, first: Outcome, bound_rounds: Size) -> (Int, Guide) {
  proved require first.is_true(problem)
  claim never panics
  claim rules.is_lower_bound(problem, result.0) and result.1.chances.size == problem.sites.size

  var ascent = Ascent.new(problem, ascending.fair_total(problem, first))
  early = ascent.estimate_after(min(bound_rounds, guide_rounds))
  late = ascent.estimate_after(max(bound_rounds, guide_rounds))
  (for_bound, for_guide) = if bound_rounds < guide_rounds { (early, late) } else { (late, early) }

  // Working out a bound reads the whole table, so it isn't done twice for the same charges.
  lower_bound = bounds.lower_bound(problem, for_bound.charges)
  bound = if for_guide.charges == for_bound.charges {
    lower_bound
  } else {
    bounds.lower_bound(problem, for_guide.charges)
  }

  (lower_bound, Guide { bound, chances: for_guide.openness })
}

// It stops early at a total that meets either bound, since no restart could beat that.
fn best_of_restarts(
  problem: Problem,
  take first: Outcome,
  lower_bound: Int,
  guide: Guide,
  options: Options,
) -> Outcome {
  proved require first.is_true(problem) and guide.chances.size == problem.sites.size
  claim never panics except [tallies.overflowed]
  claim terminates
  claim result.is_true(problem)
  claim if options.max_moves is none and (old first).is_settled { result.is_settled }

  max_work = options.max_cover_work / restart_work_divisor
  var best = first, rng = random.new(options.seed)
  var roamer: Roamer? = none  // It's large, so it's only made if it's needed.
  for done in 0..options.restarts {
    invariant if roamer is some(kept) { kept.is_sound() and kept.problem == problem }

    if best.total == max(guide.bound, lower_bound) { break }

    // Roaming only gets every other turn, or its small gains could crowd out the drawn starts.
    var roamed: List<Bool>? = none
    if done % 2 == 1 and roaming.is_stuck(best, guide.bound) {
      var current = roamer.take() else Roamer.new(problem, best, guide.bound)
      roamed = current.roam(best.total, guide.bound, options.max_moves, edit rng)
      roamer = current
    }

    start =
      roamed else starts.drawn_choice(problem, guide.chances, max_work, edit rng) else continue
    outcome = search.descend(problem, start, options.max_moves)
    if outcome.total < best.total { best = outcome }
  }

  best
}
