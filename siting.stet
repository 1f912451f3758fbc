// Chooses which sites to open, so that opening costs and service costs together are low.

pub module

import random
import ./core/bounds
import ./core/choices
import ./core/cover/tallies
import ./core/improving
import ./core/plans
import ./core/ascending
import ./core/problems
import ./core/roaming { Roamer }
import ./core/rules
import ./core/search
import ./core/starts

pub type Site = problems.Site
pub type Client = problems.Client
pub type Limits = problems.Limits
pub type Problem = problems.Problem
pub type BadProblem = problems.BadProblem
pub type BadChoice = choices.BadChoice
pub type NoPlan = starts.NoPlan
pub type Plan = plans.Plan
pub type Assignment = plans.Assignment
pub type Damage = plans.Damage

pub data Options {
  // The most openings, closings and swaps that each search may make. With none, it always settles.
  max_moves: Size? = none,
  // How long `solve` looks for any way to serve enough clients within max_open, when there's no
  // obvious one. The default is a few seconds' worth. Each restart may use a tenth as much again.
  max_cover_work: Size = 1_000_000_000,
  // The most rounds to spend on raising the lower bound. It's a true bound however few there are,
  // and nothing else in the plan depends on them. Restarts take 500 rounds of their own to choose
  // their starts, which the bound shares. So to save that time, set `restarts` to 0 as well.
  bound_rounds: Size = 500,
  // How many more times `solve` searches, from other starts. It stops once it reaches the bound.
  // While the gap is over 5%, every second restart looks for a start that avoids what's dear, so
  // raise this if the gap stays wide.
  restarts: Size = 8,
  seed: Int = 0,  // Decides those starts.
}

// The rounds of the bound's search that guide the restarts, whatever bound_rounds is.
const guide_rounds = 500

// Chooses the sites to open. The same problem and options always give the same plan.
pub fn solve(problem: Problem, options: Options = Options {}) -> Plan fails NoPlan {
  claim never panics except [tallies.overflowed]
  claim terminates
  claim if succeeds { keeps_promises(result, problem) }
  claim if succeeds and options.max_moves is none { result.is_settled }
  claim if fails :impossible { rules.is_impossible(problem) }
  claim if rules.is_easy_to_serve(problem) { succeeds }

  start = starts.first_choice(problem, options.max_cover_work)
  var best = search.descend(problem, start, options.max_moves)
  (estimate, guide) = ascending.estimates(
    problem,
    best,
    options.bound_rounds,
    if options.restarts > 0 { guide_rounds } else { 0 },
  )
  lower_bound = bounds.lower_bound(problem, estimate.charges)
  goal = if options.restarts == 0 or guide.charges == estimate.charges {
    lower_bound
  } else {
    bounds.lower_bound(problem, guide.charges)
  }

  var rng = random.new(options.seed)
  restart_work = options.max_cover_work / 10
  var roamer: Roamer? = none
  for done in 0..options.restarts {
    invariant if roamer is some(kept) { kept.is_sound() and kept.problem == problem }

    if best.total == max(goal, lower_bound) { break }

    // Roaming only gets every other turn, or its small gains could crowd out the drawn starts.
    var roamed: List<Bool>? = none
    if done % 2 == 1 and roaming.is_stuck(best, goal) {
      var current = roamer.take() else Roamer.new(problem, best, goal)
      roamed = current.roam(best.total, goal, options.max_moves, edit rng)
      roamer = current
    }

    // The sites that the bound's search kept opening tend to be near a very good plan.
    chosen =
      roamed else starts.drawn_choice(problem, guide.openness, restart_work, edit rng) else continue
    outcome = search.descend(problem, chosen, options.max_moves)
    if outcome.total < best.total { best = outcome }
  }

  plans.describe(problem, best.is_open, best.is_settled, lower_bound)
}

// Describes your own choice of sites, without changing it.
pub fn evaluate(problem: Problem, sites: [Int]) -> Plan fails BadChoice {
  claim never panics
  claim terminates
  claim succeeds == rules.names_permitted_sites(problem, sites)
  claim if succeeds {
    keeps_promises(result, problem) and result.is_open == rules.choice_of(problem, sites)
  }

  improve(problem, sites, Options { max_moves: 0 })
}

// Starts from your own choice of sites, and makes single moves that each lower the total. With no
// limit on moves, it does at least as well as the best single move. Sites that have settled stay as
// they are, even a dear hub alone, so use `solve` to look further.
pub fn improve(problem: Problem, sites: [Int], options: Options = Options {}) -> Plan
    fails BadChoice {
  claim never panics
  claim terminates
  claim succeeds == rules.names_permitted_sites(problem, sites)
  claim if succeeds { keeps_promises(result, problem) }
  claim if succeeds {
    result.total <= rules.total(problem, rules.choice_of(problem, sites))
  }

  claim if succeeds and options.max_moves is none {
    result.is_settled
      and rules.no_move_beats(problem, rules.choice_of(problem, sites), result.total)
  }

  claim if succeeds
      and (options.max_moves == 0 or rules.is_settled(problem, rules.choice_of(problem, sites))) {
    result.is_open == rules.choice_of(problem, sites)
  }

  outcome = improving.improve(problem, choices.from_sites(problem, sites), options.max_moves)
  (estimate, _) = ascending.estimates(problem, outcome, options.bound_rounds)
  lower_bound = bounds.lower_bound(problem, estimate.charges)
  plans.describe(problem, outcome.is_open, outcome.is_settled, lower_bound)
}

// What's true of every plan that this package returns. The terms are in core/rules.stet and
// core/plans.stet.
pub spec fn keeps_promises(plan: Plan, problem: Problem) -> Bool {
  rules.is_permitted(problem, plan.is_open)
    and choices.lists_open_sites(plan.sites, plan.is_open)
    and choices.is_rising(plan.sites)
    and plan.assigns_cheapest(problem)
    and plan.lists_unserved(problem)
    and plan.has_true_backups(problem)
    and plan.breaks_ties_by_number(problem)
    and plan.has_true_costs(problem)
    and plan.has_true_damages(problem)
    and plan.is_settled == rules.is_settled(problem, plan.is_open)
    and rules.is_lower_bound(problem, plan.lower_bound)
}
