// Chooses which sites to open, so that opening costs and service costs together are low.

pub module

import ./core/ascending
import ./core/choices
import ./core/cover/covering
import ./core/cover/tallies
import ./core/improving
import ./core/options
import ./core/plans
import ./core/problems
import ./core/rules
import ./core/solving { Solution }

pub type Site = problems.Site
pub type Client = problems.Client
pub type Limits = problems.Limits
pub type Problem = problems.Problem
pub type Options = options.Options
pub type BadProblem = problems.BadProblem
pub type BadChoice = choices.BadChoice
pub type NoPlan = covering.NoPlan
pub type Plan = plans.Plan
pub type Assignment = plans.Assignment
pub type Damage = plans.Damage

// Chooses the sites to open. The same problem and options always give the same plan.
pub fn solve(problem: Problem, options: Options = Options {}) -> Plan fails NoPlan {
  claim never panics except [tallies.overflowed]
  claim terminates
  claim if succeeds { keeps_promises(result, problem) }
  claim if succeeds and options.max_moves is none { result.is_settled }
  claim if fails :impossible { rules.is_impossible(problem) }
  claim if rules.is_easy_to_serve(problem) { succeeds }

  Solution { best, lower_bound } = solving.solve(problem, options)
  plans.describe(problem, best.is_open, best.is_settled, lower_bound)
}

// Describes your own choice of sites, without changing it.
pub fn evaluate(problem: Problem, sites: [Int]) -> Plan fails BadChoice {
  claim never panics
  claim terminates
  claim succeeds == rules.names_permitted_sites(problem, sites)
  claim if succeeds {
    keeps_promises(result, problem) and result.is_open == rules.choice_of(problem, sites)
  }

  improve(problem, sites, Options { max_moves: 0 })
}

// Starts from your own choice of sites, and makes single moves that each lower the total. With no
// limit on moves, it does at least as well as the best single move. Sites that have settled stay as
// they are, even a dear hub alone, so use `solve` to look further.
pub fn improve(problem: Problem, sites: [Int], options: Options = Options {}) -> Plan
    fails BadChoice {
  claim never panics
  claim terminates
  claim succeeds == rules.names_permitted_sites(problem, sites)
  claim if succeeds { keeps_promises(result, problem) }
  claim if succeeds {
    result.total <= rules.total(problem, rules.choice_of(problem, sites))
  }

  claim if succeeds and options.max_moves is none {
    result.is_settled
      and rules.no_move_beats(problem, rules.choice_of(problem, sites), result.total)
  }

  claim if succeeds
      and (options.max_moves == 0 or rules.is_settled(problem, rules.choice_of(problem, sites))) {
    result.is_open == rules.choice_of(problem, sites)
  }

  outcome = improving.improve(problem, choices.from_sites(problem, sites), options.max_moves)
  lower_bound = ascending.lower_bound(problem, outcome, options.bound_rounds)
  plans.describe(problem, outcome.is_open, outcome.is_settled, lower_bound)
}

// What's true of every plan that this package returns. The terms are in core/rules.stet and
// core/plans.stet.
pub spec fn keeps_promises(plan: Plan, problem: Problem) -> Bool {
  rules.is_permitted(problem, plan.is_open)
    and choices.lists_open_sites(plan.sites, plan.is_open)
    and choices.is_rising(plan.sites)
    and plan.assigns_cheapest(problem)
    and plan.lists_unserved(problem)
    and plan.has_true_backups(problem)
    and plan.breaks_ties_by_number(problem)
    and plan.has_true_costs(problem)
    and plan.has_true_damages(problem)
    and plan.is_settled == rules.is_settled(problem, plan.is_open)
    and rules.is_lower_bound(problem, plan.lower_bound)
}
