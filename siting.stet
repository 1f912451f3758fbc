// Chooses which sites to open, so that opening costs and service costs together are low.

pub module

import ./core/choices
import ./core/plans
import ./core/problems

pub type Site = problems.Site
pub type Client = problems.Client
pub type Limits = problems.Limits
pub type Problem = problems.Problem
pub type BadProblem = problems.BadProblem
pub type BadChoice = choices.BadChoice
pub type Plan = plans.Plan
pub type Assignment = plans.Assignment
pub type Damage = plans.Damage

// Describes your own choice of sites, without changing it.
pub fn evaluate(problem: Problem, sites: [Int]) -> Plan fails BadChoice {
  plans.describe(problem, choices.from_sites(problem, sites))
}
