// Chooses which sites to open, so that opening costs and service costs together are low.

pub module

import ./core/problems

pub type Site = problems.Site
pub type Client = problems.Client
pub type Limits = problems.Limits
pub type Problem = problems.Problem
pub type BadProblem = problems.BadProblem
