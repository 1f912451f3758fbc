// What must never happen to a user, stated on the public calls and without the package's own terms.
// This file is only here for its proofs.

import ./siting { Client, Limits, Options, Problem, Site }

// Nobody is sent to a closed or barred site, or to one that's dearer than its price. Nobody without
// a price is left out, no fixed site is shut, and no limit is broken.
pub proof fn a_plan_can_be_carried_out(
  sites: [Site],
  clients: [Client],
  limits: Limits,
  options: Options,
) {
  claim if Problem.new(sites, clients, limits) returns problem
      and siting.solve(problem, options) returns plan {
    plan.assignments.size == clients.size
      and (every client, assignment in plan.assignments {
        match assignment.site {
          some(site) => plan.sites.has(site)
            and clients[client].costs.get(site) is some(some(cost))
            and cost <= (clients[client].outside_price else cost)
          none => clients[client].outside_price is not none
        }
      })
      and (every number, site in sites {
        if site.is_fixed { plan.sites.has(number) }
      })
      and limits.min_open <= plan.sites.size <= (limits.max_open else sites.size)
      and (if limits.max_unserved_weight is some(limit) {
        range_list(0, clients.size).sum(client => if plan.assignments[client].site is none {
          clients[client].weight
        } else {
          0
        }) <= limit
      })
  }
}

// Nobody who checks the bound against a choice of their own will find it too high.
pub proof fn no_choice_beats_the_bound(problem: Problem, options: Options, my_sites: [Int]) {
  claim if siting.solve(problem, options) returns plan
      and siting.evaluate(problem, my_sites) returns mine {
    plan.lower_bound <= mine.total
  }
}

// Nobody who has a choice that works is told that there's none, however little work is allowed.
pub proof fn a_problem_with_an_answer_is_not_impossible(
  problem: Problem,
  options: Options,
  my_sites: [Int],
) {
  claim if siting.evaluate(problem, my_sites) succeeds {
    not (siting.solve(problem, options) fails :impossible)
  }
}

// Somebody who sets no max_open always gets a plan, if the problem was accepted.
pub proof fn only_max_open_can_prevent_a_plan(
  sites: [Site],
  clients: [Client],
  min_open: Size,
  max_unserved_weight: Int?,
  options: Options,
) {
  claim if Problem.new(sites, clients, Limits { min_open, max_unserved_weight }) returns problem {
    not (siting.solve(problem, options) fails _)
  }
}
