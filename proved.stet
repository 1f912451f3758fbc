// What must never happen to a user, stated on the public calls and without the package's own terms.
// This file is only here for its proofs.

import ./core/rules
import ./siting { Client, Limits, Options, Plan, Problem, Site }

// Nobody is sent to a closed or barred site, or to one that's dearer than its price. Nobody without
// a price is left out, no fixed site is shut, and neither too few sites open nor too many.
pub proof fn a_plan_can_be_carried_out(
  sites: [Site],
  clients: [Client],
  limits: Limits,
  options: Options,
) {
  claim if Problem.new(sites, clients, limits) returns problem
      and siting.solve(problem, options) returns plan {
    plan.assignments.size == clients.size
      and (every client, assignment in plan.assignments {
        match assignment.site {
          some(site) => plan.sites.has(site)
            and clients[client].costs.get(site) is some(some(cost))
            and cost <= (clients[client].outside_price else cost)
          none => clients[client].outside_price is not none
        }
      })
      and (every number, site in sites {
        if site.is_fixed { plan.sites.has(number) }
      })
      and limits.min_open <= plan.sites.size <= (limits.max_open else sites.size)
  }
}

// Nobody who adds up the clients that were given no site will find their own limit passed.
pub proof fn no_more_is_left_out_than_the_limit(
  sites: [Site],
  clients: [Client],
  limits: Limits,
  options: Options,
) {
  claim if Problem.new(sites, clients, limits) returns problem
      and siting.solve(problem, options) returns plan
      and limits.max_unserved_weight is some(limit) {
    weight_left_out(plan, clients.map(client => client.weight)) <= limit
  } by {
    prove every problem: Problem {
      every plan: Plan {
        if siting.keeps_promises(plan, problem) {
          weight_left_out(plan, problem.weights) == rules.unserved_weight(problem, plan.is_open)
        }
      }
    } by {
      left_out_is_unserved(plan, problem)
    }
  }
}

spec fn weight_left_out(plan: Plan, weights: [Int]) -> Int {
  range_list(0, weights.size)
    .sum(client => if plan.assignments.get(client)?.site is none { weights[client] } else { 0 })
}

proof fn left_out_is_unserved(plan: Plan, problem: Problem) {
  claim if plan.assigns_cheapest(problem) {
    weight_left_out(plan, problem.weights) == rules.unserved_weight(problem, plan.is_open)
  }
}

// Nobody who checks the bound against a choice of their own will find it too high.
pub proof fn no_choice_beats_the_bound(problem: Problem, options: Options, my_sites: [Int]) {
  claim if siting.solve(problem, options) returns plan
      and siting.evaluate(problem, my_sites) returns mine {
    plan.lower_bound <= mine.total
  }
}

// Nobody who has a choice that works is told that there's none, however little work is allowed.
pub proof fn a_problem_with_an_answer_is_not_impossible(
  problem: Problem,
  options: Options,
  my_sites: [Int],
) {
  claim if siting.evaluate(problem, my_sites) succeeds {
    not (siting.solve(problem, options) fails :impossible)
  }
}

// Somebody who sets no max_open always gets a plan, if the problem was accepted.
pub proof fn only_max_open_can_prevent_a_plan(
  sites: [Site],
  clients: [Client],
  min_open: Size,
  max_unserved_weight: Int?,
  options: Options,
) {
  claim if Problem.new(sites, clients, Limits { min_open, max_unserved_weight }) returns problem {
    not (siting.solve(problem, options) fails _)
  }
}

// So does somebody who prices every client and doesn't limit the unserved weight.
pub proof fn pricing_everybody_always_gives_a_plan(
  sites: [Site],
  clients: [Client],
  limits: Limits,
  options: Options,
) {
  claim if limits.max_unserved_weight is none
      and (every client in clients { client.outside_price is not none })
      and Problem.new(sites, clients, limits) returns problem {
    not (siting.solve(problem, options) fails _)
  }
}
