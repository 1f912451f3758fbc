// What must never happen to a user, stated on the public calls and without the package's own terms.
// This file is only here for its proofs.

import ./core/rules { is_reduced }
import ./siting { Client, Limits, Options, Plan, Problem, Site }

// Nobody is sent to a closed or barred site, or to one that's dearer than its price. Nobody without
// a price is left out, no fixed site is shut, and neither too few sites open nor too many.
pub proof fn a_plan_can_be_carried_out(
  sites: [Site],
  clients: [Client],
  limits: Limits,
  options: Options,
) {
  claim if Problem.new(sites, clients, limits) returns problem
      and siting.solve(problem, options) returns plan {
    plan.assignments.size == clients.size
      and (every client, assignment in plan.assignments {
        match assignment.site {
          some(site) => plan.sites.has(site)
            and clients[client].costs.get(site) is some(some(cost))
            and cost <= (clients[client].outside_price else cost)
          none => clients[client].outside_price is not none
        }
      })
      and (every number, site in sites {
        if site.is_fixed { plan.sites.has(number) }
      })
      and limits.min_open <= plan.sites.size <= (limits.max_open else sites.size)
  }
}

// Nobody who adds up the clients that were given no site will find their own limit passed.
pub proof fn no_more_is_left_out_than_the_limit(
  sites: [Site],
  clients: [Client],
  limits: Limits,
  options: Options,
) {
  claim if Problem.new(sites, clients, limits) returns problem
      and siting.solve(problem, options) returns plan
      and limits.max_unserved_weight is some(limit) {
    weight_left_out(plan, clients.map(client => client.weight)) <= limit
  } by {
    prove every problem: Problem {
      every plan: Plan {
        if siting.keeps_promises(plan, problem) {
          weight_left_out(plan, problem.weights) == rules.unserved_weight(problem, plan.is_open)
        }
      }
    } by {
      left_out_is_unserved(plan, problem)
    }
  }
}

spec fn weight_left_out(plan: Plan, weights: [Int]) -> Int {
  range_list(0, weights.size)
    .sum(client => if plan.assignments.get(client)?.site is none { weights[client] } else { 0 })
}

proof fn left_out_is_unserved(plan: Plan, problem: Problem) {
  claim if plan.assigns_cheapest(problem) and rules.opens_none_ruled_out(problem, plan.is_open) {
    weight_left_out(plan, problem.weights) == rules.unserved_weight(problem, plan.is_open)
  }
}

// Nobody who checks the bound against a choice of their own will find it too high.
pub proof fn no_choice_beats_the_bound(problem: Problem, options: Options, my_sites: [Int]) {
  claim if siting.solve(problem, options) returns plan
      and siting.evaluate(problem, my_sites) returns mine {
    plan.lower_bound <= mine.total
  }
}

// Nobody who adds a site to their own, drops one, or does both, will beat what improving gave them.
pub proof fn no_single_move_beats_improving(
  problem: Problem,
  options: Options,
  my_sites: [Int],
  new_sites: [Int],
  added: Int,
  dropped: Int,
) {
  require options.max_moves is none
  require every site in new_sites { my_sites.has(site) or site == added }
  require every site in my_sites { new_sites.has(site) or site == dropped }
  claim if siting.improve(problem, my_sites, options) returns plan
      and siting.evaluate(problem, new_sites) returns moved {
    plan.total <= moved.total
  } by {
    spec mine = rules.choice_of(problem, my_sites)
    is_one_move(mine, rules.choice_of(problem, new_sites), added, dropped)
  }
}

proof fn is_one_move(before: [Bool], after: [Bool], added: Int, dropped: Int) {
  require after.size == before.size
  require every site in 0..after.size {
    after[site] == before[site] or site == if after[site] { added } else { dropped }
  }

  spec opens = 0 <= added < after.size and after[added] and not before[added]
  spec closes = 0 <= dropped < after.size and before[dropped] and not after[dropped]
  spec fewer = if closes { rules.closed(before, dropped) } else { before }
  claim after == if opens { rules.opened(fewer, added) } else { fewer }
}

// Nobody who has a choice that works is told that there's none, however little work is allowed.
pub proof fn a_problem_with_an_answer_is_not_impossible(
  problem: Problem,
  options: Options,
  my_sites: [Int],
) {
  claim if siting.evaluate(problem, my_sites) succeeds {
    not (siting.solve(problem, options) fails :impossible)
  }
}

// Somebody who sets no max_open always gets a plan, if the problem was accepted.
pub proof fn only_max_open_can_prevent_a_plan(
  sites: [Site],
  clients: [Client],
  min_open: Size,
  max_unserved_weight: Int?,
  options: Options,
) {
  claim if Problem.new(sites, clients, Limits { min_open, max_unserved_weight }) returns problem {
    not (siting.solve(problem, options) fails _)
  }
}

// So does somebody who prices every client and doesn't limit the unserved weight.
pub proof fn pricing_everybody_always_gives_a_plan(
  sites: [Site],
  clients: [Client],
  limits: Limits,
  options: Options,
) {
  claim if limits.max_unserved_weight is none
      and (every client in clients { client.outside_price is not none })
      and Problem.new(sites, clients, limits) returns problem {
    not (siting.solve(problem, options) fails _)
  }
}

// A site that's been ruled out never comes back, whatever it costs and whatever is ruled out next.
pub proof fn no_plan_uses_a_ruled_out_site(
  problem: Problem,
  earlier: [Int],
  later: [Int],
  my_sites: [Int],
  options: Options,
) {
  claim if problem.without(earlier) returns second
      and second.without(later) returns third
      and siting.solve(third, options) returns plan {
    uses_none_of(plan, earlier) and uses_none_of(plan, later)
  }

  claim if problem.without(earlier) returns second
      and siting.improve(second, my_sites, options) returns plan {
    uses_none_of(plan, earlier)
  }
}

spec fn uses_none_of(plan: Plan, sites: [Int]) -> Bool {
  (every site in plan.sites { not sites.has(site) }) and every assignment in plan.assignments {
    (if assignment.site is some(site) { not sites.has(site) })
      and (if assignment.backup is some(backup) { not sites.has(backup) })
  }
}

// Somebody who has a choice that works can rule out any other sites.
pub proof fn unused_sites_can_be_ruled_out(problem: Problem, sites: [Int], my_sites: [Int]) {
  claim if siting.evaluate(problem, my_sites) succeeds
      and every site in sites { 0 <= site < problem.sites.size and not my_sites.has(site) } {
    not (problem.without(sites) fails _)
  } by {
    spec mine = rules.choice_of(problem, my_sites)
    more_sites_do_too(problem, mine, rules.all_left(problem, sites))
  }
}

proof fn more_sites_do_too(problem: Problem, fewer: [Bool], more: [Bool]) {
  require rules.is_permitted(problem, fewer), more.size == fewer.size
  require every site in 0..more.size { more[site] or not fewer[site] }
  claim rules.serves_enough(problem, more) and rules.open_count(more) >= problem.min_open
}

// Their choice then still works, and costs what it did. Nor does any other choice start to work.
pub proof fn ruling_out_changes_no_other_choice(problem: Problem, sites: [Int], my_sites: [Int]) {
  claim if problem.without(sites) returns reduced {
    (siting.evaluate(reduced, my_sites) succeeds)
      == ((siting.evaluate(problem, my_sites) succeeds)
        and every site in my_sites { not sites.has(site) })
  } by {
    prove every reduced: Problem {
      if is_reduced(problem, sites, reduced) { agree_on(problem, sites, reduced, my_sites) }
    } by {
      reduced_agrees(problem, sites, reduced, my_sites)
    }
  }

  claim if problem.without(sites) returns reduced
      and siting.evaluate(reduced, my_sites) returns after
      and siting.evaluate(problem, my_sites) returns before {
    after.total == before.total
  }
}

spec fn agree_on(problem: Problem, sites: [Int], reduced: Problem, my_sites: [Int]) -> Bool {
  rules.names_permitted_sites(reduced, my_sites)
      == (rules.names_permitted_sites(problem, my_sites)
        and every site in my_sites { not sites.has(site) })
    and if rules.names_permitted_sites(reduced, my_sites) {
      rules.total(reduced, rules.choice_of(reduced, my_sites))
        == rules.total(problem, rules.choice_of(problem, my_sites))
    }
}

proof fn reduced_agrees(problem: Problem, sites: [Int], reduced: Problem, my_sites: [Int]) {
  require is_reduced(problem, sites, reduced)
  claim agree_on(problem, sites, reduced, my_sites)

  spec mine = rules.choice_of(problem, my_sites)
  if rules.opens_none_ruled_out(reduced, mine) { same_bills(problem, sites, reduced, mine) }
}

proof fn same_bills(problem: Problem, sites: [Int], reduced: Problem, is_open: [Bool]) {
  require is_reduced(problem, sites, reduced), rules.opens_none_ruled_out(reduced, is_open)
  claim rules.is_permitted(reduced, is_open) == rules.is_permitted(problem, is_open)
  claim rules.total(reduced, is_open) == rules.total(problem, is_open)

  prove every client in 0..problem.weights.size {
    rules.least_cost(reduced, is_open, client) == rules.least_cost(problem, is_open, client)
  } by {
    prove every site in 0..is_open.size {
      if is_open[site] {
        reduced.cost(site, client) == problem.cost(site, client)
          and rules.allowed_cost(reduced, site, client) == rules.allowed_cost(problem, site, client)
      }
    }
  }

  prove rules.unserved_weight(reduced, is_open) == rules.unserved_weight(problem, is_open)
  prove rules.all_bills(reduced, is_open) == rules.all_bills(problem, is_open)
}
