// Why the tracker's running figures give the true effect of each move.

part of tracking

// What one client's bill changes by, when a site that would charge it `cost` opens.
spec fn saving(near: Nearest, weight: Int, cost: Int) -> Int {
  weight * (min(cost, near.cost) - near.cost)
}

// What its bill then rises by when `lost` closes, or 0 if that strands it. With a cost of `barred`,
// this and is_stranded describe a closing alone.
spec fn rise(near: Nearest, weight: Int, cost: Int, lost: Int) -> Int {
  if near.site != lost or is_stranded(near, cost, lost) { return 0 }
  weight * (min(cost, near.backup_cost) - min(cost, near.cost))
}

spec fn is_stranded(near: Nearest, cost: Int, lost: Int) -> Bool {
  near.site == lost and min(cost, near.backup_cost) == barred
}

// The next five add those up over the first `count` clients.

spec fn total_saving(nearest: [Nearest], weights: [Int], costs: [Int], count: Int) -> Int {
  require count <= nearest.size, count <= weights.size, count <= costs.size

  range_list(0, count).sum(client => saving(nearest[client], weights[client], costs[client]))
}

spec fn closing_rise(nearest: [Nearest], weights: [Int], lost: Int, count: Int) -> Int {
  require count <= nearest.size, count <= weights.size

  range_list(0, count).sum(client => rise(nearest[client], weights[client], barred, lost))
}

spec fn closing_stranded(nearest: [Nearest], lost: Int, count: Int) -> Int {
  require count <= nearest.size

  range_list(0, count).count(client => is_stranded(nearest[client], barred, lost))
}

spec fn swap_rise(nearest: [Nearest], weights: [Int], costs: [Int], lost: Int, count: Int) -> Int {
  require count <= nearest.size, count <= weights.size, count <= costs.size

  range_list(0, count).sum(client => rise(nearest[client], weights[client], costs[client], lost))
}

spec fn swap_stranded(nearest: [Nearest], costs: [Int], lost: Int, count: Int) -> Int {
  require count <= nearest.size, count <= costs.size

  range_list(0, count).count(client => is_stranded(nearest[client], costs[client], lost))
}

spec fn losses_are_right(
  problem: Problem,
  open_sites: [Size],
  nearest: [Nearest],
  losses: [Loss],
  count: Int,
) -> Bool {
  require count <= nearest.size, count <= problem.weights.size

  every site in open_sites {
    site < losses.size
      and losses[site].cost == closing_rise(nearest, problem.weights, site, count)
      and losses[site].stranded == closing_stranded(nearest, site, count)
  }
}

// Each loss has changed from that of a closing to that of a swap, for the first `count` clients.
spec fn are_updated(
  before: [Loss],
  after: [Loss],
  nearest: [Nearest],
  weights: [Int],
  costs: [Int],
  count: Int,
) -> Bool {
  require count <= nearest.size, count <= weights.size, count <= costs.size

  after.size == before.size and every site in 0..after.size {
    after[site].cost - before[site].cost
        == swap_rise(nearest, weights, costs, site, count)
          - closing_rise(nearest, weights, site, count)
      and after[site].stranded - before[site].stranded
        == swap_stranded(nearest, costs, site, count) - closing_stranded(nearest, site, count)
  }
}

// It's no more than the first `count` clients could add to it (see amounts.stet).
spec fn Loss.fits(self, problem: Problem, count: Int) -> Bool {
  0 <= count <= problem.weights.size
    and magnitude(@cost) <= 2 * amounts.client_shares(problem, count)
    and magnitude(@stranded) <= count
}

spec fn losses_fit(problem: Problem, open_sites: [Size], losses: [Loss], count: Int) -> Bool {
  losses.size == problem.sites.size
    and every site in open_sites { site < losses.size and losses[site].fits(problem, count) }
}

spec fn changes_fit(problem: Problem, before: [Loss], after: [Loss], count: Int) -> Bool {
  0 <= count <= problem.weights.size and after.size == before.size and every site in 0..after.size {
    magnitude(after[site].cost - before[site].cost) <= 2 * amounts.client_shares(problem, count)
      and magnitude(after[site].stranded - before[site].stranded) <= count
  }
}

proof fn opening_effect(tracker: Tracker, site: Int) {
  require tracker.is_sound(), 0 <= site < tracker.is_open.size, not tracker.is_open[site]

  spec problem = tracker.problem
  spec after = rules.opened(tracker.is_open, site)
  claim rules.is_permitted(problem, after) == (tracker.open_sites.size < problem.max_open)
  claim rules.total(problem, after)
    == rules.total(problem, tracker.is_open)
      + problem.sites[site].opening_cost
      + total_saving(tracker.nearest, problem.weights, problem.costs[site], tracker.nearest.size)

  prove every client, near in tracker.nearest {
    rules.least_cost(problem, tracker.is_open, client) == near.cost
      and rules.least_cost(problem, after, client) == min(near.cost, problem.costs[site][client])
  } by {
    least_cost_after_opening(problem, tracker.is_open, site, client)
  }

  flip_effect(problem, tracker.is_open, site, true)
}

proof fn closing_effect(tracker: Tracker, site: Int) {
  require tracker.is_sound(), 0 <= site < tracker.is_open.size, tracker.is_open[site]

  spec problem = tracker.problem
  spec after = rules.closed(tracker.is_open, site)
  spec strands_nobody = closing_stranded(tracker.nearest, site, tracker.nearest.size) == 0
  claim rules.is_permitted(problem, after)
    == (tracker.open_sites.size > problem.min_open
      and not problem.sites[site].is_fixed
      and strands_nobody)
  claim if strands_nobody {
    rules.total(problem, after)
      == rules.total(problem, tracker.is_open)
        - problem.sites[site].opening_cost
        + closing_rise(tracker.nearest, problem.weights, site, tracker.nearest.size)
  }

  prove every client, near in tracker.nearest {
    rules.least_cost(problem, tracker.is_open, client) == near.cost
      and rules.least_cost(problem, after, client)
        == if near.site == site { near.backup_cost } else { near.cost }
  } by {
    matches_rules(near, problem, tracker.open_sites, tracker.is_open, client)
  }

  prove strands_nobody == every client in 0..tracker.nearest.size {
    not is_stranded(tracker.nearest[client], barred, site)
  }

  flip_effect(problem, tracker.is_open, site, false)
  if strands_nobody {
    prove every client in 0..problem.weights.size {
      rise(tracker.nearest[client], problem.weights[client], barred, site)
        == problem.weights[client] * rules.least_cost(problem, after, client)
          - problem.weights[client] * rules.least_cost(problem, tracker.is_open, client)
    }
  }
}

proof fn swap_effect(tracker: Tracker, site: Int, lost: Int) {
  require tracker.is_sound(), 0 <= site < tracker.is_open.size, not tracker.is_open[site]
  require 0 <= lost < tracker.is_open.size, tracker.is_open[lost]

  spec problem = tracker.problem
  spec costs = problem.costs[site]
  spec after = rules.opened(rules.closed(tracker.is_open, lost), site)
  spec strands_nobody = swap_stranded(tracker.nearest, costs, lost, tracker.nearest.size) == 0
  claim rules.is_permitted(problem, after) == (not problem.sites[lost].is_fixed and strands_nobody)
  claim if strands_nobody {
    rules.total(problem, after)
      == rules.total(problem, tracker.is_open)
        + problem.sites[site].opening_cost
        - problem.sites[lost].opening_cost
        + total_saving(tracker.nearest, problem.weights, costs, tracker.nearest.size)
        + swap_rise(tracker.nearest, problem.weights, costs, lost, tracker.nearest.size)
  }

  spec between = rules.closed(tracker.is_open, lost)
  prove every client, near in tracker.nearest {
    rules.least_cost(problem, tracker.is_open, client) == near.cost
      and rules.least_cost(problem, after, client)
        == min(costs[client], if near.site == lost { near.backup_cost } else { near.cost })
  }

  prove strands_nobody == every client in 0..tracker.nearest.size {
    not is_stranded(tracker.nearest[client], costs[client], lost)
  }

  flip_effect(problem, tracker.is_open, lost, false)
  flip_effect(problem, between, site, true)
  if strands_nobody {
    prove every client in 0..problem.weights.size {
      saving(tracker.nearest[client], problem.weights[client], costs[client])
          + rise(tracker.nearest[client], problem.weights[client], costs[client], lost)
        == problem.weights[client] * rules.least_cost(problem, after, client)
          - problem.weights[client] * rules.least_cost(problem, tracker.is_open, client)
    }

    prove rules.service_cost(problem, after) - rules.service_cost(problem, tracker.is_open)
      == range_list(0, tracker.nearest.size).sum(
        client => saving(tracker.nearest[client], problem.weights[client], costs[client])
          + rise(tracker.nearest[client], problem.weights[client], costs[client], lost)
      )
  }
}

proof fn least_cost_after_opening(problem: Problem, is_open: [Bool], site: Int, client: Int) {
  require is_open.size == problem.sites.size,
    0 <= site < is_open.size,
    0 <= client < problem.weights.size
  claim rules.least_cost(problem, rules.opened(is_open, site), client)
    == min(rules.least_cost(problem, is_open, client), problem.costs[site][client])
}

proof fn flip_effect(problem: Problem, is_open: [Bool], site: Int, flag: Bool) {
  require is_open.size == problem.sites.size, 0 <= site < is_open.size, is_open[site] != flag

  spec after = is_open.with_item_at(site, flag)
  spec cost = problem.sites[site].opening_cost
  claim rules.open_count(after) == rules.open_count(is_open) + if flag { 1 } else { -1 }
  claim rules.opening_cost(problem, after)
    == rules.opening_cost(problem, is_open) + if flag { cost } else { -cost }
}
