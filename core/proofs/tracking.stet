// Why the tracker's running figures give the true effect of each move.

part of tracking

// What one client's bill changes by, when a site that would charge it `cost` opens.
spec fn saving(problem: Problem, near: Nearest, client: Int, cost: Int) -> Int {
  require 0 <= client < problem.weights.size

  now = min(near.cost, problem.outside_prices[client] else barred)
  if cost < now { problem.weights[client] * (cost - now) } else { 0 }
}

// What its bill then rises by when `lost` closes, or 0 if that strands it. With a cost of `barred`,
// this and `forfeit` describe a closing alone.
spec fn rise(problem: Problem, near: Nearest, client: Int, cost: Int, lost: Int) -> Int {
  require 0 <= client < problem.weights.size

  after = min(cost, min(near.backup_cost, problem.outside_prices[client] else barred))
  if near.cost == barred or near.site != lost or after == barred { return 0 }
  problem.weights[client] * (after - min(cost, near.cost))
}

spec fn forfeit(problem: Problem, near: Nearest, client: Int, cost: Int, lost: Int) -> Int {
  require 0 <= client < problem.weights.size

  if near.depends_on(lost) and cost == barred { problem.allowance.forfeits[client] } else { 0 }
}

// The next seven add those up over the first `count` clients.

spec fn total_unserved(problem: Problem, nearest: [Nearest], count: Int) -> Int {
  require count <= nearest.size, count <= problem.weights.size

  range_list(0, count).sum(client => if nearest[client].cost == barred {
    problem.allowance.forfeits[client]
  } else {
    0
  })
}

spec fn total_saving(problem: Problem, nearest: [Nearest], site: Int, count: Int) -> Int {
  require count <= nearest.size, count <= problem.weights.size, 0 <= site < problem.sites.size

  range_list(0, count).sum(
    client => saving(problem, nearest[client], client, rules.allowed_cost(problem, site, client))
  )
}

spec fn total_regained(problem: Problem, nearest: [Nearest], site: Int, count: Int) -> Int {
  require count <= nearest.size, count <= problem.weights.size, 0 <= site < problem.sites.size

  range_list(0, count)
    .sum(
      client => if nearest[client].cost == barred
          and rules.allowed_cost(problem, site, client) != barred {
        problem.allowance.forfeits[client]
      } else {
        0
      }
    )
}

spec fn closing_rise(problem: Problem, nearest: [Nearest], lost: Int, count: Int) -> Int {
  require count <= nearest.size, count <= problem.weights.size

  range_list(0, count).sum(client => rise(problem, nearest[client], client, barred, lost))
}

spec fn closing_forfeit(problem: Problem, nearest: [Nearest], lost: Int, count: Int) -> Int {
  require count <= nearest.size, count <= problem.weights.size

  range_list(0, count).sum(client => forfeit(problem, nearest[client], client, barred, lost))
}

spec fn swap_rise(problem: Problem, nearest: [Nearest], site: Int, lost: Int, count: Int) -> Int {
  require count <= nearest.size, count <= problem.weights.size, 0 <= site < problem.sites.size

  range_list(0, count).sum(
    client => rise(
      problem,
      nearest[client],
      client,
      rules.allowed_cost(problem, site, client),
      lost,
    )
  )
}

spec fn swap_forfeit(
  problem: Problem,
  nearest: [Nearest],
  site: Int,
  lost: Int,
  count: Int,
) -> Int {
  require count <= nearest.size, count <= problem.weights.size, 0 <= site < problem.sites.size

  range_list(0, count).sum(
    client => forfeit(
      problem,
      nearest[client],
      client,
      rules.allowed_cost(problem, site, client),
      lost,
    )
  )
}

spec fn Loss.is_opening(self, problem: Problem, nearest: [Nearest], site: Int, count: Int) -> Bool {
  require count <= nearest.size, count <= problem.weights.size, 0 <= site < problem.sites.size

  @cost == total_saving(problem, nearest, site, count)
    and @forfeit == -total_regained(problem, nearest, site, count)
}

spec fn losses_are_right(
  problem: Problem,
  open_sites: [Size],
  nearest: [Nearest],
  losses: [Loss],
  count: Int,
) -> Bool {
  require count <= nearest.size, count <= problem.weights.size

  every site in open_sites {
    site < losses.size
      and losses[site].cost == closing_rise(problem, nearest, site, count)
      and losses[site].forfeit == closing_forfeit(problem, nearest, site, count)
  }
}

// Each loss has changed from that of a closing to that of a swap, for the first `count` clients.
spec fn are_updated(
  before: [Loss],
  after: [Loss],
  problem: Problem,
  nearest: [Nearest],
  site: Int,
  count: Int,
) -> Bool {
  require count <= nearest.size, count <= problem.weights.size, 0 <= site < problem.sites.size

  after.size == before.size and every lost in 0..after.size {
    after[lost].cost - before[lost].cost
        == swap_rise(problem, nearest, site, lost, count)
          - closing_rise(problem, nearest, lost, count)
      and after[lost].forfeit - before[lost].forfeit
        == swap_forfeit(problem, nearest, site, lost, count)
          - closing_forfeit(problem, nearest, lost, count)
  }
}

// It's no more than the first `count` clients could add to it (see amounts.stet).
spec fn Loss.fits(self, problem: Problem, count: Int) -> Bool {
  0 <= count <= problem.weights.size
    and magnitude(@cost) <= 2 * amounts.client_shares(problem, count)
    and magnitude(@forfeit) <= max_amount * count
}

spec fn losses_fit(problem: Problem, open_sites: [Size], losses: [Loss], count: Int) -> Bool {
  losses.size == problem.sites.size
    and every site in open_sites { site < losses.size and losses[site].fits(problem, count) }
}

spec fn changes_fit(problem: Problem, before: [Loss], after: [Loss], count: Int) -> Bool {
  0 <= count <= problem.weights.size and after.size == before.size and every site in 0..after.size {
    magnitude(after[site].cost - before[site].cost) <= 2 * amounts.client_shares(problem, count)
      and magnitude(after[site].forfeit - before[site].forfeit) <= max_amount * count
  }
}

proof fn opening_effect(tracker: Tracker, site: Int) {
  require tracker.is_sound(), 0 <= site < tracker.is_open.size, not tracker.is_open[site]
  require not tracker.problem.is_ruled_out[site]

  spec problem = tracker.problem
  spec after = rules.opened(tracker.is_open, site)
  claim rules.is_permitted(problem, after) == (tracker.open_sites.size < problem.max_open)
  claim rules.total(problem, after)
    == rules.total(problem, tracker.is_open)
      + problem.sites[site].opening_cost
      + total_saving(problem, tracker.nearest, site, tracker.nearest.size)

  sound_facts(tracker)

  opening_adds_up(problem, tracker.nearest, tracker.is_open, after, site, tracker.nearest.size)
  is_one_rule(problem, after)
  flip_effect(problem, tracker.is_open, site, true)
}

proof fn closing_effect(tracker: Tracker, site: Int) {
  require tracker.is_sound(), 0 <= site < tracker.is_open.size, tracker.is_open[site]

  spec problem = tracker.problem
  spec after = rules.closed(tracker.is_open, site)
  spec serves_enough =
    closing_forfeit(problem, tracker.nearest, site, tracker.nearest.size) <= tracker.spare
  claim rules.is_permitted(problem, after)
    == (tracker.open_sites.size > problem.min_open
      and not problem.sites[site].is_fixed
      and serves_enough)
  claim if serves_enough {
    rules.total(problem, after)
      == rules.total(problem, tracker.is_open)
        - problem.sites[site].opening_cost
        + closing_rise(problem, tracker.nearest, site, tracker.nearest.size)
  }

  sound_facts(tracker)
  prove every client, near in tracker.nearest {
    rules.least_cost(problem, after, client) == cost_without(near, site)
  } by {
    matches_rules(near, problem, tracker.open_sites, tracker.is_open, client)
  }

  closing_adds_up(problem, tracker.nearest, tracker.is_open, after, site, tracker.nearest.size)
  is_one_rule(problem, after)
  flip_effect(problem, tracker.is_open, site, false)
}

proof fn swap_effect(tracker: Tracker, site: Int, lost: Int) {
  require tracker.is_sound(), 0 <= site < tracker.is_open.size, not tracker.is_open[site]
  require not tracker.problem.is_ruled_out[site]
  require 0 <= lost < tracker.is_open.size, tracker.is_open[lost]

  spec problem = tracker.problem
  spec nearest = tracker.nearest
  spec after = rules.opened(rules.closed(tracker.is_open, lost), site)
  spec serves_enough = swap_forfeit(problem, nearest, site, lost, nearest.size)
    <= tracker.spare + total_regained(problem, nearest, site, nearest.size)
  claim rules.is_permitted(problem, after) == (not problem.sites[lost].is_fixed and serves_enough)
  claim if serves_enough {
    rules.total(problem, after)
      == rules.total(problem, tracker.is_open)
        + problem.sites[site].opening_cost
        - problem.sites[lost].opening_cost
        + total_saving(problem, nearest, site, nearest.size)
        + swap_rise(problem, nearest, site, lost, nearest.size)
  }

  sound_facts(tracker)
  prove every client, near in nearest {
    rules.least_cost(problem, after, client)
      == min(cost_without(near, lost), rules.allowed_cost(problem, site, client))
  }

  swap_adds_up(problem, nearest, tracker.is_open, after, site, lost, nearest.size)
  is_one_rule(problem, after)
  flip_effect(problem, tracker.is_open, lost, false)
  flip_effect(problem, rules.closed(tracker.is_open, lost), site, true)
}

// If no swap for a rival beats the amount, nor does a swap for any other open site.
proof fn rivals_stand_for_all(
  tracker: Tracker,
  rivals: [Size],
  site: Int,
  lost: Size,
  amount: Int,
) {
  spec problem = tracker.problem
  spec is_open = tracker.is_open

  require tracker.is_sound(), tracker.are_enough(rivals), tracker.open_sites.has(lost)
  require 0 <= site < is_open.size, not is_open[site], not problem.is_ruled_out[site]
  require every rival in rivals {
    not rules.beats(problem, rules.opened(rules.closed(is_open, rival), site), amount)
  }

  claim not rules.beats(problem, rules.opened(rules.closed(is_open, lost), site), amount)

  if not rivals.has(lost) {
    idle_swap(tracker, site, lost)
    prove every rival in rivals {
      if tracker.is_idle(rival) { is_idle_swap(tracker, site, rival) }
    }
  }
}

// Swapping the site for this one is just opening it, less the other's opening cost.
spec fn is_idle_swap(tracker: Tracker, site: Int, lost: Int) -> Bool {
  require tracker.is_sound(), 0 <= site < tracker.is_open.size, 0 <= lost < tracker.is_open.size

  problem = tracker.problem
  after = rules.opened(rules.closed(tracker.is_open, lost), site)
  rules.is_permitted(problem, after) == (not problem.sites[lost].is_fixed)
    and rules.total(problem, after)
      == rules.total(problem, rules.opened(tracker.is_open, site))
        - problem.sites[lost].opening_cost
}

proof fn idle_swap(tracker: Tracker, site: Int, lost: Int) {
  require tracker.is_sound(), 0 <= site < tracker.is_open.size, not tracker.is_open[site]
  require not tracker.problem.is_ruled_out[site]
  require 0 <= lost < tracker.is_open.size, tracker.is_open[lost], tracker.is_idle(lost)
  claim is_idle_swap(tracker, site, lost)

  spec nearest = tracker.nearest
  prove swap_rise(tracker.problem, nearest, site, lost, nearest.size) == 0
  prove swap_forfeit(tracker.problem, nearest, site, lost, nearest.size) == 0
  prove total_regained(tracker.problem, nearest, site, nearest.size) >= 0
  sound_facts(tracker)
  swap_effect(tracker, site, lost)
  opening_effect(tracker, site)
}

proof fn sound_facts(tracker: Tracker) {
  require tracker.is_sound()

  spec problem = tracker.problem
  claim describes(tracker.nearest, problem, tracker.is_open)
  claim 0
    <= tracker.spare
    == problem.allowance.amount - forfeited(problem, tracker.is_open, problem.weights.size)

  prove every client, near in tracker.nearest {
    rules.least_cost(problem, tracker.is_open, client) == near.cost
  }

  prove total_unserved(problem, tracker.nearest, tracker.nearest.size)
    == forfeited(problem, tracker.is_open, problem.weights.size)
  is_one_rule(problem, tracker.is_open)
}

// Each client's costs are those of this choice, and are within its price.
spec fn describes(nearest: [Nearest], problem: Problem, is_open: [Bool]) -> Bool {
  is_open.size == problem.sites.size
    and nearest.size == problem.weights.size
    and every client, near in nearest {
      price = problem.outside_prices[client] else barred
      rules.least_cost(problem, is_open, client) == near.cost
        and near.cost <= near.backup_cost
        and (near.cost == barred or near.cost <= price)
        and (near.backup_cost == barred or near.backup_cost <= price)
        and min(near.cost, price) != barred
    }
}

spec fn cost_without(near: Nearest, lost: Int) -> Int {
  if near.site == lost { near.backup_cost } else { near.cost }
}

spec fn bills(problem: Problem, is_open: [Bool], count: Int) -> Int {
  require is_open.size == problem.sites.size, count <= problem.weights.size

  range_list(0, count).sum(client => rules.bill(problem, is_open, client))
}

proof fn opening_adds_up(
  problem: Problem,
  nearest: [Nearest],
  before: [Bool],
  after: [Bool],
  site: Int,
  count: Int,
) {
  require describes(nearest, problem, before), after.size == before.size
  require 0 <= site < before.size, 0 <= count <= nearest.size
  require every client, near in nearest {
    rules.least_cost(problem, after, client)
      == min(near.cost, rules.allowed_cost(problem, site, client))
  }

  decreases count
  claim forfeited(problem, after, count) <= forfeited(problem, before, count)
  claim bills(problem, after, count)
    == bills(problem, before, count) + total_saving(problem, nearest, site, count)

  if count > 0 {
    client = count - 1
    opening_adds_up(problem, nearest, before, after, site, client)
    prove rules.bill(problem, after, client)
      == rules.bill(problem, before, client)
        + saving(problem, nearest[client], client, rules.allowed_cost(problem, site, client))
  }
}

proof fn closing_adds_up(
  problem: Problem,
  nearest: [Nearest],
  before: [Bool],
  after: [Bool],
  lost: Int,
  count: Int,
) {
  require describes(nearest, problem, before), after.size == before.size, 0 <= count <= nearest.size
  require every client, near in nearest {
    rules.least_cost(problem, after, client) == cost_without(near, lost)
  }

  decreases count
  claim forfeited(problem, after, count)
    == forfeited(problem, before, count) + closing_forfeit(problem, nearest, lost, count)
  claim if rules.serves_enough(problem, after) {
    bills(problem, after, count)
      == bills(problem, before, count) + closing_rise(problem, nearest, lost, count)
  }

  if count > 0 {
    client = count - 1
    closing_adds_up(problem, nearest, before, after, lost, client)
    prove if rules.serves_enough(problem, after) {
      rules.bill(problem, after, client)
        == rules.bill(problem, before, client)
          + rise(problem, nearest[client], client, barred, lost)
    } by {
      amounts.price_fits(problem, client)
    }
  }
}

proof fn swap_adds_up(
  problem: Problem,
  nearest: [Nearest],
  before: [Bool],
  after: [Bool],
  site: Int,
  lost: Int,
  count: Int,
) {
  require describes(nearest, problem, before), after.size == before.size
  require 0 <= site < before.size, 0 <= count <= nearest.size
  require every client, near in nearest {
    rules.least_cost(problem, after, client)
      == min(cost_without(near, lost), rules.allowed_cost(problem, site, client))
  }

  decreases count
  claim forfeited(problem, after, count)
    == forfeited(problem, before, count)
      - total_regained(problem, nearest, site, count)
      + swap_forfeit(problem, nearest, site, lost, count)
  claim if rules.serves_enough(problem, after) {
    bills(problem, after, count)
      == bills(problem, before, count)
        + total_saving(problem, nearest, site, count)
        + swap_rise(problem, nearest, site, lost, count)
  }

  if count > 0 {
    client = count - 1
    cost = rules.allowed_cost(problem, site, client)
    swap_adds_up(problem, nearest, before, after, site, lost, client)
    prove if rules.serves_enough(problem, after) {
      rules.bill(problem, after, client)
        == rules.bill(problem, before, client)
          + saving(problem, nearest[client], client, cost)
          + rise(problem, nearest[client], client, cost, lost)
    }
  }
}

internal proof fn flip_effect(problem: Problem, is_open: [Bool], site: Int, flag: Bool) {
  require is_open.size == problem.sites.size, 0 <= site < is_open.size, is_open[site] != flag

  spec after = is_open.with_item_at(site, flag)
  spec cost = problem.sites[site].opening_cost
  claim rules.open_count(after) == rules.open_count(is_open) + if flag { 1 } else { -1 }
  claim rules.opening_cost(problem, after)
    == rules.opening_cost(problem, is_open) + if flag { cost } else { -cost }
}
