// The answer that a user gets: what a choice of sites costs, and what it depends on.

import ./amounts
import ./choices { is_rising_below }
import ./nearest { Nearest, all_fit, all_fit_if_permitted, matches_rules }
import ./problems { Problem, barred }
import ./rules
import ./sums
import ./validity { magnitude }

// The backup is where the client would go if its site were lost. An unserved client has neither.
pub data Assignment { site: Size?, backup: Size? }

// What would happen if an open site were lost, and no other opened. Its opening cost isn't
// refunded.
pub data Damage {
  site: Size,
  extra_cost: Int = 0,  // The rise in cost, for the clients that have a backup or a price.
  // Its clients that no other open site may serve, in rising order. The stranded have no price.
  stranded: List<Size> = [],
  sent_outside: List<Size> = [],
  // Those clients and the ones that are unserved already weigh more than max_unserved_weight.
  exceeds_limit: Bool = false,
}

pub data Plan {
  sites: List<Size>,              // The open sites, in rising order.
  is_open: List<Bool>,            // One for each candidate site.
  assignments: List<Assignment>,  // One for each client.
  damages: List<Damage>,          // One for each open site, in the order of `sites`.
  unserved: List<Size>,           // The clients that no open site may serve, in rising order.
  unserved_weight: Int,
  opening_cost: Int,
  service_cost: Int,
  outside_cost: Int,  // What the unserved clients cost, at their outside prices.
  total: Int,
  lower_bound: Int,  // No permitted choice has a lower total than this.
  // No single permitted opening, closing or swap lowers the total.
  is_settled: Bool,
}

pub fn describe(problem: Problem, is_open: [Bool], is_settled: Bool, lower_bound: Int) -> Plan {
  proved require rules.is_permitted(problem, is_open)
  claim never panics
  claim result.is_open == is_open
    and result.is_settled == is_settled
    and result.lower_bound == lower_bound
  claim choices.lists_open_sites(result.sites, is_open) and choices.is_rising(result.sites)
  claim result.assigns_cheapest(problem)
  claim result.lists_unserved(problem)
  claim result.has_true_backups(problem)
  claim result.breaks_ties_by_number(problem)
  claim result.has_true_costs(problem)
  claim result.has_true_damages(problem)

  sites = choices.sites_of(is_open)
  nearest = List.filled_by(problem.weights.size, client => Nearest.among(problem, sites, client))
  prove every client, near in nearest {
    rules.least_cost(problem, is_open, client) == near.cost and every lost in 0..is_open.size {
      rules.least_cost(problem, is_open.with_item_at(lost, false), client)
        == if lost == near.site { near.backup_cost } else { near.cost }
    }
  } by {
    // The nearest and the backup are the cheapest sites by the spec's own definition.
    matches_rules(near, problem, sites, is_open, client)
  }

  proof all_fit_if_permitted(nearest, problem, sites, is_open)
  unserved_weight = sums.unserved_weight(problem, nearest)
  prove unserved_weight == rules.unserved_weight(problem, is_open)
  damages = damage_by_site(problem, nearest, unserved_weight)
  prove every damage in damages { damage.is_true(problem, is_open) } by {
    damage_matches_rules(damage, problem, is_open, nearest)
  }

  proof sums.bills_match_rules(problem, is_open, nearest)
  opening_cost = sums.opening_cost(problem, is_open)
  (service_cost, outside_cost) = sums.client_costs(problem, nearest)
  unserved = choices.sites_of(nearest.map(near => not near.has_site()))
  Plan {
    sites,
    is_open,
    assignments: nearest.map(assignment),
    damages: sites.map(site => damages[site]),
    unserved,
    unserved_weight,
    opening_cost,
    service_cost,
    outside_cost,
    total: opening_cost + service_cost + outside_cost,
    lower_bound,
    is_settled,
  }
}

fn assignment(near: Nearest) -> Assignment {
  Assignment {
    site: if near.has_site() { near.site } else { none },
    backup: if near.has_backup() { near.backup } else { none },
  }
}

fn damage_by_site(problem: Problem, nearest: [Nearest], unserved_weight: Int) -> List<Damage> {
  require nearest.size == problem.weights.size
  proved require all_fit(nearest, problem)
  claim never panics
  claim result.size == problem.sites.size
  claim every site, damage in result {
    damage.site == site
      and damage.counts(problem, nearest, nearest.size)
      and damage.exceeds_limit
        == (problem.max_unserved_weight is some(limit)
          and unserved_weight + dependent_weight(problem, nearest, site, nearest.size) > limit)
  }

  weights = dependent_weights(problem, nearest)
  var damages = List.filled_by(problem.sites.size, site => {
    Damage { site, exceeds_limit: problem.is_over_limit(weights[site] + unserved_weight) }
  })

  for client, near in nearest {
    invariant every site, damage in damages {
      damage.site == site and damage.counts(problem, nearest, client)
    }

    invariant every damage in damages {
      magnitude(damage.extra_cost) <= 2 * amounts.client_shares(problem, client)
        and damage.stranded.size <= client
        and damage.sent_outside.size <= client
    }

    if not near.has_site() { continue }
    edit damage = damages[near.site]
    if near.has_backup() {
      damage.extra_cost += problem.weights[client] * (near.backup_cost - near.cost)
    } else if problem.outside_prices[client] is some(price) {
      damage.extra_cost += problem.weights[client] * (price - near.cost)
      damage.sent_outside.push(client)
    } else {
      damage.stranded.push(client)
    }
  }

  damages
}

// For each site, the weight of its clients that have no backup. That of clients with no price has
// no limit, so it may not fit in an Int.
fn dependent_weights(problem: Problem, nearest: [Nearest]) -> List<i128> {
  proved require all_fit(nearest, problem)
  claim never panics
  claim result.size == problem.sites.size
  claim every site, weight in result {
    weight == dependent_weight(problem, nearest, site, nearest.size)
  }

  claim every weight in result { magnitude(weight) <= 1 << 120 }

  var weights = List.filled(problem.sites.size, i128(0))
  for client, near in nearest {
    invariant every weight in weights { magnitude(weight) <= client * (1 << 63) }

    if near.has_site() and not near.has_backup() { weights[near.site] += problem.weights[client] }
  }

  weights
}

spec fn dependent_weight(problem: Problem, nearest: [Nearest], site: Int, count: Int) -> Int {
  require count <= nearest.size, count <= problem.weights.size

  range_list(0, count)
    .sum(client => if nearest[client].depends_on(site) { problem.weights[client] } else { 0 })
}

// It takes account of just the first `count` clients.
spec fn Damage.counts(self, problem: Problem, nearest: [Nearest], count: Int) -> Bool {
  require count <= nearest.size, nearest.size == problem.weights.size

  @extra_cost
      == range_list(0, count).sum(client => extra_cost(problem, nearest[client], client, @site))
    and is_rising_below(@stranded, count)
    and is_rising_below(@sent_outside, count)
    and every client in 0..count {
      is_cut_off = nearest[client].depends_on(@site)
      @stranded.has(client) == (is_cut_off and problem.outside_prices[client] is none)
        and @sent_outside.has(client) == (is_cut_off and problem.outside_prices[client] is not none)
    }
}

spec fn extra_cost(problem: Problem, near: Nearest, client: Int, lost: Int) -> Int {
  require 0 <= client < problem.weights.size

  fallback = min(near.backup_cost, problem.outside_prices[client] else barred)
  if near.has_site() and near.site == lost and fallback != barred {
    problem.weights[client] * (fallback - near.cost)
  } else {
    0
  }
}

proof fn damage_matches_rules(
  damage: Damage,
  problem: Problem,
  is_open: [Bool],
  nearest: [Nearest],
) {
  require is_open.size == problem.sites.size, damage.site < is_open.size, all_fit(nearest, problem)

  spec without = is_open.with_item_at(damage.site, false)

  require every client, near in nearest {
    rules.least_cost(problem, is_open, client) == near.cost
      and rules.least_cost(problem, without, client)
        == if damage.site == near.site { near.backup_cost } else { near.cost }
  }

  require damage.counts(problem, nearest, nearest.size)
  require damage.exceeds_limit
    == (problem.max_unserved_weight is some(limit)
      and rules.unserved_weight(problem, is_open)
          + dependent_weight(problem, nearest, damage.site, nearest.size)
        > limit)

  claim damage.is_true(problem, is_open)

  sum_same(
    range_list(0, nearest.size),
    client => extra_cost(problem, nearest[client], client, damage.site),
    client => rules.rise_in_cost(problem, is_open, without, client),
  )

  prove rules.unserved_weight(problem, without)
    == rules.unserved_weight(problem, is_open)
      + dependent_weight(problem, nearest, damage.site, nearest.size)
}

// Every client goes to an open site that is allowed to serve it, and no such site is cheaper. It
// has no site only if there's no such site at all.
pub spec fn Plan.assigns_cheapest(self, problem: Problem) -> Bool {
  @is_open.size == problem.sites.size
    and @assignments.size == problem.weights.size
    and every client, assignment in @assignments {
      match assignment.site {
        some(picked) => picked < @is_open.size
          and @is_open[picked]
          and problem.cost(picked, client) is some(cost)
          and cost <= (problem.outside_prices[client] else cost)
          and every site in 0..@is_open.size {
            if @is_open[site] and problem.cost(site, client) is some(other) { cost <= other }
          }
        none => rules.is_unserved(problem, @is_open, client)
      }
    }
}

pub spec fn Plan.lists_unserved(self, problem: Problem) -> Bool {
  @is_open.size == problem.sites.size
    and is_rising_below(@unserved, problem.weights.size)
    and (every client in 0..problem.weights.size {
      @unserved.has(client) == rules.is_unserved(problem, @is_open, client)
    })
    and @unserved_weight == rules.unserved_weight(problem, @is_open)
}

// A backup is the cheapest of the other open sites, and is none only if none of them is allowed.
pub spec fn Plan.has_true_backups(self, problem: Problem) -> Bool {
  @assigns_cheapest(problem) and every client, assignment in @assignments {
    others = if assignment.site is some(site) { rules.closed(@is_open, site) } else { @is_open[..] }
    least = rules.least_cost(problem, others, client)
    match assignment.backup {
      some(backup) => backup < others.size
        and others[backup]
        and problem.cost(backup, client) is some(cost)
        and cost == least
      none => least == barred
    }
  }
}

// Of open sites that cost a client the same, the lowest-numbered is its site. Its backup is chosen
// from the others in the same way.
pub spec fn Plan.breaks_ties_by_number(self, problem: Problem) -> Bool {
  @is_open.size == problem.sites.size
    and @assignments.size == problem.weights.size
    and every client, assignment in @assignments {
      every site in 0..@is_open.size {
        if @is_open[site] and assignment.site is some(picked) and site != picked {
          not is_passed_over(problem, client, site, picked)
            and (if assignment.backup is some(backup) {
              not is_passed_over(problem, client, site, backup)
            })
        }
      }
    }
}

spec fn is_passed_over(problem: Problem, client: Int, site: Int, picked: Int) -> Bool {
  0 <= client < problem.weights.size
    and 0 <= site < picked < problem.sites.size
    and problem.cost(site, client) == problem.cost(picked, client)
}

pub spec fn Plan.has_true_costs(self, problem: Problem) -> Bool {
  @is_open.size == problem.sites.size
    and @opening_cost == rules.opening_cost(problem, @is_open)
    and @service_cost == rules.service_cost(problem, @is_open)
    and @outside_cost == rules.outside_cost(problem, @is_open)
    and @total == rules.total(problem, @is_open)
    and @total == @opening_cost + @service_cost + @outside_cost
}

pub spec fn Plan.has_true_damages(self, problem: Problem) -> Bool {
  @is_open.size == problem.sites.size
    and @damages.size == @sites.size
    and every i, damage in @damages {
      damage.site == @sites[i]
        and damage.is_true(problem, @is_open)
        and choices.is_rising(damage.stranded)
        and choices.is_rising(damage.sent_outside)
    }
}

// This compares each client's cost with the site and without it.
pub spec fn Damage.is_true(self, problem: Problem, is_open: [Bool]) -> Bool {
  require is_open.size == problem.sites.size

  if @site >= is_open.size { return false }
  without = is_open.with_item_at(@site, false)
  @extra_cost == range_list(0, problem.weights.size)
      .sum(client => rules.rise_in_cost(problem, is_open, without, client))
    and @exceeds_limit == rules.exceeds_limit(problem, without)
    and (every client in @stranded { client < problem.weights.size })
    and (every client in @sent_outside { client < problem.weights.size })
    and every client in 0..problem.weights.size {
      is_cut_off = rules.is_unserved(problem, without, client)
        and not rules.is_unserved(problem, is_open, client)
      @stranded.has(client) == (is_cut_off and problem.outside_prices[client] is none)
        and @sent_outside.has(client) == (is_cut_off and problem.outside_prices[client] is not none)
    }
}
