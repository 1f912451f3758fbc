// The answer that a user gets: what a choice of sites costs, and what it depends on.

import ./amounts
import ./choices
import ./nearest { Nearest, all_fit, all_fit_if_permitted, matches_rules }
import ./problems { Problem, barred }
import ./rules
import ./sums
import ./validity { magnitude }

// The backup is where the client would go if its site were lost.
pub data Assignment { site: Size, backup: Size? }

// What would happen if an open site were lost, and no other opened. Its opening cost isn't
// refunded.
pub data Damage {
  site: Size,
  extra_cost: Int = 0,        // The rise in service cost, for the clients that have a backup.
  stranded: List<Size> = [],  // The clients that no other open site may serve, in rising order.
}

pub data Plan {
  sites: List<Size>,              // The open sites, in rising order.
  is_open: List<Bool>,            // One for each candidate site.
  assignments: List<Assignment>,  // One for each client.
  damages: List<Damage>,          // One for each open site, in the order of `sites`.
  opening_cost: Int,
  service_cost: Int,
  total: Int,
  lower_bound: Int,  // No permitted choice has a lower total than this.
  // No single permitted opening, closing or swap lowers the total.
  is_settled: Bool,
}

pub fn describe(problem: Problem, is_open: [Bool], is_settled: Bool, lower_bound: Int) -> Plan {
  proved require rules.is_permitted(problem, is_open)
  claim never panics
  claim result.is_open == is_open
    and result.is_settled == is_settled
    and result.lower_bound == lower_bound
  claim choices.lists_open_sites(result.sites, is_open) and choices.is_rising(result.sites)
  claim result.assigns_cheapest(problem)
  claim result.has_true_backups(problem)
  claim result.breaks_ties_by_number(problem)
  claim result.has_true_costs(problem)
  claim result.has_true_damages(problem)

  sites = choices.sites_of(is_open)
  nearest = List.filled_by(problem.weights.size, client => Nearest.among(problem, sites, client))
  prove every client, near in nearest {
    near.cost != barred
      and rules.least_cost(problem, is_open, client) == near.cost
      and every lost in 0..is_open.size {
        rules.least_cost(problem, is_open.with_item_at(lost, false), client)
          == if lost == near.site { near.backup_cost } else { near.cost }
      }
  } by {
    // The nearest and the backup are the cheapest sites by the spec's own definition.
    matches_rules(near, problem, sites, is_open, client)
  }

  proof all_fit_if_permitted(nearest, problem, sites, is_open)
  damages = damage_by_site(problem, nearest)

  prove every site, damage in damages { damage.is_true(problem, is_open) } by {
    spec without = is_open.with_item_at(site, false)
    sum_same(
      range_list(0, nearest.size),
      client => extra_cost(nearest[client], problem.weights[client], site),
      client => rules.rise_in_cost(problem, is_open, without, client),
    )
  }

  opening_cost = sums.opening_cost(problem, is_open)
  service_cost = sums.service_cost(problem, nearest)
  Plan {
    sites,
    is_open,
    assignments: nearest.map(assignment),
    damages: sites.map(site => damages[site]),
    opening_cost,
    service_cost,
    total: opening_cost + service_cost,
    lower_bound,
    is_settled,
  }
}

fn assignment(near: Nearest) -> Assignment {
  Assignment { site: near.site, backup: if near.has_backup() { near.backup } else { none } }
}

fn damage_by_site(problem: Problem, nearest: [Nearest]) -> List<Damage> {
  require nearest.size == problem.weights.size
  proved require all_fit(nearest, problem)
  claim never panics
  claim result.size == problem.sites.size
  claim every site, damage in result {
    damage.site == site
      and damage.extra_cost == range_list(0, nearest.size)
        .sum(client => extra_cost(nearest[client], problem.weights[client], site))
      and every client in 0..nearest.size {
        damage.stranded.has(client)
          == (nearest[client].site == site and not nearest[client].has_backup())
      }
      and every client in damage.stranded { client < nearest.size }
  }

  claim every damage in result { choices.is_rising(damage.stranded) }

  var damages = List.filled_by(problem.sites.size, site => Damage { site })
  for client, near in nearest {
    invariant every damage in damages {
      choices.is_rising(damage.stranded) and every earlier in damage.stranded { earlier < client }
    }

    invariant every damage in damages {
      magnitude(damage.extra_cost) <= 2 * amounts.client_shares(problem, client)
        and damage.stranded.size <= client
    }

    if near.has_backup() {
      damages[near.site].extra_cost += problem.weights[client] * (near.backup_cost - near.cost)
    } else {
      damages[near.site].stranded.push(client)
    }
  }

  damages
}

spec fn extra_cost(near: Nearest, weight: Int, lost: Int) -> Int {
  if near.site == lost and near.has_backup() { weight * (near.backup_cost - near.cost) } else { 0 }
}

// Every client goes to an open site that is allowed to serve it, and no such site is cheaper.
pub spec fn Plan.assigns_cheapest(self, problem: Problem) -> Bool {
  @is_open.size == problem.sites.size
    and @assignments.size == problem.weights.size
    and every client, assignment in @assignments {
      assignment.site < @is_open.size
        and @is_open[assignment.site]
        and problem.cost(assignment.site, client) is some(cost)
        and every site in 0..@is_open.size {
          if @is_open[site] and problem.cost(site, client) is some(other) { cost <= other }
        }
    }
}

// A backup is the cheapest of the other open sites, and is none only if none of them is allowed.
pub spec fn Plan.has_true_backups(self, problem: Problem) -> Bool {
  @assigns_cheapest(problem) and every client, assignment in @assignments {
    others = rules.closed(@is_open, assignment.site)
    least = rules.least_cost(problem, others, client)
    match assignment.backup {
      some(backup) => backup < others.size
        and others[backup]
        and problem.cost(backup, client) is some(cost)
        and cost == least
      none => least == barred
    }
  }
}

// Of open sites that cost a client the same, the lowest-numbered is its site. Its backup is chosen
// from the others in the same way.
pub spec fn Plan.breaks_ties_by_number(self, problem: Problem) -> Bool {
  @is_open.size == problem.sites.size
    and @assignments.size == problem.weights.size
    and every client, assignment in @assignments {
      every site in 0..@is_open.size {
        if @is_open[site] and site != assignment.site {
          not is_passed_over(problem, client, site, assignment.site)
            and (if assignment.backup is some(backup) {
              not is_passed_over(problem, client, site, backup)
            })
        }
      }
    }
}

spec fn is_passed_over(problem: Problem, client: Int, site: Int, picked: Int) -> Bool {
  0 <= client < problem.weights.size
    and 0 <= site < picked < problem.sites.size
    and problem.cost(site, client) == problem.cost(picked, client)
}

pub spec fn Plan.has_true_costs(self, problem: Problem) -> Bool {
  @is_open.size == problem.sites.size
    and @opening_cost == rules.opening_cost(problem, @is_open)
    and @service_cost == rules.service_cost(problem, @is_open)
    and @total == rules.total(problem, @is_open)
}

pub spec fn Plan.has_true_damages(self, problem: Problem) -> Bool {
  @is_open.size == problem.sites.size
    and @damages.size == @sites.size
    and every i, damage in @damages {
      damage.site == @sites[i]
        and damage.is_true(problem, @is_open)
        and choices.is_rising(damage.stranded)
    }
}

// This compares each client's least cost with the site and without it.
pub spec fn Damage.is_true(self, problem: Problem, is_open: [Bool]) -> Bool {
  require is_open.size == problem.sites.size

  if @site >= is_open.size { return false }
  without = is_open.with_item_at(@site, false)
  @extra_cost == range_list(0, problem.weights.size)
      .sum(client => rules.rise_in_cost(problem, is_open, without, client))
    and (every client in @stranded { client < problem.weights.size })
    and every client in 0..problem.weights.size {
      @stranded.has(client) == (rules.least_cost(problem, without, client) == barred)
    }
}
