// The answer that a user gets: what a choice of sites costs, and what it depends on.

import ./choices
import ./nearest { Nearest }
import ./problems { Problem }

// The backup is where the client would go if its site were lost.
pub data Assignment { site: Size, backup: Size? }

// What would happen if an open site were lost, and no other opened. Its opening cost isn't
// refunded.
pub data Damage {
  site: Size,
  extra_cost: Int = 0,        // The rise in service cost, for the clients that have a backup.
  stranded: List<Size> = [],  // The clients that no other open site is allowed to serve.
}

pub data Plan {
  sites: List<Size>,              // The open sites, in rising order.
  is_open: List<Bool>,            // One for each candidate site.
  assignments: List<Assignment>,  // One for each client.
  damages: List<Damage>,          // One for each open site, in the order of `sites`.
  opening_cost: Int,
  service_cost: Int,
  total: Int,
  lower_bound: Int,  // No permitted choice has a lower total than this.
  // No single permitted opening, closing or swap lowers the total.
  is_settled: Bool,
}

// The choice has to be a permitted one.
pub fn describe(problem: Problem, is_open: [Bool], is_settled: Bool, lower_bound: Int) -> Plan {
  sites = choices.sites_of(is_open)
  nearest = List.filled_by(problem.weights.size, client => Nearest.among(problem, sites, client))
  damages = damage_by_site(problem, nearest)

  var opening_cost = 0, service_cost = 0
  for site, flag in is_open {
    if flag { opening_cost += problem.sites[site].opening_cost }
  }

  for client, near in nearest { service_cost += problem.weights[client] * near.cost }

  Plan {
    sites,
    is_open,
    assignments: nearest.map(assignment),
    damages: sites.map(site => damages[site]),
    opening_cost,
    service_cost,
    total: opening_cost + service_cost,
    lower_bound,
    is_settled,
  }
}

fn assignment(near: Nearest) -> Assignment {
  Assignment { site: near.site, backup: if near.has_backup() { near.backup } else { none } }
}

fn damage_by_site(problem: Problem, nearest: [Nearest]) -> List<Damage> {
  var damages = List.filled_by(problem.sites.size, site => Damage { site })
  for client, near in nearest {
    if near.has_backup() {
      damages[near.site].extra_cost += problem.weights[client] * (near.backup_cost - near.cost)
    } else {
      damages[near.site].stranded.push(client)
    }
  }

  damages
}
