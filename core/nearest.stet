// A client's nearest and second-nearest open sites, where nearest means cheapest.

import ./problems { Problem, barred }
import ./amounts
import ./choices
import ./rules

// Where there's no such site, its cost is `barred` and its number means nothing.
internal data Nearest {
  site: Size = 0,
  cost: Int = barred,
  backup: Size = 0,
  backup_cost: Int = barred,
}

// Of sites that cost the same, the one that's listed first wins.
internal fn Nearest.among(problem: Problem, open_sites: [Size], client: Size) -> Nearest {
  require client < problem.weights.size
  proved require choices.has_no_repeats(open_sites)
  proved require every site in open_sites { site < problem.sites.size }
  claim never panics
  claim terminates
  claim result.is_right(problem, open_sites, client)
  claim if choices.is_rising(open_sites) {
    result.breaks_ties_by_number(problem, open_sites, client)
  }

  var nearest = Nearest {}
  price = problem.outside_price(client)
  for site in open_sites {
    cost = problem.costs[site][client]
    if cost <= price { nearest.consider(site, cost) }
  }

  nearest
}

// Takes account of one more open site.
internal fn Nearest.consider(edit self, site: Size, cost: Int) {
  if cost < @cost {
    self = Nearest { site, cost, backup: @site, backup_cost: @cost }
  } else if cost < @backup_cost {
    @backup = site
    @backup_cost = cost
  }
}

internal fn Nearest.has_site(self) -> Bool { @cost != barred }
internal fn Nearest.has_backup(self) -> Bool { @backup_cost != barred }

// The client has this site, and no other.
internal spec fn Nearest.depends_on(self, site: Int) -> Bool {
  @has_site() and @site == site and not @has_backup()
}

// These are the client's cheapest and next cheapest among the sites in the list.
internal spec fn Nearest.is_right(self, problem: Problem, open_sites: [Size], client: Int) -> Bool {
  0 <= client < problem.weights.size
    and @cost <= @backup_cost
    and (every site in open_sites {
      site < problem.sites.size
        and rules.allowed_cost(problem, site, client)
          >= if site == @site { @cost } else { @backup_cost }
    })
    and (@cost == barred
      or (open_sites.has(@site) and rules.allowed_cost(problem, @site, client) == @cost))
    and (@backup_cost == barred
      or (open_sites.has(@backup)
        and @backup != @site
        and rules.allowed_cost(problem, @backup, client) == @backup_cost))
}

// Every client has a site or a price, and each bill that it could get is within its share.
internal spec fn all_fit(nearest: [Nearest], problem: Problem) -> Bool {
  nearest.size == problem.weights.size
    and every client, near in nearest { near.fits(problem, client) }
}

internal spec fn Nearest.fits(self, problem: Problem, client: Int) -> Bool {
  require 0 <= client < problem.weights.size

  price = problem.outside_prices[client] else barred
  @cost <= @backup_cost
    and min(@cost, price) != barred
    and (price == barred or amounts.fits(problem, client, price))
    and (@cost == barred
      or (@site < problem.sites.size and @cost <= price and amounts.fits(problem, client, @cost)))
    and (@backup_cost == barred
      or (@backup_cost <= price and amounts.fits(problem, client, @backup_cost)))
}

// No lower-numbered site in the list costs the same as the nearest, or as the backup.
internal spec fn Nearest.breaks_ties_by_number(
  self,
  problem: Problem,
  open_sites: [Size],
  client: Int,
) -> Bool {
  0 <= client < problem.weights.size and every site in open_sites {
    site < problem.sites.size
      and (if rules.allowed_cost(problem, site, client) != barred {
        (rules.allowed_cost(problem, site, client) != @cost or @site <= site)
          and (rules.allowed_cost(problem, site, client) != @backup_cost
            or site == @site
            or @backup <= site)
      })
  }
}

// The nearest site is the one that the spec asks for, and the backup is the one without it.
internal proof fn matches_rules(
  near: Nearest,
  problem: Problem,
  open_sites: [Size],
  is_open: [Bool],
  client: Int,
) {
  require is_open.size == problem.sites.size, choices.lists_open_sites(open_sites, is_open)
  require near.is_right(problem, open_sites, client)
  claim rules.least_cost(problem, is_open, client) == near.cost
  claim every lost in 0..is_open.size {
    rules.least_cost(problem, is_open.with_item_at(lost, false), client)
      == if lost == near.site { near.backup_cost } else { near.cost }
  }
}

internal proof fn all_fit_if_permitted(
  nearest: [Nearest],
  problem: Problem,
  open_sites: [Size],
  is_open: [Bool],
) {
  require rules.is_permitted(problem, is_open), choices.lists_open_sites(open_sites, is_open)
  require nearest.size == problem.weights.size,
    every client, near in nearest { near.is_right(problem, open_sites, client) }
  claim all_fit(nearest, problem)
  claim every near in nearest { near.cost == barred or open_sites.has(near.site) }

  prove every client, near in nearest { near.fits(problem, client) } by {
    matches_rules(near, problem, open_sites, is_open, client)
    if near.cost != barred { amounts.cost_fits(problem, near.site, client) }
    if near.backup_cost != barred { amounts.cost_fits(problem, near.backup, client) }
  }
}
