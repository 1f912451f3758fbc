// A client's nearest and second-nearest open sites, where nearest means cheapest.

import ./problems { Problem, barred }

// Where there's no such site, its cost is `barred` and its number means nothing.
internal data Nearest {
  site: Size = 0,
  cost: Int = barred,
  backup: Size = 0,
  backup_cost: Int = barred,
}

// Of sites that cost the same, the one that's listed first wins.
internal fn Nearest.among(problem: Problem, open_sites: [Size], client: Size) -> Nearest {
  var nearest = Nearest {}
  for site in open_sites { nearest.consider(site, problem.costs[site][client]) }
  nearest
}

// Takes account of one more open site.
internal fn Nearest.consider(edit self, site: Size, cost: Int) {
  if cost < @cost {
    self = Nearest { site, cost, backup: @site, backup_cost: @cost }
  } else if cost < @backup_cost {
    @backup = site
    @backup_cost = cost
  }
}

internal fn Nearest.has_backup(self) -> Bool { @backup_cost != barred }
