// Keeps every client's nearest and second-nearest open site up to date as sites open and close.
// With those, one pass over the clients prices a site's opening and all of its swaps.

import ./choices
import ./nearest { Nearest }
import ./problems { Problem }

internal type Move = open(Size) | close(Size) | swap(Size, Size)  // A swap opens, and then closes.

// What closing a site would add to the service cost, and how many clients it would strand.
data Loss { cost: Int = 0, stranded: Int = 0 }

internal type Tracker {
  problem: read Problem,
  internal readonly is_open: List<Bool>,
  open_sites: List<Size>,
  nearest: List<Nearest>,  // One for each client.
  losses: List<Loss>,      // One for each site, but only those of open sites are kept up to date.
}

// Room to work in, so that trying a site allocates nothing.
internal type Scratch { losses: List<Loss> }

internal fn Scratch.new(problem: Problem) -> Scratch {
  Scratch { losses: List.filled(problem.sites.size, Loss {}) }
}

// The choice has to be a permitted one.
internal fn Tracker.new(problem: Problem, is_open: [Bool]) -> Tracker {
  open_sites = choices.sites_of(is_open)
  nearest =
    List.filled_by(problem.weights.size, client => Nearest.among(problem, open_sites, client))
  var losses = List.filled(is_open.size, Loss {})
  count_losses(problem, open_sites, nearest, edit losses)
  Tracker { problem, is_open, open_sites, nearest, losses }
}

internal fn Tracker.total(self) -> Int {
  var total = 0
  for site, flag in @is_open {
    if flag { total += @problem.sites[site].opening_cost }
  }

  for client, near in @nearest { total += @problem.weights[client] * near.cost }
  total
}

// Returns a permitted move that lowers the total by closing this site if it's open, or by opening
// it, alone or in a swap, if it's closed. Of several, it returns the best.
internal fn Tracker.improvement_at(self, site: Size, edit scratch: Scratch) -> Move? {
  if @is_open[site] {
    can_close = @open_sites.size > @problem.min_open
    change = try closing_change(@problem, site, @losses[site])
    return if can_close and change < 0 { :close(site) } else { none }
  }

  for other in @open_sites { scratch.losses[other] = @losses[other] }
  opening_change = @problem.sites[site].opening_cost
    + try_opening(@problem.costs[site], @problem.weights, @nearest, edit scratch.losses)

  var best: Move? = none, best_change = 0
  if @open_sites.size < @problem.max_open and opening_change < 0 {
    (best, best_change) = (:open(site), opening_change)
  }

  for other in @open_sites {
    change = opening_change + (closing_change(@problem, other, scratch.losses[other]) else continue)
    if change < best_change { (best, best_change) = (:swap(site, other), change) }
  }

  best
}

// The move has to be one that improvement_at returned.
internal fn Tracker.apply(edit self, move: Move) {
  match move {
    :open(site) => @open(site)
    :close(site) => @close(site)
    :swap(opened, closed) => {
      @open(opened)
      @close(closed)
    }
  }

  count_losses(@problem, @open_sites, @nearest, edit @losses)
}

fn Tracker.open(edit self, site: Size) {
  @is_open[site] = true
  @open_sites.push(site)
  for client, cost in @problem.costs[site] { @nearest[client].consider(site, cost) }
}

fn Tracker.close(edit self, site: Size) {
  @is_open[site] = false
  @open_sites.retain(other => other != site)
  for client in 0..@nearest.size {
    if @nearest[client].site == site or @nearest[client].backup == site {
      @nearest[client] = Nearest.among(@problem, @open_sites, client)
    }
  }
}

// Returns the change in the total, or none if the site is fixed or a client can't do without it.
fn closing_change(problem: Problem, site: Size, loss: Loss) -> Int? {
  if problem.sites[site].is_fixed or loss.stranded > 0 { return none }
  loss.cost - problem.sites[site].opening_cost
}

fn count_losses(problem: Problem, open_sites: [Size], nearest: [Nearest], edit losses: [Loss]) {
  for site in open_sites { losses[site] = Loss {} }
  for client, near in nearest {
    if near.has_backup() {
      losses[near.site].cost += problem.weights[client] * (near.backup_cost - near.cost)
    } else {
      losses[near.site].stranded += 1
    }
  }
}

// Returns the change in service cost from opening a site with these costs, and changes the open
// sites' losses to what they would be afterward. The search spends most of its time here.
fn try_opening(costs: [Int], weights: [Int], nearest: [Nearest], edit losses: [Loss]) -> Int {
  require weights.size == costs.size, nearest.size == costs.size

  var change = 0
  for client, cost in costs {
    near = nearest[client]
    if cost >= near.backup_cost { continue }

    // The client either moves to the new site, or has it as a better backup.
    weight = weights[client]
    change += weight * (min(cost, near.cost) - near.cost)
    edit loss = losses[near.site]
    if near.has_backup() {
      loss.cost -= weight * (near.backup_cost - max(cost, near.cost))
    } else {
      loss.cost += weight * (max(cost, near.cost) - near.cost)
      loss.stranded -= 1
    }
  }

  change
}
