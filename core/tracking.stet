// Keeps every client's nearest and second-nearest open site up to date as sites open and close.
// With those, one pass over the clients assesses a site's opening and all of its swaps.

part proofs/tracking

import ./allowances { forfeited, is_one_rule }
import ./amounts
import ./choices
import ./nearest { Nearest, all_fit, all_fit_if_permitted, matches_rules }
import ./problems { Problem, barred, max_amount }
import ./rules
import ./sums
import ./validity { magnitude }

internal type Move = open(Size) | close(Size) | swap(Size, Size)  // A swap opens, and then closes.

// A move, and what it would add to the total.
internal data Step { move: Move, change: Int }

// What closing a site would add to the clients' bills, and to the unserved clients' forfeits. For
// an opening, both fall.
data Loss { cost: Int = 0, forfeit: i128 = 0 }

internal type Tracker {
  internal readonly problem: read Problem,
  internal readonly is_open: List<Bool>,
  internal readonly open_sites: List<Size>,
  nearest: List<Nearest>,  // One for each client.
  losses: List<Loss>,      // One for each site, but only those of open sites are kept up to date.
  spare: i128,             // What the unserved clients leave of the allowance.
}

// Room to work in, so that trying a site allocates nothing.
internal type Scratch { losses: List<Loss> }

internal fn Scratch.new(problem: Problem) -> Scratch {
  claim result.suits(problem)

  Scratch { losses: List.filled(problem.sites.size, Loss {}) }
}

internal fn Tracker.new(problem: Problem, is_open: [Bool]) -> Tracker {
  proved require rules.is_permitted(problem, is_open)
  claim never panics
  claim result.is_sound() and result.problem == problem and result.is_open == is_open

  open_sites = choices.sites_of(is_open)
  nearest =
    List.filled_by(problem.weights.size, client => Nearest.among(problem, open_sites, client))
  var losses = List.filled(is_open.size, Loss {})
  proof all_fit_if_permitted(nearest, problem, open_sites, is_open)
  spare = count_losses(problem, open_sites, nearest, edit losses)
  Tracker { problem, is_open, open_sites, nearest, losses, spare }
}

internal fn Tracker.total(self) -> Int {
  proved require @is_sound()
  claim never panics
  claim result == rules.total(@problem, @is_open)

  proof all_fit_if_permitted(@nearest, @problem, @open_sites, @is_open)
  proof sums.bills_match_rules(@problem, @is_open, @nearest)
  (service_cost, outside_cost) = sums.client_costs(@problem, @nearest)
  sums.opening_cost(@problem, @is_open) + service_cost + outside_cost
}

// The open sites that are worth trying in a swap. Closing a site that's nobody's nearest only saves
// its opening cost, so just the dearest of those is needed.
internal fn Tracker.rivals(self) -> List<Size> {
  proved require @is_sound()
  claim never panics
  claim @are_enough(result)

  var is_used = List.filled(@is_open.size, false)
  proof all_fit_if_permitted(@nearest, @problem, @open_sites, @is_open)
  for done, near in @nearest {
    invariant is_used.size == @is_open.size and every site in 0..is_used.size {
      is_used[site]
        == any earlier in @nearest[..done] { earlier.has_site() and earlier.site == site }
    }

    if near.has_site() { is_used[near.site] = true }
  }

  var rivals = @open_sites.filter(site => is_used[site])
  idle = @open_sites.filter(site => not is_used[site] and not @problem.sites[site].is_fixed)
  if idle.max_by(site => @problem.sites[site].opening_cost) is some(site) { rivals.push(site) }
  rivals
}

// Returns a permitted move that lowers the total by closing this site if it's open, or by opening
// it, alone or in a swap for one of the rivals, if it's closed. Of several, it returns the best.
internal fn Tracker.improvement_at(
  self,
  site: Size,
  rivals: [Size],
  edit scratch: Scratch,
) -> Step? {
  require site < @is_open.size
  proved require @is_sound() and @are_enough(rivals) and scratch.suits(@problem)
  claim never panics
  claim scratch.suits(@problem)
  claim (result is none) == rules.is_settled_at(@problem, @is_open, site)
  claim is_best_at(result, @problem, @is_open, site)

  if @problem.is_ruled_out[site] { return none }
  if @is_open[site] { @closing(site) } else { @best_opening(site, rivals, edit scratch) }
}

fn Tracker.closing(self, site: Size) -> Step? {
  proved require @is_sound() and site < @is_open.size and @is_open[site]
  claim never panics
  claim (result is none) == rules.is_settled_at(@problem, @is_open, site)
  claim is_best_at(result, @problem, @is_open, site)

  proof closing_effect(self, site)
  change = try closing_change(@problem, site, @losses[site], @spare)
  if @open_sites.size > @problem.min_open and change < 0 {
    Step { move: :close(site), change }
  } else {
    none
  }
}

fn Tracker.best_opening(self, site: Size, rivals: [Size], edit scratch: Scratch) -> Step? {
  proved require @is_sound() and site < @is_open.size and not @is_open[site]
  proved require not @problem.is_ruled_out[site] and @are_enough(rivals) and scratch.suits(@problem)
  claim never panics
  claim scratch.suits(@problem)
  claim (result is none) == rules.is_settled_at(@problem, @is_open, site)
  claim is_best_at(result, @problem, @is_open, site)

  opening = @assess_opening(site, rivals, edit scratch)
  proof amounts.opening_cost_fits(@problem, site)
  opening_change = @problem.sites[site].opening_cost + opening.cost
  spare = @spare - opening.forfeit
  proof opening_effect(self, site)

  spec total = rules.total(@problem, @is_open)
  var best: Move? = none, best_change = 0
  if @open_sites.size < @problem.max_open and opening_change < 0 {
    (best, best_change) = (:open(site), opening_change)
  }

  for done, other in rivals {
    invariant if best is some(move) {
      Step { move, change: best_change }.is_true(@problem, @is_open)
        and not rules.is_settled_at(@problem, @is_open, site)
    } else {
      best_change == 0
    }

    invariant not rules.beats(@problem, rules.opened(@is_open, site), total + best_change)
    invariant every tried in rivals[..done] {
      not rules.beats(
        @problem,
        rules.opened(rules.closed(@is_open, tried), site),
        total + best_change,
      )
    }

    proof swap_effect(self, site, other)
    change =
      opening_change + (closing_change(@problem, other, scratch.losses[other], spare) else continue)
    if change < best_change { (best, best_change) = (:swap(site, other), change) }
  }

  prove every other in @open_sites {
    not rules.beats(
      @problem,
      rules.opened(rules.closed(@is_open, other), site),
      total + best_change,
    )
  } by {
    rivals_stand_for_all(self, rivals, site, other, total + best_change)
  }

  Step { move: try best, change: best_change }
}

// Returns what opening a site would do to the clients, and leaves in the scratch what each
// rival's loss would be afterward.
fn Tracker.assess_opening(self, site: Size, rivals: [Size], edit scratch: Scratch) -> Loss {
  proved require @is_sound() and site < @is_open.size
  proved require @are_enough(rivals) and scratch.suits(@problem)
  claim never panics
  claim scratch.suits(@problem) and result.fits(@problem, @nearest.size)
  claim every other in rivals { magnitude(scratch.losses[other].cost) <= 4 * max_amount }
  claim result.is_opening(@problem, @nearest, site, @nearest.size)
  claim every other in rivals {
    other < scratch.losses.size
      and scratch.losses[other].cost == swap_rise(@problem, @nearest, site, other, @nearest.size)
      and scratch.losses[other].forfeit
        == swap_forfeit(@problem, @nearest, site, other, @nearest.size)
  }

  for other in rivals { scratch.losses[other] = @losses[other] }
  proof all_fit_if_permitted(@nearest, @problem, @open_sites, @is_open)
  try_opening(@problem, site, @nearest, edit scratch.losses)
}

internal fn Tracker.apply(edit self, move: Move) {
  proved require @is_sound() and move.improves(@problem, @is_open)
  claim never panics
  claim @is_sound() and @problem == old @problem
  claim rules.is_improvement(@problem, old @is_open, @is_open)
  claim @is_open == move.applied_to(old @is_open)

  match move {
    :open(site) => @open(site)
    :close(site) => @close(site)
    :swap(opened, closed) => {
      @open(opened)
      @close(closed)
    }
  }

  proof all_fit_if_permitted(@nearest, @problem, @open_sites, @is_open)
  @spare = count_losses(@problem, @open_sites, @nearest, edit @losses)
}

fn Tracker.open(edit self, site: Size) {
  proved require @tracks_nearest() and site < @is_open.size and not @is_open[site]
  claim never panics
  claim @tracks_nearest() and @is_open == rules.opened(old @is_open, site)

  @is_open[site] = true
  @open_sites.push(site)
  for client, cost in @problem.costs[site] {
    if @problem.allows(cost, client) { @nearest[client].consider(site, cost) }
  }
}

fn Tracker.close(edit self, site: Size) {
  proved require @tracks_nearest() and site < @is_open.size and @is_open[site]
  claim never panics
  claim @tracks_nearest() and @is_open == rules.closed(old @is_open, site)

  @is_open[site] = false
  @open_sites.remove(@open_sites.find(site) else panic("the site is open"))
  for client in 0..@nearest.size {
    if @nearest[client].site == site or @nearest[client].backup == site {
      @nearest[client] = Nearest.among(@problem, @open_sites, client)
    }
  }
}

// Returns the change in the total, or none if the site is fixed or its clients can't do without it.
fn closing_change(problem: Problem, site: Size, loss: Loss, spare: i128) -> Int? {
  proved require site < problem.sites.size and magnitude(loss.cost) <= 4 * max_amount
  claim never panics
  claim if result is some(change) { magnitude(change) <= 5 * max_amount }

  if problem.sites[site].is_fixed or loss.forfeit > spare { return none }
  loss.cost - problem.sites[site].opening_cost
}

// Works out each open site's loss, and returns what's left of the allowance.
fn count_losses(
  problem: Problem,
  open_sites: [Size],
  nearest: [Nearest],
  edit losses: [Loss],
) -> i128 {
  require nearest.size == problem.weights.size
  proved require losses.size == problem.sites.size and all_fit(nearest, problem)
  proved require (every site in open_sites { site < losses.size })
    and every near in nearest { near.cost == barred or open_sites.has(near.site) }
  claim never panics
  claim losses_are_right(problem, open_sites, nearest, losses, nearest.size)
  claim losses_fit(problem, open_sites, losses, nearest.size)
  claim result == problem.allowance.amount - total_unserved(problem, nearest, nearest.size)
  claim magnitude(result) <= max_amount * (nearest.size + 1)

  for site in open_sites { losses[site] = Loss {} }
  var spare = i128(problem.allowance.amount)
  for client, near in nearest {
    invariant losses_fit(problem, open_sites, losses, client)
    invariant losses_are_right(problem, open_sites, nearest, losses, client)
    invariant spare == problem.allowance.amount - total_unserved(problem, nearest, client)
    invariant magnitude(spare) <= max_amount * (client + 1)

    if not near.has_site() {
      spare -= problem.allowance.forfeits[client]
      continue
    }

    edit loss = losses[near.site]
    fallback = min(near.backup_cost, problem.outside_price(client))
    if fallback != barred {
      loss.cost += problem.weights[client] * (fallback - near.cost)
    }

    if not near.has_backup() { loss.forfeit += problem.allowance.forfeits[client] }
  }

  spare
}

// Returns what opening the site would do to the clients, and changes the open sites' losses to what
// they would be afterward. The search spends most of its time here.
fn try_opening(problem: Problem, site: Size, nearest: [Nearest], edit losses: [Loss]) -> Loss {
  require site < problem.sites.size, nearest.size == problem.weights.size
  proved require losses.size == problem.sites.size and all_fit(nearest, problem)
  proved require every near in nearest {
    near.cost == barred or losses[near.site].fits(problem, nearest.size)
  }

  claim never panics
  claim result.is_opening(problem, nearest, site, nearest.size)
    and result.fits(problem, nearest.size)
  claim are_updated(old losses, losses, problem, nearest, site, nearest.size)
  claim changes_fit(problem, old losses, losses, nearest.size)

  weights = problem.weights[..]
  var opening = Loss {}
  for client, cost in problem.costs[site] {
    invariant opening.is_opening(problem, nearest, site, client) and opening.fits(problem, client)
    invariant are_updated(old losses, losses, problem, nearest, site, client)
    invariant changes_fit(problem, old losses, losses, client)

    near = nearest[client]
    if cost >= near.backup_cost { continue }
    price = problem.outside_price(client)
    if cost > price { continue }

    proof amounts.cost_fits(problem, site, client)
    weight = weights[client]
    if not near.has_site() {
      opening.cost += weight * (cost - price)
      opening.forfeit -= problem.allowance.forfeits[client]
      continue
    }

    // The client either moves to the new site, or has it as a better backup.
    opening.cost += weight * (min(cost, near.cost) - near.cost)
    edit loss = losses[near.site]
    fallback = min(near.backup_cost, price)
    if fallback != barred {
      loss.cost -= weight * (fallback - max(cost, near.cost))
    } else {
      loss.cost += weight * (max(cost, near.cost) - near.cost)
    }

    if not near.has_backup() { loss.forfeit -= problem.allowance.forfeits[client] }
  }

  opening
}

// The choice is permitted, and all that's kept about it is up to date.
internal spec fn Tracker.is_sound(self) -> Bool {
  rules.is_permitted(@problem, @is_open)
    and @tracks_nearest()
    and losses_are_right(@problem, @open_sites, @nearest, @losses, @nearest.size)
    and losses_fit(@problem, @open_sites, @losses, @nearest.size)
    and @spare == @problem.allowance.amount - total_unserved(@problem, @nearest, @nearest.size)
    and magnitude(@spare) <= max_amount * (@nearest.size + 1)
}

// The rivals are open, and include everybody's nearest site. Any other open site is fixed, or is no
// dearer than a rival that's just as free to close.
internal spec fn Tracker.are_enough(self, rivals: [Size]) -> Bool {
  require @is_sound()

  (every site in rivals { @open_sites.has(site) })
    and (every near in @nearest { near.cost == barred or rivals.has(near.site) })
    and every site in @open_sites {
      rivals.has(site) or @problem.sites[site].is_fixed or any rival in rivals {
        @is_idle(rival)
          and not @problem.sites[rival].is_fixed
          and @problem.sites[rival].opening_cost >= @problem.sites[site].opening_cost
      }
    }
}

spec fn Tracker.is_idle(self, site: Int) -> Bool {
  every near in @nearest { near.cost == barred or near.site != site }
}

internal spec fn Scratch.suits(self, problem: Problem) -> Bool {
  @losses.size == problem.sites.size
}

spec fn Tracker.tracks_nearest(self) -> Bool {
  @is_open.size == @problem.sites.size
    and choices.lists_open_sites(@open_sites, @is_open)
    and @nearest.size == @problem.weights.size
    and every client, near in @nearest { near.is_right(@problem, @open_sites, client) }
}

spec fn Move.is_possible(self, is_open: [Bool]) -> Bool {
  match self {
    :open(site) => site < is_open.size and not is_open[site]
    :close(site) => site < is_open.size and is_open[site]
    :swap(site, other) =>
      site < is_open.size and not is_open[site] and other < is_open.size and is_open[other]
  }
}

internal spec fn Move.applied_to(self, is_open: [Bool]) -> [Bool] {
  require @is_possible(is_open)

  match self {
    :open(site) => rules.opened(is_open, site)
    :close(site) => rules.closed(is_open, site)
    :swap(site, other) => rules.opened(rules.closed(is_open, other), site)
  }
}

// The move can be made, is permitted, and lowers the total.
internal spec fn Move.improves(self, problem: Problem, is_open: [Bool]) -> Bool {
  is_open.size == problem.sites.size
    and @is_possible(is_open)
    and rules.is_improvement(problem, is_open, @applied_to(is_open))
}

// The move improves the choice, by just that much.
internal spec fn Step.is_true(self, problem: Problem, is_open: [Bool]) -> Bool {
  @move.improves(problem, is_open)
    and rules.total(problem, @move.applied_to(is_open)) == rules.total(problem, is_open) + @change
}

// No move at the site does better than this step, or than staying put if there's none.
internal spec fn is_best_at(best: Step?, problem: Problem, is_open: [Bool], site: Int) -> Bool {
  require is_open.size == problem.sites.size, 0 <= site < is_open.size

  total = rules.total(problem, is_open) + (best?.change else 0)
  (if best is some(step) { step.is_true(problem, is_open) })
    and rules.no_move_at_beats(problem, is_open, site, total)
}
