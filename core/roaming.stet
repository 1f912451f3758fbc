// Looks for a much cheaper choice, by way of choices that leave clients waiting. That gets past a
// dear site, price or cost that no single move can do without, whichever limit is in the way.
//
// Here a client pays no more than its cap, and waits if it can't be served for that. Each step
// closes a site that isn't worth its cost, or else opens the best one for some waiting client, even
// at a loss. A client's cap rises while it waits. All the caps fall while too much is being spent,
// and rise otherwise, so they find the scale of whatever is dear.

import random
import ./billing { bill_at, no_bill }
import ./choices
import ./problems { Problem, barred, max_amount }
import ./rules
import ./search { Outcome }

// The most sites that a step compares.
const most_candidates = 30

// An ordinary plan can be a few percent above its bound, and roaming would only slow it down.
const widest_usual_gap = 0.05

// The pressure eases until what's spent is this share of the gap below the best total, and builds
// up more slowly after that.
const aimed_saving = 0.25
const pressure_easing = 0.9
const pressure_buildup = 1.02

// As a share of the gap. From there, the pressure can soon build up again.
const least_pressure = 1e-12

// What a step leaves of each urgency, so that old waits come to count for less than new ones.
const urgency_kept = 0.999

// A gain of less than this share could be rounding, and isn't worth a restart.
const least_gain = 1e-9

// What a site would bill a client.
data Offer { client: Size, bill: F64 }

data Demand {
  least: F64,          // What the client would pay if every site were open.
  outside_bill: F64,   // It's `no_bill` if no permitted choice leaves the client out.
  base_urgency: F64,   // Its weight, as a share of the mean.
  urgency: F64 = 0.0,  // What waiting has added to that.
  cap: F64 = 0.0,
  // Its cheapest and next cheapest open sites, and what each would cost it.
  site: Size? = none,
  bill: F64 = no_bill,
  backup: Size? = none,
  backup_bill: F64 = no_bill,
}

// The clients that can't be served within their caps. For what's spent, each of those counts as if
// it paid the least that it could.
data Strain { waiting: List<Size>, spent: F64 }

pub type Roamer {
  pub readonly problem: read Problem,
  offers: List<List<Offer>>,  // For each site, the clients that it may serve.
  demands: List<Demand>,
  open_sites: List<Size> = [],
  losses: List<F64>,  // For each open site, what closing it would add to the capped total.
  just_moved: List<Size> = [],  // The sites that the last step moved, which this one leaves alone.
  pressure: F64,  // What a unit of urgency adds to a cap.
  work: F64 = 0.0,  // Roughly how many list items it has looked at.
}

pub fn is_stuck(outcome: Outcome, bound: Int) -> Bool {
  outcome.is_settled and gap_share(outcome.total, bound) > widest_usual_gap
}

fn gap_share(total: Int, bound: Int) -> F64 {
  min((F64(total) - F64(bound)) / max(F64(total).abs(), 1.0), 1.0)
}

pub fn Roamer.new(problem: Problem, start: Outcome, bound: Int) -> Roamer {
  from problem

  require start.is_open.size == problem.sites.size
  claim never panics
  claim result.is_sound() and result.problem == problem

  client_count = F64(max(problem.weights.size, 1))
  mean_weight = max(problem.weights.sum(weight => F64(weight)), 1.0) / client_count
  var demands = List.filled_by(problem.weights.size, client => {
    outside_bill = problem.outside_bill(client).map(bill => F64(bill)) else no_bill
    base_urgency = F64(problem.weights[client]) / mean_weight
    Demand { least: outside_bill, outside_bill, base_urgency }
  })

  offers = List.filled_by(problem.sites.size, site => offers_of(problem, site))
  for its_offers in offers {
    for offer in its_offers {
      demands[offer.client].least = min(demands[offer.client].least, offer.bill)
    }
  }

  var roamer = Roamer {
    problem,
    offers,
    demands,
    losses: List.filled(problem.sites.size, 0.0),
    pressure: (F64(start.total) - F64(bound)) / client_count,
  }

  for site, flag in start.is_open {
    if flag { roamer.open(site) }
  }

  roamer
}

fn offers_of(problem: Problem, site: Size) -> List<Offer> {
  require site < problem.sites.size
  claim never panics
  claim every offer in result { offer.client < problem.weights.size }

  // A full table's offers are twice its size, so they get no room to spare.
  var offers = List<Offer>()
  offers.reserve(problem.costs[site].count(cost => cost != barred))
  for client in 0..problem.weights.size {
    bill = bill_at(problem, site, client)
    if bill < no_bill { offers.push(Offer { client, bill }) }
  }

  offers
}

// Goes on from where it last stopped, and returns the cheapest choice that it passes, if any seems
// to beat `total`. It works harder the further that is above the bound.
pub fn Roamer.roam(
  edit self,
  total: Int,
  bound: Int,
  max_moves: Size?,
  edit rng: random.Rng,
) -> List<Bool>? {
  proved require @is_sound()
  claim never panics
  claim terminates
  claim @is_sound() and @problem == old @problem
  claim if result is some(is_open) { rules.is_permitted(@problem, is_open) }

  max_work = full_work(@problem) * gap_share(total, bound).pow(1.5)
  @work = 0.0

  var best: List<Size>? = none, best_total = F64(total) - least_gain * F64(total).abs()
  for moves in 0..max_work.to_int_clamped() {
    current_total = @total()
    if current_total is some(found) and found < best_total {
      (best, best_total) = (@open_sites, found)
    }

    strain = @apply_pressure(is_over: current_total is none)
    if @work > max_work or moves == max_moves { break }
    @adjust_pressure(strain.spent, best_total, bound)
    @step(strain.waiting, edit rng)
  }

  // Nothing is proved about the steps, so this check is what lets the search start from there.
  sites = (try best).map(site => Int(site))
  choices.from_sites(@problem, sites) catch _ { none }
}

// The work for the widest gap. It's under a second unless the table is huge, and much less if
// there are only a few sites to choose from.
fn full_work(problem: Problem) -> F64 {
  site_count = F64(problem.sites.size)
  table_size = site_count * F64(problem.weights.size)
  min(100.0 * site_count * table_size, 1e8) + 10.0 * table_size
}

// What the open sites really cost, or none if they leave too many clients unserved.
fn Roamer.total(self) -> F64? {
  proved require @is_sound()
  claim never panics

  var total = @opening_total(), spare = @problem.allowance.amount
  for client, demand in @demands {
    invariant spare >= 0

    if demand.site is none {
      spare -= @problem.allowance.forfeits[client]
      if spare < 0 { return none }
    }

    total += lesser(demand.bill, demand.outside_bill)
  }

  total
}

fn Roamer.opening_total(self) -> F64 {
  proved require @is_sound()
  claim never panics

  @open_sites.sum(site => F64(@problem.sites[site].opening_cost))
}

// Gives each client its cap, from which the sites' losses and the waiting clients follow. Every
// step does this, so it's one pass. While too many are unserved, no client with a forfeit may go
// outside.
fn Roamer.apply_pressure(edit self, is_over: Bool) -> Strain {
  proved require @is_sound()
  claim never panics
  claim @is_sound() and @problem == old @problem
  claim every client in result.waiting { client < @demands.size }

  for site in @open_sites { @losses[site] = -F64(@problem.sites[site].opening_cost) }

  allowance = @problem.allowance
  var spent = @opening_total(), waiting = List<Size>()
  for client in 0..@demands.size {
    edit demand = @demands[client]
    forfeit = allowance.forfeits[client]
    is_kept_in = is_over and forfeit > 0
    outside_bill = if is_kept_in { no_bill } else { demand.outside_bill }
    demand.cap = lesser(demand.cap_under(@pressure), outside_bill)
    if demand.site_below_cap() is some(site) { @losses[site] += demand.fallback() - demand.bill }

    demand.urgency *= urgency_kept
    bill = lesser(demand.bill, outside_bill)
    if bill <= demand.cap {
      spent += bill
    } else {
      demand.urgency += if is_kept_in { kept_in_urgency(forfeit, allowance.amount) } else { 1.0 }
      spent += demand.least
      waiting.push(client)
    }
  }

  @work += F64(@demands.size) + F64(@offers.size)
  Strain { waiting, spent }
}

// What a wait adds to the urgency of a client that may not go outside just now. Where the allowance
// lets many clients out, pressing hard for any one would mislead the search.
fn kept_in_urgency(forfeit: Int, allowance: Int) -> F64 {
  share = min(F64(forfeit) / (F64(allowance) + 1.0), 1.0)
  share * share
}

fn Roamer.adjust_pressure(edit self, spent: F64, best_total: F64, bound: Int) {
  gap = max(best_total - F64(bound), 1.0)
  is_overspent = spent >= best_total - aimed_saving * gap
  @pressure *= if is_overspent { pressure_easing } else { pressure_buildup }
  @pressure = min(max(@pressure, least_pressure * gap), F64(max_amount))
}

// Makes at most one closing, opening or swap, within min_open and max_open.
fn Roamer.step(edit self, waiting: [Size], edit rng: random.Rng) {
  proved require @is_sound() and every client in waiting { client < @demands.size }
  claim never panics
  claim @is_sound() and @problem == old @problem

  closable = @open_sites.filter(site => @problem.is_free(site) and not @just_moved.has(site))
  var opened: Size? = none, closed: Size? = none
  if @open_sites.size > @problem.min_open
      and closable.min_by(site => @losses[site]) is some(site)
      and @losses[site] < 0.0 {
    closed = site
  } else if waiting.size > 0 {
    (opened, closed) = @best_opening(waiting[rng.below(waiting.size)], closable, edit rng)
  }

  @just_moved.clear()
  if opened is some(site) {
    @open(site)
    @just_moved.push(site)
  }

  if closed is some(site) {
    @close(site)
    @just_moved.push(site)
  }
}

// Returns the best site to open of those that would end this client's wait, and any site that it
// should replace.
fn Roamer.best_opening(
  edit self,
  client: Size,
  closable: [Size],
  edit rng: random.Rng,
) -> (Size?, Size?) {
  proved require @is_sound() and client < @demands.size
  proved require every site in closable { site < @offers.size }
  claim never panics
  claim @is_sound() and @problem == old @problem
  claim is_site(result.0, @offers.size) and is_site(result.1, @offers.size)

  var candidates = choices.sites_of(
    List.filled_by(@offers.size, site => bill_at(@problem, site, client) < @demands[client].cap)
  )

  candidates.retain(site => not @just_moved.has(site))
  rng.shuffle(edit candidates)
  candidates.truncate(most_candidates)

  var best: (Size?, Size?) = (none, none), best_change = F64.infinity(), losses = copy @losses
  for site in candidates {
    for other in closable { losses[other] = @losses[other] }
    change = F64(@problem.sites[site].opening_cost) - saving(@offers[site], @demands, edit losses)
    if @open_sites.size < @problem.max_open and change < best_change {
      (best, best_change) = ((site, none), change)
    }

    if closable.min_by(other => losses[other]) is some(other)
        and change + losses[other] < best_change {
      (best, best_change) = ((site, other), change + losses[other])
    }

    @work += F64(@offers[site].size) + F64(closable.size)
  }

  best
}

// Returns what a site with these offers would take off the capped bills, and lowers the open sites'
// losses to what they would be afterward.
fn saving(offers: [Offer], demands: [Demand], edit losses: [F64]) -> F64 {
  proved require every offer in offers { offer.client < demands.size }
  proved require every demand in demands { is_site(demand.site, losses.size) }
  claim never panics

  var saved = 0.0
  for offer in offers {
    demand = demands[offer.client]
    fallback = demand.fallback()
    if offer.bill >= fallback { continue }
    saved += max(lesser(demand.bill, demand.cap) - offer.bill, 0.0)
    if demand.site_below_cap() is some(site) {
      losses[site] -= fallback - max(offer.bill, demand.bill)
    }
  }

  saved
}

fn Roamer.open(edit self, site: Size) {
  proved require @is_sound() and site < @offers.size
  claim never panics
  claim @is_sound() and @problem == old @problem

  @open_sites.push(site)
  for offer in @offers[site] { @demands[offer.client].consider(site, offer.bill) }
}

fn Roamer.close(edit self, site: Size) {
  proved require @is_sound() and site < @offers.size
  claim never panics
  claim @is_sound() and @problem == old @problem

  @open_sites.retain(other => other != site)
  for offer in @offers[site] {
    edit demand = @demands[offer.client]
    if demand.site != site and demand.backup != site { continue }
    (demand.site, demand.bill, demand.backup, demand.backup_bill) = (none, no_bill, none, no_bill)
    for other in @open_sites {
      demand.consider(other, bill_at(@problem, other, offer.client))
    }

    @work += F64(@open_sites.size)
  }
}

fn Demand.cap_under(self, pressure: F64) -> F64 { @least + pressure * (@base_urgency + @urgency) }

fn Demand.site_below_cap(self) -> Size? {
  if @bill < @cap { @site } else { none }
}

// What it would pay if its site closed.
fn Demand.fallback(self) -> F64 { lesser(@backup_bill, @cap) }

// `min` spends two more instructions on NaNs, and no bill or cap is one.
inline fn lesser(a: F64, b: F64) -> F64 {
  if a < b { a } else { b }
}

// Takes account of one more open site.
fn Demand.consider(edit self, site: Size, bill: F64) {
  if bill < @bill {
    (@site, @bill, @backup, @backup_bill) = (site, bill, @site, @bill)
  } else if bill < @backup_bill {
    (@backup, @backup_bill) = (site, bill)
  }
}

// Every number that it keeps is a site's or a client's. The rest only steers the search.
pub spec fn Roamer.is_sound(self) -> Bool {
  @offers.size == @problem.sites.size
    and @losses.size == @offers.size
    and @demands.size == @problem.weights.size
    and (every site in @open_sites { site < @offers.size })
    and (every demand in @demands { is_site(demand.site, @offers.size) })
    and every offers in @offers {
      every offer in offers { offer.client < @demands.size }
    }
}

spec fn is_site(number: Size?, site_count: Int) -> Bool {
  if number is some(site) { site < site_count }
}
