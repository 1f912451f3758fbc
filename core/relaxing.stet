// The relaxed problem, in which each site opens if it would profit at the clients' fees, and a
// client may be served by any number of sites. It's solved many times, in floating point.

import random
import ./amounts
import ./billing { bill_at, nearest_bill }
import ./choices
import ./problems { Problem }
import ./rules
import ./sweeping { Sweeper }

// What a site would bill a client.
data Quote { site: Size, bill: F64 }

// A client's quotes below `horizon`, from the cheapest up. Few sites can beat a client's fee, so a
// round that reads only these skips most of the table.
data Shortlist { quotes: List<Quote>, horizon: F64 }

// A client that would save `rate` for each unit of its forfeit by going outside.
data Bid { client: Size, forfeit: F64, rate: F64 }

// The surcharge is the one that would lead just these clients to go outside by themselves.
data Outside { shares: List<F64>, saving: F64 = 0.0, surcharge: F64 = 0.0 }

// The sites that would open, and for each client, how many of them would serve it. A net cost may
// be too low if its site stays closed.
data Openings { is_open: List<Bool>, toll: F64, net_costs: List<F64>, servers: List<F64> }

pub type Relaxation {
  pub readonly problem: read Problem,
  sites_left: List<Size>,  // Those that aren't ruled out.
  shortlists: List<Shortlist>,
  sweeper: Sweeper,
}

pub data Response {
  bound: F64,
  toll: F64,
  surcharge: F64,
  is_open: List<Bool>,
  // For each client, 1 less the number of open sites that would serve it, and the share of it that
  // would go outside.
  shortfalls: List<F64>,
}

pub fn Relaxation.new(problem: Problem) -> Relaxation {
  claim result.is_sound() and result.problem == problem

  empty = Shortlist { quotes: [], horizon: -F64.infinity() }
  Relaxation {
    problem,
    sites_left: choices.sites_of(problem.is_ruled_out.map(flag => not flag)),
    shortlists: List.filled(problem.weights.size, empty),
    sweeper: Sweeper.new(problem),
  }
}

pub fn Relaxation.respond(edit self, fees: [F64]) -> Response {
  proved require @is_sound() and fees.size == @problem.weights.size
  claim never panics
  claim @is_sound() and @problem == old @problem
  claim result.is_open.size == @problem.sites.size and result.shortfalls.size == fees.size

  Openings { is_open, toll, net_costs, servers } = if @is_crowded(fees) {
    @open_by_rows(fees)
  } else {
    @open_by_shortlists(fees)
  }

  // The allowance keeps the rounding errors of huge fees from passing for a better bound.
  var bound = fees.sum(fee => fee - 1e-12 * fee.abs())
  for site, flag in is_open {
    if flag { bound += net_costs[site] }
  }

  outside = go_outside(@problem, fees)
  bound -= outside.saving

  shortfalls = List.filled_by(fees.size, client => 1.0 - servers[client] - outside.shares[client])
  Response { bound, toll, surcharge: outside.surcharge, is_open, shortfalls }
}

// Whether the table is large, and a sample shows that over a tenth of it beats the fees.
// Shortlists would then hold much of the table, and take longer to sort and read than its rows.
fn Relaxation.is_crowded(self, fees: [F64]) -> Bool {
  proved require @is_sound() and fees.size == @problem.weights.size
  claim never panics

  samples = 1000
  if i128(@sites_left.size) * fees.size < 100 * samples { return false }
  var rng = random.new(0), beaten = 0
  for _ in 0..samples {
    (site, client) = (@sites_left[rng.below(@sites_left.size)], rng.below(fees.size))
    if bill_at(@problem, site, client) < fees[client] { beaten += 1 }
  }

  beaten > samples / 10
}

fn Relaxation.open_by_shortlists(edit self, fees: [F64]) -> Openings {
  proved require @is_sound() and fees.size == @problem.weights.size
  claim never panics
  claim @is_sound() and @problem == old @problem and result.suits(@problem)

  var net_costs = @problem.sites.map(site => F64(site.opening_cost))
  for client, fee in fees {
    invariant @is_sound() and net_costs.size == @problem.sites.size

    if fee > @shortlists[client].horizon { @shortlists[client] = shortlist(@problem, client, fee) }

    @prefetch_after(client)
    for quote in @shortlists[client].quotes {
      if quote.bill >= fee { break }
      net_costs[quote.site] -= fee - quote.bill
    }
  }

  (is_open, toll) = cheapest_sites(@problem, net_costs)
  servers = List.filled_by(fees.size, client => {
    var count = 0
    @prefetch_after(client)
    for quote in @shortlists[client].quotes {
      if quote.bill >= fees[client] { break }
      count += Int(is_open[quote.site])
    }

    F64(count)
  })

  Openings { is_open, toll, net_costs, servers }
}

// The shortlists are scattered in memory, and a round would mostly wait for the start of each.
inline fn Relaxation.prefetch_after(self, client: Size) {
  later = @shortlists.get(client + 8) else return
  for at in [0, 4, 8] { later.quotes.prefetch(at) }
}

fn Relaxation.open_by_rows(edit self, fees: [F64]) -> Openings {
  proved require @is_sound() and fees.size == @problem.weights.size
  claim never panics
  claim @is_sound() and @problem == old @problem and result.suits(@problem)

  // The toll is least when every site is at its ceiling. One that can't pay even that stays closed.
  @sweeper.set_fees(fees)
  (_, least_toll) = cheapest_sites(@problem, @sweeper.ceilings)
  @sweeper.read_rows(-least_toll)
  (is_open, toll) = cheapest_sites(@problem, @sweeper.floors)
  servers = @sweeper.count_servers(is_open)
  Openings { is_open, toll, net_costs: @sweeper.floors, servers }
}

// Sends out the clients that would pay less there, as far as the allowance goes. Those that save
// most for their forfeits go first, and the last may go in part.
fn go_outside(problem: Problem, fees: [F64]) -> Outside {
  require fees.size == problem.weights.size
  claim never panics
  claim result.shares.size == fees.size

  var outside = Outside { shares: List.filled(fees.size, 0.0) }, bids = List<Bid>()
  for client, fee in fees {
    invariant outside.shares.size == fees.size and every bid in bids { bid.client < fees.size }

    saving = fee - F64(problem.outside_bill(client) else continue)
    if saving <= 0.0 { continue }
    forfeit = F64(problem.allowance.forfeits[client])
    if forfeit > 0.0 {
      bids.push(Bid { client, forfeit, rate: saving / forfeit })
    } else {
      outside.shares[client] = 1.0
      outside.saving += saving
    }
  }

  bids.sort_by(bid => -bid.rate)
  var spare = F64(problem.allowance.amount)
  for bid in bids {
    used = min(bid.forfeit, spare)
    outside.shares[bid.client] = used / bid.forfeit
    outside.saving += used * bid.rate
    spare -= used
    if used < bid.forfeit {
      outside.surcharge = bid.rate
      break
    }
  }

  outside
}

// It reaches well past the fee, so that it seldom has to be made again.
fn shortlist(problem: Problem, client: Size, fee: F64) -> Shortlist {
  require client < problem.weights.size
  claim never panics
  claim every quote in result.quotes { quote.site < problem.sites.size }

  var quotes = List<Quote>(), cheapest = F64.infinity()
  for site, row in problem.costs {
    if not problem.allows(row[client], client) { continue }
    proof amounts.cost_fits(problem, site, client)
    bill = nearest_bill(problem, client, row[client])
    quotes.push(Quote { site, bill })
    cheapest = min(cheapest, bill)
  }

  margin = max(fee - cheapest, 0.0)
  horizon = quotes
      .filter_map(quote => if quote.bill >= fee + margin { some(quote.bill) } else { none })
      .min()
    else F64.infinity()
  Shortlist {
    quotes: quotes.filter(quote => quote.bill < horizon).sorted_by(quote => quote.bill),
    horizon,
  }
}

// Returns the choice within the limits that has the least net cost, and the toll that would lead
// the sites to make that choice by themselves.
fn cheapest_sites(problem: Problem, net_costs: [F64]) -> (List<Bool>, F64) {
  require net_costs.size == problem.sites.size
  claim never panics
  claim result.0.size == net_costs.size

  proof problems.ruled_out_sites_do_nothing(problem)
  var is_open = List.filled_by(net_costs.size, site => {
    if problem.is_free(site) { net_costs[site] < 0.0 } else { problem.sites[site].is_fixed }
  })

  count = is_open.count(flag => flag)
  if problem.min_open <= count <= problem.max_open { return (is_open, 0.0) }

  // Too many sites are open, or too few. Change those that mind it least.
  has_too_many = count > problem.max_open
  var movable = List.filled_by(net_costs.size, site => site)
  movable.retain(site => problem.is_free(site) and is_open[site] == has_too_many)
  prove movable.size
      == if has_too_many {
        count - problem.sites.count(site => site.is_fixed)
      } else {
        problem.is_ruled_out.count(flag => not flag) - count
      } by {
    count_movable(problem, is_open, has_too_many, is_open.size)
  }

  movable.sort_by(site => net_costs[site].abs())
  changes = if has_too_many { count - problem.max_open } else { problem.min_open - count }
  for site in movable[..changes] { is_open[site] = not has_too_many }
  (is_open, -net_costs[movable[changes - 1]])
}

pub spec fn Relaxation.is_sound(self) -> Bool {
  @sweeper.problem == @problem
    and (every site in @sites_left { site < @problem.sites.size })
    and @shortlists.size == @problem.weights.size
    and every shortlist in @shortlists {
      every quote in shortlist.quotes { quote.site < @problem.sites.size }
    }
}

spec fn Openings.suits(self, problem: Problem) -> Bool {
  @is_open.size == problem.sites.size
    and @net_costs.size == problem.sites.size
    and @servers.size == problem.weights.size
}

// How many of the first `count` sites are free, and are open or closed as `flag` says.
proof fn count_movable(problem: Problem, is_open: [Bool], flag: Bool, count: Int) {
  require rules.keeps_fixed_sites(problem, is_open), rules.opens_none_ruled_out(problem, is_open)
  require 0 <= count <= is_open.size
  decreases count

  spec open_count = rules.open_count(is_open[..count])
  claim range_list(0, count).count(site => problem.is_free(site) and is_open[site] == flag)
    == if flag {
      open_count - problem.sites[..count].count(site => site.is_fixed)
    } else {
      problem.is_ruled_out[..count].count(is_out => not is_out) - open_count
    }

  if count > 0 { count_movable(problem, is_open, flag, count - 1) }
}
