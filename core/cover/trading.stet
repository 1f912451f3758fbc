// Looks for a way to serve enough clients by trading one site for another. It finds tight answers
// to large problems, but it can never show that there's none.

import random
import ../choices
import ./coverage { Coverage, meets, missed }
import ./tallies

// In the pressing style, a client grows more urgent for as long as it's unserved, which pushes the
// search out of dead ends. That's best when few clients can be left out. Otherwise it drags the
// search after the wrong ones, so in the annealing style each urgency stays at the forfeit.
pub type Style = pressing | annealing

// How one client stands with the chosen sites.
data Standing {
  urgency: Int,
  server_count: Int = 0,  // How many chosen sites may serve this client.
  server_sum: Int = 0,    // The sum of their numbers, which names the site when there's only one.
}

pub type Trading {
  pub readonly coverage: read Coverage,
  style: Style,
  rng: random.Rng,
  pub readonly chosen: List<Size> = [],  // From the oldest to the newest.
  standings: List<Standing>,
  unserved: List<Size>,
  // For each site, the urgency of the clients that it alone serves, or would serve if it were
  // chosen.
  worth: List<Int>,
  dropped_at: List<Int>,  // For each site, the number of the trade that last dropped it.
  trades: Int = 0,
  pub readonly work: Int = 0,  // Roughly how many list items it has looked at.
}

pub fn Trading.new(coverage: Coverage, style: Style) -> Trading {
  require coverage.room > 0
  proved require coverage.is_sound()
  claim result.is_sound() and result.coverage == coverage and result.work == 0
  claim never panics except [tallies.overflowed]
  claim result.chosen.is_empty()

  // Large forfeits are scaled down, so that a site's worth fits in a tally.
  unit = 1 + coverage.allowance / (1 << 24)
  standings = coverage.needs.map(need => match style {
    :pressing => Standing { urgency: 1 }
    :annealing => Standing { urgency: min(need.forfeit, coverage.allowance + 1).ceil_div(unit) }
  })

  var worth = List.filled(coverage.clients_of.size, 0)
  for site, clients in coverage.clients_of {
    for client in clients { tallies.add(edit worth[site], standings[client].urgency) }
  }

  Trading {
    coverage,
    style,
    rng: random.new(1),
    standings,
    unserved: List.filled_by(coverage.needs.size, client => client),
    worth,
    dropped_at: List.filled(coverage.clients_of.size, 0),
  }
}

// Makes these the chosen sites, before any trade.
pub fn Trading.start_from(edit self, sites: [Size]) {
  proved require @is_sound() and @chosen.size + sites.size <= @coverage.room
  proved require every site in sites { site < @coverage.clients_of.size }
  proved require @coverage.avoids_ruled_out(sites)
  claim never panics except [tallies.overflowed]
  claim @is_sound() and @coverage == old @coverage and @work >= old @work

  for site in sites { @choose(site) }
}

// Makes one trade, or returns the chosen sites if they already serve enough clients.
pub fn Trading.step(edit self) -> List<Size>? {
  proved require @is_sound()
  claim never panics except [tallies.overflowed]
  claim @is_sound() and @coverage == old @coverage
  claim if result is none { @work > old @work }
  claim if result is some(sites) { @coverage.is_cover(sites) }

  if @unserved.sum(client => i128(@coverage.needs[client].forfeit)) <= @coverage.allowance {
    proof unserved_are_missed(self, @unserved, @standings.size)
    return @chosen
  }

  match @style {
    :pressing => @force_a_trade()
    :annealing => @try_a_trade()
  }

  tallies.add(edit @work, @chosen.size)
  none
}

// Drops the site that's worth least, and chooses the best one for some unserved client.
fn Trading.force_a_trade(edit self) {
  proved require @is_sound() and @unserved.size > 0
  claim never panics except [tallies.overflowed]
  claim @is_sound() and @coverage == old @coverage and @work >= old @work and @chosen.size > 0

  // Neither half of a trade undoes the half before it, unless there's no other site to pick.
  var dropped: Size? = none
  if @chosen.size == @coverage.room {
    older = @chosen[..max(@chosen.size - 1, 1)]
    dropped = @drop(older.find_min_by(other => @worth[other]) else panic("room isn't 0"))
  }

  client = @unserved[@rng.below(@unserved.size)]
  best = @coverage.needs[client].sites.max_by(site => {
    (site != dropped, @worth[site], -@dropped_at[site])
  })

  @choose(best else panic("every client has a site"))

  @raise_urgencies()
  tallies.add(edit @trades, 1)
  if @trades % (10 * @coverage.room + 100) == 0 { @halve_urgencies() }
}

// Chooses any site of some unserved client, and then drops either it or the one that's worth least.
fn Trading.try_a_trade(edit self) {
  proved require @is_sound() and @unserved.size > 0
  claim never panics except [tallies.overflowed]
  claim @is_sound() and @coverage == old @coverage and @work >= old @work and @chosen.size > 0

  sites = @coverage.needs[@unserved[@rng.below(@unserved.size)]].sites
  site = sites[@rng.below(sites.size)]
  tallies.add(edit @work, @unserved.size)
  @choose(site)

  room = @coverage.room
  if @chosen.size <= room { return }
  weakest = @chosen[..room].find_min_by(other => @worth[other]) else panic("room isn't 0")

  // It may trade at a loss. The share that it will lose falls to nothing, and then starts again.
  tallies.add(edit @trades, 1)
  cycles = F64(@trades) / (500.0 * F64(room))
  heat = cycles.ceil() - cycles
  tolerance = -0.2 * heat * (1.0 - @rng.float()).ln()
  is_kept = F64(@worth[site]) >= (1.0 - tolerance) * F64(@worth[@chosen[weakest]])
  _ = @drop(if is_kept { weakest } else { room })
}

fn Trading.raise_urgencies(edit self) {
  proved require @is_sound()
  claim never panics except [tallies.overflowed]
  claim @is_sound() and @work >= old @work

  for waiting in @unserved {
    tallies.add(edit @standings[waiting].urgency, 1)
    for site in @coverage.needs[waiting].sites { tallies.add(edit @worth[site], 1) }
    tallies.add(edit @work, @coverage.needs[waiting].sites.size)
  }
}

// Without this, old urgencies come to outweigh new ones, and the search stops exploring.
fn Trading.halve_urgencies(edit self) {
  proved require @is_sound()
  claim never panics except [tallies.overflowed]
  claim @is_sound() and @work >= old @work

  for client, need in @coverage.needs {
    sites = need.sites
    Standing { urgency, server_count, server_sum } = @standings[client]
    proof one_server_is_named(@standings[client], sites, @chosen, @worth.size)
    fall = urgency / 2
    @standings[client].urgency -= fall
    if server_count == 1 {
      tallies.add(edit @worth[server_sum], -fall)
    } else if server_count == 0 {
      for site in sites { tallies.add(edit @worth[site], -fall) }
    }
  }

  tallies.add(edit @work, @standings.size)
}

fn Trading.choose(edit self, site: Size) {
  proved require @is_up_to_date() and site < @worth.size and @chosen.size <= @coverage.room
  proved require not @coverage.ruled_out.has(site)
  claim never panics except [tallies.overflowed]
  claim @is_up_to_date() and @work >= old @work and @chosen.size == old @chosen.size + 1

  for done, client in @coverage.clients_of[site] {
    invariant @has_right_sizes()
    invariant every other, standing in @standings {
      standing.counts(
        @coverage.needs[other].sites,
        if @coverage.clients_of[site][..done].has(other) { @chosen + [site] } else { @chosen },
      )
    }

    proof one_server_is_named(
      @standings[client],
      @coverage.needs[client].sites,
      @chosen,
      @worth.size,
    )
    @change_others_worth(site, client, -1)
    @standings[client].server_count += 1
    tallies.add(edit @standings[client].server_sum, site)
  }

  @chosen.push(site)
  @unserved.retain(client => @standings[client].server_count == 0)
}

// Drops the chosen site that's at this position, and returns it.
fn Trading.drop(edit self, at: Size) -> Size {
  proved require @is_up_to_date() and at < @chosen.size
  claim never panics except [tallies.overflowed]
  claim @is_up_to_date() and @work >= old @work and @chosen.size == old @chosen.size - 1
  claim @unserved.size >= old @unserved.size

  site = @chosen.remove(at)
  for done, client in @coverage.clients_of[site] {
    invariant @has_right_sizes() and @lists_unserved()
    invariant every other, standing in @standings {
      standing.counts(
        @coverage.needs[other].sites,
        if @coverage.clients_of[site][..done].has(other) { @chosen } else { old @chosen },
      )
    }

    @standings[client].server_count -= 1
    tallies.add(edit @standings[client].server_sum, -site)
    proof one_server_is_named(
      @standings[client],
      @coverage.needs[client].sites,
      @chosen,
      @worth.size,
    )
    @change_others_worth(site, client, 1)
    if @standings[client].server_count == 0 { @unserved.push(client) }
  }

  @dropped_at[site] = @trades
  site
}

// Other sites are worth less for this client once `site` is chosen, and more once it's dropped. The
// client's standing must not be counting `site`.
fn Trading.change_others_worth(edit self, site: Size, client: Size, sign: Int) {
  proved require @coverage.is_sound()
    and @has_right_sizes()
    and client < @standings.size
    and -1 <= sign <= 1
  proved require @standings[client].names_a_site(@worth.size)
  claim never panics except [tallies.overflowed]
  claim @has_right_sizes() and @work >= old @work

  Standing { urgency, server_count, server_sum } = @standings[client]
  tallies.add(edit @work, 4)
  if server_count == 1 {
    tallies.add(edit @worth[server_sum], sign * urgency)
  } else if server_count == 0 {
    for other in @coverage.needs[client].sites {
      if other != site { tallies.add(edit @worth[other], sign * urgency) }
    }

    tallies.add(edit @work, @coverage.needs[client].sites.size)
  }
}

// All that's kept about the chosen sites is up to date. This leaves out their worth, which only
// steers the search.
pub spec fn Trading.is_sound(self) -> Bool { @is_up_to_date() and @chosen.size <= @coverage.room }

// In the middle of a trade, there may be one site too many.
spec fn Trading.is_up_to_date(self) -> Bool {
  @coverage.is_sound()
    and @coverage.room > 0
    and @has_right_sizes()
    and (every site in @chosen { site < @coverage.clients_of.size })
    and @coverage.avoids_ruled_out(@chosen)
    and (every client, standing in @standings {
      standing.counts(@coverage.needs[client].sites, @chosen)
    })
    and @lists_unserved()
    and @trades >= 0
    and every trade in @dropped_at { trade >= 0 }
}

spec fn Trading.has_right_sizes(self) -> Bool {
  @standings.size == @coverage.needs.size
    and @worth.size == @coverage.clients_of.size
    and @dropped_at.size == @coverage.clients_of.size
}

spec fn Trading.lists_unserved(self) -> Bool {
  choices.has_no_repeats(@unserved)
    and (every client in @unserved { client < @standings.size })
    and every client, standing in @standings {
      @unserved.has(client) == (standing.server_count == 0)
    }
}

// It counts the chosen sites that are allowed to serve its client.
spec fn Standing.counts(self, allowed: [Size], chosen: [Size]) -> Bool {
  @urgency >= 1
    and @server_count == chosen.count(site => allowed.has(site))
    and @server_sum == chosen.sum(site => if allowed.has(site) { site } else { 0 })
}

spec fn Standing.names_a_site(self, site_count: Int) -> Bool {
  @urgency >= 1 and (@server_count != 1 or 0 <= @server_sum < site_count)
}

proof fn one_server_is_named(standing: Standing, allowed: [Size], chosen: [Size], site_count: Int) {
  require standing.counts(allowed, chosen), every site in chosen { site < site_count }
  claim standing.names_a_site(site_count)
}

// The list has each unserved client among the first `count`, so it has at least their forfeits.
proof fn unserved_are_missed(trading: Trading, listed: [Size], count: Int) {
  spec needs = trading.coverage.needs

  require 0 <= count <= needs.size, every need in needs { need.forfeit > 0 }
  require every client in listed { client < needs.size }
  require every client in 0..count { meets(trading.chosen, needs[client]) or listed.has(client) }
  decreases count

  claim missed(trading.chosen, needs[..count]) <= listed.sum(client => needs[client].forfeit)

  if count > 0 {
    if listed.find(count - 1) is some(at) {
      unserved_are_missed(trading, listed.without(at), count - 1)
    } else {
      unserved_are_missed(trading, listed, count - 1)
    }
  }
}
