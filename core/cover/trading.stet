// Looks for a way to serve every client by trading one site for another. A client grows more urgent
// for as long as it's unserved, which pushes the search out of dead ends. It finds tight answers to
// large problems, but it can never show that there's none.

import random
import ./coverage { Coverage }

data Demand {
  urgency: Int = 1,
  server_count: Int = 0,  // How many chosen sites may serve this client.
  server_sum: Int = 0,    // The sum of their numbers, which names the site when there's only one.
}

pub type Trading {
  pub readonly coverage: read Coverage,
  rng: random.Rng,
  chosen: List<Size> = [],  // From the oldest to the newest.
  demands: List<Demand>,
  unserved: List<Size>,
  // For each site, the urgency of the clients that it alone serves, or would serve if it were
  // chosen.
  worth: List<Int>,
  dropped_at: List<Int>,  // For each site, the number of the trade that last dropped it.
  trades: Int = 0,
  pub readonly work: Int = 0,  // Roughly how many list items it has looked at.
}

pub fn Trading.new(coverage: Coverage) -> Trading {
  require coverage.room > 0
  proved require coverage.is_sound()
  claim result.is_sound() and result.coverage == coverage

  Trading {
    coverage,
    rng: random.new(1),
    demands: List.filled(coverage.sites_of.size, Demand {}),
    unserved: List.filled_by(coverage.sites_of.size, client => client),
    worth: coverage.clients_of.map(clients => clients.size),
    dropped_at: List.filled(coverage.clients_of.size, 0),
  }
}

// Makes one trade, or returns the chosen sites if they already serve every client.
pub fn Trading.step(edit self) -> List<Size>? {
  proved require @is_sound()
  claim @is_sound() and @coverage == old @coverage
  claim if result is some(sites) { @coverage.is_cover(sites) }

  if @unserved.is_empty() { return @chosen }

  // Neither half of a trade undoes the half before it, unless there's no other site to pick.
  var dropped: Size? = none
  if @chosen.size == @coverage.room {
    older = @chosen[..max(@chosen.size - 1, 1)]
    dropped = @drop(older.find_min_by(other => @worth[other]) else panic("room isn't 0"))
  }

  client = @unserved[@rng.below(@unserved.size)]
  best =
    @coverage.sites_of[client].max_by(site => (site != dropped, @worth[site], -@dropped_at[site]))
  @choose(best else panic("every client has a site"))

  @raise_urgencies()
  @trades += 1
  if @trades % (10 * @coverage.room + 100) == 0 { @halve_urgencies() }
  @work += @chosen.size
  none
}

fn Trading.raise_urgencies(edit self) {
  proved require @is_sound()
  claim @is_sound()

  for waiting in @unserved {
    invariant @is_sound()

    @demands[waiting].urgency += 1
    for site in @coverage.sites_of[waiting] { @worth[site] += 1 }
    @work += @coverage.sites_of[waiting].size
  }
}

// Without this, old urgencies come to outweigh new ones, and the search stops exploring.
fn Trading.halve_urgencies(edit self) {
  proved require @is_sound()
  claim @is_sound()

  for client, sites in @coverage.sites_of {
    invariant @is_sound()

    Demand { urgency, server_count, server_sum } = @demands[client]
    fall = urgency / 2
    @demands[client].urgency -= fall
    if server_count == 1 {
      @worth[server_sum] -= fall
    } else if server_count == 0 {
      for site in sites { @worth[site] -= fall }
    }
  }

  @work += @demands.size
}

fn Trading.choose(edit self, site: Size) {
  proved require @is_sound() and site < @worth.size and @chosen.size < @coverage.room
  claim @is_sound()

  for done, client in @coverage.clients_of[site] {
    invariant @has_right_sizes()
    invariant every other, demand in @demands {
      demand.counts(
        @coverage.sites_of[other],
        if @coverage.clients_of[site][..done].has(other) { @chosen + [site] } else { @chosen },
      )
    }

    @change_others_worth(site, client, -1)
    @demands[client].server_count += 1
    @demands[client].server_sum += site
  }

  @chosen.push(site)
  @unserved.retain(client => @demands[client].server_count == 0)
}

// Drops the chosen site that's at this position, and returns it.
fn Trading.drop(edit self, at: Size) -> Size {
  proved require @is_sound() and at < @chosen.size
  claim @is_sound() and @chosen.size == old @chosen.size - 1
  claim @unserved.size >= old @unserved.size

  site = @chosen.remove(at)
  for done, client in @coverage.clients_of[site] {
    invariant @has_right_sizes() and @lists_unserved()
    invariant every other, demand in @demands {
      demand.counts(
        @coverage.sites_of[other],
        if @coverage.clients_of[site][..done].has(other) { @chosen } else { old @chosen },
      )
    }

    @demands[client].server_count -= 1
    @demands[client].server_sum -= site
    @change_others_worth(site, client, 1)
    if @demands[client].server_count == 0 { @unserved.push(client) }
  }

  @dropped_at[site] = @trades
  site
}

// Other sites are worth less for this client once `site` is chosen, and more once it's dropped. The
// client's demand must not be counting `site`.
fn Trading.change_others_worth(edit self, site: Size, client: Size, sign: Int) {
  Demand { urgency, server_count, server_sum } = @demands[client]
  @work += 4
  if server_count == 1 {
    @worth[server_sum] += sign * urgency
  } else if server_count == 0 {
    for other in @coverage.sites_of[client] {
      if other != site { @worth[other] += sign * urgency }
    }

    @work += @coverage.sites_of[client].size
  }
}

// All that's kept about the chosen sites is up to date. This leaves out their worth, which only
// steers the search.
pub spec fn Trading.is_sound(self) -> Bool {
  @coverage.is_sound()
    and @coverage.room > 0
    and @has_right_sizes()
    and @chosen.size <= @coverage.room
    and (every site in @chosen { site < @coverage.clients_of.size })
    and (every client, demand in @demands { demand.counts(@coverage.sites_of[client], @chosen) })
    and @lists_unserved()
}

spec fn Trading.has_right_sizes(self) -> Bool {
  @demands.size == @coverage.sites_of.size
    and @worth.size == @coverage.clients_of.size
    and @dropped_at.size == @coverage.clients_of.size
}

spec fn Trading.lists_unserved(self) -> Bool {
  (every client in @unserved { client < @demands.size }) and every client, demand in @demands {
    if demand.server_count == 0 { @unserved.has(client) }
  }
}

// It counts the chosen sites that are allowed to serve its client.
spec fn Demand.counts(self, allowed: [Size], chosen: [Size]) -> Bool {
  @server_count == chosen.count(site => allowed.has(site))
    and @server_sum == chosen.sum(site => if allowed.has(site) { site } else { 0 })
}
