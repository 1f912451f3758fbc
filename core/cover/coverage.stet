// Serving enough clients from a limited number of sites is the partial set cover problem, in which
// costs play no part. This is its input, which leaves out the clients that a fixed site can serve.

import ../allowances
import ../choices { is_rising_below }
import ../problems { Problem, barred, max_amount }
import ../rules

// The sites that may serve a client, and its forfeit if none of them does (see allowances.stet).
pub data Need { sites: List<Size>, forfeit: Int }

pub data Coverage {
  room: Size,                    // How many sites may be opened beside the fixed ones.
  allowance: Int,                // The most that the unserved clients' forfeits may add up to.
  clients_of: List<List<Size>>,  // For each site, the clients that it may serve.
  needs: List<Need>,             // One for each client.
  // The sites that are ruled out. No need lists one, so only the proofs have to know of them.
  ruled_out: ProofOnly<List<Size>> = proof_only([]),
}

// The sites keep their numbers. The clients get new ones, and those with fewest sites come first.
pub fn Coverage.new(problem: Problem, clients: [Int]) -> Coverage {
  proved require every client in clients {
    0 <= client < problem.weights.size and problem.allowance.forfeits[client] > 0
  }

  claim never panics
  claim result.is_sound() and result.describes(problem, clients)

  var needs = needs_of(problem, clients)
  prove every number, need in needs {
    need.sites.size > 0 and need.is_sound(problem.sites.size)
  } by {
    allowances.some_site_serves(problem, clients[number])
  }

  spec unsorted = needs
  needs.sort_by_int(need => need.sites.size)
  prove every cover: List<Size> {
    missed(cover, needs) == missed_among(cover, problem, clients)
  } by {
    needs_match(cover, problem, clients, unsorted)
  }

  proof problems.ruled_out_sites_do_nothing(problem)
  clients_of = inverted(needs, problem.sites.size)

  Coverage {
    room: problem.max_open - problem.sites.count(site => site.is_fixed),
    allowance: problem.allowance.amount,
    clients_of,
    needs,
    ruled_out: proof_only(choices.sites_of(problem.is_ruled_out)),
  }
}

fn needs_of(problem: Problem, clients: [Int]) -> List<Need> {
  proved require every client in clients { 0 <= client < problem.weights.size }
  claim result.size == clients.size
  claim every number, need in result {
    lists_allowed(need.sites, problem, clients[number], problem.sites.size)
      and need.forfeit == problem.allowance.forfeits[clients[number]]
  }

  var needs = clients.map(client => Need { sites: [], forfeit: problem.allowance.forfeits[client] })
  for site, row in problem.costs {
    invariant every i, need in needs { lists_allowed(need.sites, problem, clients[i], site) }

    for number, client in clients {
      if problem.allows(row[client], client) { needs[number].sites.push(site) }
    }
  }

  needs
}

// For each site, the clients that list it.
fn inverted(needs: [Need], site_count: Size) -> List<List<Size>> {
  proved require every need in needs { is_rising_below(need.sites, site_count) }
  claim result.size == site_count
  claim every site, clients in result { lists_clients(clients, needs, site, needs.size) }

  var clients_of = List.filled(site_count, List<Size>())
  for client, need in needs {
    for done, site in need.sites {
      invariant every other, clients in clients_of {
        lists_clients(
          clients,
          needs,
          other,
          if need.sites[..done].has(other) { client + 1 } else { client },
        )
      }

      clients_of[site].push(client)
    }
  }

  clients_of
}

// The two tables agree, and every client has a site, and none that's ruled out.
pub spec fn Coverage.is_sound(self) -> Bool {
  0 <= @allowance <= max_amount
    and (every need in @needs { need.sites.size > 0 and need.is_sound(@clients_of.size) })
    and (every need in @needs { @avoids_ruled_out(need.sites) })
    and every site, clients in @clients_of { lists_clients(clients, @needs, site, @needs.size) }
}

pub spec fn Coverage.avoids_ruled_out(self, sites: [Size]) -> Bool {
  every site in sites { not @ruled_out.has(site) }
}

pub spec fn Need.is_sound(self, site_count: Int) -> Bool {
  is_rising_below(@sites, site_count) and 0 < @forfeit <= max_amount
}

// It has these clients of the problem and no others, in any order.
pub spec fn Coverage.describes(self, problem: Problem, clients: [Int]) -> Bool {
  @room == problem.max_open - problem.sites.count(site => site.is_fixed)
    and @allowance == problem.allowance.amount
    and @clients_of.size == problem.sites.size
    and (every site in 0..problem.sites.size { @ruled_out.has(site) == problem.is_ruled_out[site] })
    and @needs.size == clients.size
    and (every client in clients { 0 <= client < problem.weights.size })
    and every cover: List<Size> {
      missed(cover, @needs) == missed_among(cover, problem, clients)
    }
}

// The forfeits of these clients that no site of the cover may serve.
pub spec fn missed_among(cover: [Size], problem: Problem, clients: [Int]) -> Int {
  clients.sum(client => missed_of(cover, problem, client))
}

pub spec fn missed_of(cover: [Size], problem: Problem, client: Int) -> Int {
  if not 0 <= client < problem.weights.size { return 0 }
  is_served = any site in cover {
    site < problem.sites.size and rules.allowed_cost(problem, site, client) != barred
  }

  if is_served { 0 } else { problem.allowance.forfeits[client] }
}

proof fn needs_match(cover: [Size], problem: Problem, clients: [Int], needs: [Need]) {
  require needs.size == clients.size,
    every i, need in needs {
      lists_allowed(need.sites, problem, clients[i], problem.sites.size)
        and need.forfeit == problem.allowance.forfeits[clients[i]]
    }

  claim missed(cover, needs) == missed_among(cover, problem, clients)

  prove every i, need in needs {
    missed_of(cover, problem, clients[i]) == if meets(cover, need) { 0 } else { need.forfeit }
  }
}

// These sites fit in the room, and serve enough clients.
pub spec fn Coverage.is_cover(self, cover: [Size]) -> Bool {
  cover.size <= @room
    and (every site in cover { site < @clients_of.size })
    and @avoids_ruled_out(cover)
    and missed(cover, @needs) <= @allowance
}

pub spec fn Coverage.has_no_cover(self) -> Bool {
  every cover: List<Size> { not @is_cover(cover) }
}

pub spec fn meets(cover: [Size], need: Need) -> Bool {
  any site in need.sites { cover.has(site) }
}

// The forfeits of the needs that the cover doesn't meet.
pub spec fn missed(cover: [Size], needs: [Need]) -> Int {
  needs.sum(need => if meets(cover, need) { 0 } else { need.forfeit })
}

// These are the sites, among the first `count`, that may serve the client.
pub spec fn lists_allowed(sites: [Size], problem: Problem, client: Int, count: Int) -> Bool {
  0 <= client < problem.weights.size
    and count <= problem.sites.size
    and is_rising_below(sites, count)
    and every site in 0..count {
      sites.has(site) == (rules.allowed_cost(problem, site, client) != barred)
    }
}

// These are the clients, among the first `count`, that list the site.
spec fn lists_clients(clients: [Size], needs: [Need], site: Int, count: Int) -> Bool {
  count <= needs.size
    and is_rising_below(clients, count)
    and every client in 0..count { clients.has(client) == needs[client].sites.has(site) }
}
