// Serving every client from a limited number of sites is the set cover problem, in which costs play
// no part. This is its input, which leaves out the clients that a fixed site can serve.

import ../choices { is_rising_below }
import ../problems { Problem, barred }
import ../validity

pub data Coverage {
  room: Size,                    // How many sites may be opened beside the fixed ones.
  clients_of: List<List<Size>>,  // For each site, the clients that it may serve.
  sites_of: List<List<Size>>,    // For each client, the sites that may serve it.
}

// The sites keep their numbers. The clients get new ones, and those with fewest sites come first.
pub fn Coverage.new(problem: Problem, clients: [Int]) -> Coverage {
  proved require every client in clients { 0 <= client < problem.weights.size }
  claim never panics
  claim result.is_sound() and result.describes(problem, clients)

  var sites_of = allowed_sites(problem, clients)
  prove every number, sites in sites_of { sites.size > 0 } by {
    validity.some_site_serves(problem, clients[number])
  }

  sites_of.sort_by_int(sites => sites.size)
  clients_of = inverted(sites_of, problem.sites.size)

  Coverage {
    room: problem.max_open - problem.sites.count(site => site.is_fixed),
    clients_of,
    sites_of,
  }
}

// For each of the clients, the sites that may serve it.
fn allowed_sites(problem: Problem, clients: [Int]) -> List<List<Size>> {
  proved require every client in clients { 0 <= client < problem.weights.size }
  claim result.size == clients.size
  claim every number, sites in result {
    lists_allowed(sites, problem, clients[number], problem.sites.size)
  }

  var sites_of = List.filled(clients.size, List<Size>())
  for site in 0..problem.sites.size {
    invariant every i, sites in sites_of { lists_allowed(sites, problem, clients[i], site) }

    for number, client in clients {
      if problem.allowed_cost(site, client) != barred { sites_of[number].push(site) }
    }
  }

  sites_of
}

// For each site, the clients that list it.
fn inverted(sites_of: [List<Size>], site_count: Size) -> List<List<Size>> {
  proved require every sites in sites_of { is_rising_below(sites, site_count) }
  claim result.size == site_count
  claim every site, clients in result { lists_clients(clients, sites_of, site, sites_of.size) }

  var clients_of = List.filled(site_count, List<Size>())
  for client, sites in sites_of {
    for done, site in sites {
      invariant every other, clients in clients_of {
        lists_clients(
          clients,
          sites_of,
          other,
          if sites[..done].has(other) { client + 1 } else { client },
        )
      }

      clients_of[site].push(client)
    }
  }

  clients_of
}

// The two tables agree, and every client has a site.
pub spec fn Coverage.is_sound(self) -> Bool {
  (every sites in @sites_of { sites.size > 0 and is_rising_below(sites, @clients_of.size) })
    and every site, clients in @clients_of {
      lists_clients(clients, @sites_of, site, @sites_of.size)
    }
}

// It has these clients of the problem and no others, in any order.
pub spec fn Coverage.describes(self, problem: Problem, clients: [Int]) -> Bool {
  @room == problem.max_open - problem.sites.count(site => site.is_fixed)
    and @clients_of.size == problem.sites.size
    and @sites_of.size == clients.size
    and (every sites in @sites_of {
      any client in clients { lists_allowed(sites, problem, client, problem.sites.size) }
    })
    and every client in clients {
      any sites in @sites_of { lists_allowed(sites, problem, client, problem.sites.size) }
    }
}

// These sites fit in the room, and serve every client.
pub spec fn Coverage.is_cover(self, cover: [Size]) -> Bool {
  cover.size <= @room
    and (every site in cover { site < @clients_of.size })
    and meets_all(cover, @sites_of)
}

pub spec fn Coverage.has_no_cover(self) -> Bool {
  every cover: List<Size> { not @is_cover(cover) }
}

// The cover has a site from each of the lists.
pub spec fn meets_all(cover: [Size], needs: [List<Size>]) -> Bool {
  every sites in needs {
    any site in sites { cover.has(site) }
  }
}

// These are the sites, among the first `count`, that may serve the client.
pub spec fn lists_allowed(sites: [Size], problem: Problem, client: Int, count: Int) -> Bool {
  0 <= client < problem.weights.size
    and count <= problem.sites.size
    and is_rising_below(sites, count)
    and every site in 0..count { sites.has(site) == (problem.costs[site][client] != barred) }
}

// These are the clients, among the first `count`, that list the site.
spec fn lists_clients(clients: [Size], sites_of: [List<Size>], site: Int, count: Int) -> Bool {
  count <= sites_of.size
    and is_rising_below(clients, count)
    and every client in 0..count { clients.has(client) == sites_of[client].has(site) }
}
