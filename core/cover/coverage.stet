// Serving every client from a limited number of sites is the set cover problem, in which costs play
// no part. This is its input, which leaves out the clients that a fixed site can serve.

import ../problems { Problem, barred }

pub data Coverage {
  room: Size,                    // How many sites may be opened beside the fixed ones.
  clients_of: List<List<Size>>,  // For each site, the clients that it may serve.
  sites_of: List<List<Size>>,    // For each client, the sites that may serve it.
}

// The sites keep their numbers. The clients get new ones, and those with fewest sites come first.
pub fn Coverage.new(problem: Problem, clients: [Int]) -> Coverage {
  var sites_of = List.filled(clients.size, List<Size>())
  for site, row in problem.costs {
    for number, client in clients {
      if row[client] != barred { sites_of[number].push(site) }
    }
  }

  sites_of.sort_by_int(sites => sites.size)
  var clients_of = List.filled(problem.sites.size, List<Size>())
  for client, sites in sites_of {
    for site in sites { clients_of[site].push(client) }
  }

  Coverage {
    room: problem.max_open - problem.sites.count(site => site.is_fixed),
    clients_of,
    sites_of,
  }
}
