// Searches all the ways to serve every client, one step at a time. It's slow to find an answer to a
// large problem, but it can show that there's none.

import ./coverage { Coverage }

pub type Progress = searching | found(List<Size>) | impossible

type Status = undecided | chosen | ruled_out

// Each site is first tried as chosen, and then as ruled out.
pub type Exhaustive {
  coverage: read Coverage,
  status: List<Status>,
  decided: List<Size> = [],    // In the order that they were decided.
  server_counts: List<Int>,    // For each client, how many chosen sites may serve it.
  pub readonly work: Int = 0,  // Roughly how many list items it has looked at.
}

pub fn Exhaustive.new(coverage: Coverage) -> Exhaustive {
  Exhaustive {
    coverage,
    status: List.filled(coverage.clients_of.size, Status.undecided),
    server_counts: List.filled(coverage.sites_of.size, 0),
  }
}

pub fn Exhaustive.step(edit self) -> Progress {
  @work += @status.size + @server_counts.size
  chosen = @decided.filter(site => @status[site] == :chosen)

  // For each unserved client, the sites that could still serve it.
  var needs = List<List<Size>>()
  for client, sites in @coverage.sites_of {
    if @server_counts[client] > 0 { continue }
    needs.push(sites.filter(site => @status[site] == :undecided))
    @work += 4 * sites.size
  }

  if needs.is_empty() { return :found(chosen) }
  site = next_site(needs, @status.size, @coverage.room - chosen.size) else return @backtrack()
  @decided.push(site)
  @status[site] = :chosen
  for client in @coverage.clients_of[site] { @server_counts[client] += 1 }
  :searching
}

// Rules out the latest chosen site, and forgets the decisions that followed it.
fn Exhaustive.backtrack(edit self) -> Progress {
  while @decided.pop() is some(site) {
    if @status[site] == :chosen {
      @decided.push(site)
      @status[site] = :ruled_out
      for client in @coverage.clients_of[site] { @server_counts[client] -= 1 }
      return :searching
    }

    @status[site] = :undecided
  }

  :impossible
}

// Returns the most useful site of the client that has fewest, or none if `room` more sites surely
// can't meet all the needs.
fn next_site(needs: [List<Size>], site_count: Size, room: Int) -> Size? {
  if count_apart(needs, site_count) > room { return none }

  var reach = List.filled(site_count, 0)
  for sites in needs {
    for site in sites { reach[site] += 1 }
  }

  if room * (try reach.max()) < needs.size { return none }
  hardest = try needs.min_by(sites => sites.size)
  try hardest.max_by(site => reach[site])
}

// Counts some clients of which no two share a site, so that each needs one of its own.
fn count_apart(needs: [List<Size>], site_count: Size) -> Int {
  var is_taken = List.filled(site_count, false), count = 0
  for sites in needs {
    if sites.any(site => is_taken[site]) { continue }
    count += 1
    for site in sites { is_taken[site] = true }
  }

  count
}
