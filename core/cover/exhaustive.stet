// Searches all the ways to serve enough clients, one step at a time. It's slow to find an answer to
// a large problem, but it can show that there's none.

part proofs/exhaustive

import ../choices
import ../problems { max_amount }
import ./coverage { Coverage, Need, meets, missed }
import ./tallies

pub type Progress = searching | found(List<Size>) | impossible

type Status = undecided | chosen | rejected

// Each site is first tried as chosen, and then as rejected.
pub type Exhaustive {
  pub readonly coverage: read Coverage,
  status: List<Status>,
  decided: List<Size> = [],    // In the order that they were decided.
  server_counts: List<Int>,    // For each client, how many chosen sites may serve it.
  pub readonly work: Int = 0,  // Roughly how many list items it has looked at.
}

pub fn Exhaustive.new(coverage: Coverage) -> Exhaustive {
  proved require coverage.is_sound()
  claim result.is_sound() and result.coverage == coverage and result.work == 0

  Exhaustive {
    coverage,
    status: List.filled(coverage.clients_of.size, Status.undecided),
    server_counts: List.filled(coverage.needs.size, 0),
  }
}

pub fn Exhaustive.step(edit self) -> Progress {
  proved require @is_sound()
  claim never panics except [tallies.overflowed]
  claim terminates
  claim @coverage == old @coverage and @work >= old @work + @coverage.needs.size
  claim match result {
    :searching => @is_sound()
    :found(sites) => @coverage.is_cover(sites)
    :impossible => @coverage.has_no_cover()
  }

  tallies.add(edit @work, @status.size + @server_counts.size)
  chosen = @decided.filter(site => @status[site] == :chosen)
  needs = @needs()
  if total_forfeit(needs) <= @coverage.allowance {
    proof chosen_sites_cover(self, needs, chosen)
    return :found(chosen)
  }

  site = next_site(needs, @status.size, @coverage.room - chosen.size, @coverage.allowance) else {
    proof dead_end(self, needs)
    return @backtrack()
  }

  @choose(site)
  :searching
}

// For each unserved client, the sites that could still serve it.
fn Exhaustive.needs(edit self) -> List<Need> {
  proved require @is_sound()
  claim never panics except [tallies.overflowed]
  claim @work >= old @work
  claim @lists_needs(result, @server_counts.size)
  claim every need in result { need.is_sound(@status.size) }
  claim every need in result { @coverage.avoids_ruled_out(need.sites) }

  var needs = List<Need>()
  for client, need in @coverage.needs {
    invariant @lists_needs(needs, client) and every found in needs { found.is_sound(@status.size) }

    if @server_counts[client] > 0 { continue }
    sites = need.sites.filter(site => @status[site] == :undecided)
    needs.push(Need { sites, forfeit: need.forfeit })
    tallies.add(edit @work, 4 * need.sites.size)
  }

  needs
}

fn Exhaustive.choose(edit self, site: Size) {
  proved require @is_sound() and site < @status.size and @status[site] == :undecided
  proved require @chosen_sites().size < @coverage.room and not @coverage.ruled_out.has(site)
  claim never panics
  claim @is_sound()

  spec before = self
  @decided.push(site)
  @set_status(site, :chosen, 1)
  proof choosing_is_sound(before, self, site)
}

// Rejects the latest chosen site, and forgets the decisions that followed it.
fn Exhaustive.backtrack(edit self) -> Progress {
  proved require @is_sound() and @is_dead_end()
  claim never panics
  claim terminates
  claim if result is :impossible {
    @coverage.has_no_cover()
  } else {
    result is :searching and @is_sound()
  }

  while @decided.last() is some(site) {
    // No cover has all the chosen sites. If it comes to none being chosen, there's no cover at all.
    invariant @is_sound() and @is_dead_end()

    spec before = self
    if @status[site] == :chosen {
      @set_status(site, :rejected, -1)
      proof rejecting_is_sound(before, self, site)
      return :searching
    }

    _ = @decided.pop()
    @status[site] = :undecided
    proof forgetting_is_sound(before, self, site)
  }

  :impossible
}

fn Exhaustive.set_status(edit self, site: Size, status: Status, change: Int) {
  proved require @counts_servers() and site < @status.size
  proved require change == Int(status == :chosen) - Int(@status[site] == :chosen)
  claim never panics
  claim @counts_servers() and @status == (old @status).with_item_at(site, status)

  spec before = @server_counts
  @status[site] = status
  for done, client in @coverage.clients_of[site] {
    invariant every other in 0..before.size {
      @server_counts[other]
        == before[other] + if @coverage.clients_of[site][..done].has(other) { change } else { 0 }
    }

    @server_counts[client] += change
  }
}

// Returns a site to decide on, or none if `room` more sites surely can't meet enough of the needs.
fn next_site(needs: [Need], site_count: Size, room: Int, allowance: Int) -> Size? {
  proved require every need in needs { need.is_sound(site_count) }
  proved require 0 <= allowance < needs.sum(need => need.forfeit) and room >= 0
  claim never panics
  claim if result is some(site) {
    room > 0 and any need in needs { need.sites.has(site) }
  } else {
    takes_more_than(needs, site_count, room, allowance)
  }

  if count_apart(needs, site_count, allowance) > room { return none }
  if total_forfeit(needs.filter(need => need.sites.is_empty())) > allowance { return none }

  reach = reach_by_site(needs, site_count)
  proof some_reach(needs, site_count, allowance)
  widest = try reach.find_max_by(forfeit => forfeit)
  if reach[widest].checked_mul(room) is some(most) and most < total_forfeit(needs) - allowance {
    proof too_little_reach(needs, site_count, room, allowance, reach[widest])
    return none
  }

  // Of the clients that can't go unserved, the one with fewest sites leaves fewest ways to go on.
  hardest = needs.min_by(need => (need.forfeit <= allowance, need.sites.size)) else return widest
  if hardest.forfeit <= allowance { return widest }
  try hardest.sites.max_by(site => reach[site])
}

fn total_forfeit(needs: [Need]) -> i128 {
  claim never panics
  claim result == needs.sum(need => need.forfeit)

  needs.sum(need => i128(need.forfeit))
}

// For each site, the forfeits of the needs that it would meet.
fn reach_by_site(needs: [Need], site_count: Size) -> List<i128> {
  proved require every need in needs { need.is_sound(site_count) }
  claim never panics
  claim result.size == site_count
  claim every site in 0..site_count { result[site] == reach_of(site, needs) }

  var reach = List.filled(site_count, i128(0))
  for number, need in needs {
    invariant every other in 0..site_count {
      reach[other] == reach_of(other, needs[..number]) and 0 <= reach[other] <= number * max_amount
    }

    for done, site in need.sites {
      invariant every other in 0..site_count {
        reach[other]
          == reach_of(other, needs[..number])
            + if need.sites[..done].has(other) { need.forfeit } else { 0 }
      }

      reach[site] += need.forfeit
    }
  }

  reach
}

// Counts some clients that can't go unserved, and of which no two share a site, so that each needs
// one of its own.
fn count_apart(needs: [Need], site_count: Size, allowance: Int) -> Int {
  proved require every need in needs { need.is_sound(site_count) }
  claim never panics
  claim takes_more_than(needs, site_count, result - 1, allowance)

  var is_taken = List.filled(site_count, false), count = 0
  for need in needs {
    invariant every cover: List<Size> {
      if missed(cover, needs) <= allowance { count <= taken_count(cover, is_taken) }
    }

    if need.forfeit <= allowance or need.sites.any(site => is_taken[site]) { continue }

    count += 1
    spec before = is_taken
    for done, site in need.sites {
      invariant every other in 0..site_count {
        is_taken[other] == (before[other] or need.sites[..done].has(other))
      }

      is_taken[site] = true
    }
  }

  count
}

// Its lists agree with each other, and it has skipped no cover.
pub spec fn Exhaustive.is_sound(self) -> Bool {
  @counts_servers()
    and choices.has_no_repeats(@decided)
    and (every site in @decided { site < @status.size })
    and @coverage.avoids_ruled_out(@decided)
    and (every site in 0..@status.size { @decided.has(site) == (@status[site] != :undecided) })
    and @chosen_sites().size <= @coverage.room
    and every cover: List<Size> {
      if @coverage.is_cover(cover) { is_ahead(cover, @decided, @status) }
    }
}
