// Why the exhaustive search misses no cover.

part of exhaustive

spec fn is_chosen(site: Int, status: [Status]) -> Bool {
  0 <= site < status.size and status[site] == :chosen
}

spec fn chosen_count(sites: [Size], status: [Status]) -> Int {
  sites.count(site => is_chosen(site, status))
}

spec fn Exhaustive.chosen_sites(self) -> [Size] {
  @decided.filter(site => is_chosen(site, @status))
}

spec fn Exhaustive.counts_servers(self) -> Bool {
  @coverage.is_sound()
    and @status.size == @coverage.clients_of.size
    and @server_counts.size == @coverage.needs.size
    and every client, need in @coverage.needs {
      @server_counts[client] == chosen_count(need.sites, @status)
    }
}

// The cover has each site that's chosen among the first `count` decisions.
spec fn follows(cover: [Size], decided: [Size], status: [Status], count: Int) -> Bool {
  require count <= decided.size

  every i in 0..count {
    if is_chosen(decided[i], status) { cover.has(decided[i]) }
  }
}

// The search has yet to pass this cover. It only rejects a site once it knows that no cover has
// that site along with those that were chosen before it.
spec fn is_ahead(cover: [Size], decided: [Size], status: [Status]) -> Bool {
  every i in 0..decided.size {
    if not is_chosen(decided[i], status) and cover.has(decided[i]) {
      not follows(cover, decided, status, i)
    }
  }
}

// No cover has all the chosen sites.
spec fn Exhaustive.is_dead_end(self) -> Bool {
  every cover: List<Size> {
    if @coverage.is_cover(cover) { not follows(cover, @decided, @status, @decided.size) }
  }
}

spec fn is_undecided(site: Int, status: [Status]) -> Bool {
  0 <= site < status.size and status[site] == :undecided
}

// What's left of a need: nothing if a chosen site meets it, and otherwise its undecided sites.
spec fn left_to_miss(need: Need, status: [Status], cover: [Size]) -> Int {
  is_met = chosen_count(need.sites, status) > 0
    or any site in need.sites { is_undecided(site, status) and cover.has(site) }
  if is_met { 0 } else { need.forfeit }
}

// They're the needs of the unserved clients among the first `count`, with just their undecided
// sites.
spec fn Exhaustive.lists_needs(self, needs: [Need], count: Int) -> Bool {
  0 <= count <= @coverage.needs.size
    and (every need in needs {
      every site in need.sites { is_undecided(site, @status) }
    })
    and every cover: List<Size> {
      missed(cover, needs)
        == @coverage.needs[..count].sum(need => left_to_miss(need, @status, cover))
    }
}

// It takes more than `room` sites to meet enough of the needs.
spec fn takes_more_than(needs: [Need], site_count: Int, room: Int, allowance: Int) -> Bool {
  every cover: List<Size> {
    if missed(cover, needs) <= allowance and every site in cover { site < site_count } {
      cover.size > room
    }
  }
}

spec fn reach_of(site: Int, needs: [Need]) -> Int {
  needs.sum(need => if need.sites.has(site) { need.forfeit } else { 0 })
}

spec fn taken_count(cover: [Size], is_taken: [Bool]) -> Int {
  cover.count(site => site < is_taken.size and is_taken[site])
}

proof fn count_after_change(sites: [Size], status: [Status], site: Int, now: Status) {
  require choices.has_no_repeats(sites), 0 <= site < status.size
  claim chosen_count(sites, status.with_item_at(site, now))
    == chosen_count(sites, status)
      + if sites.has(site) { Int(now == :chosen) - Int(status[site] == :chosen) } else { 0 }
}

// Sites have at least as much reach between them as the needs that they meet.
proof fn reach_adds_up(cover: [Size], needs: [Need]) {
  require every need in needs { need.forfeit > 0 }
  claim needs.sum(need => need.forfeit) - missed(cover, needs)
    <= cover.sum(site => reach_of(site, needs))

  if needs.size > 0 {
    spec earlier = needs[..needs.size - 1]
    reach_adds_up(cover, earlier)
  }
}

proof fn too_little_reach(needs: [Need], site_count: Size, room: Int, allowance: Int, most: Int) {
  require most >= 0, room * most < needs.sum(need => need.forfeit) - allowance
  require every need in needs { need.forfeit > 0 },
    every site in 0..site_count { reach_of(site, needs) <= most }
  claim takes_more_than(needs, site_count, room, allowance)

  prove every cover: List<Size> {
    if missed(cover, needs) <= allowance and every site in cover { site < site_count } {
      needs.sum(need => need.forfeit) - allowance <= most * cover.size
    }
  } by {
    reach_adds_up(cover, needs)
    sum_bounds(cover, site => reach_of(site, needs), 0, most)
  }
}

// If the needs with no sites are within the allowance and the others aren't, a site can help.
proof fn some_reach(needs: [Need], site_count: Size, allowance: Int) {
  require every need in needs { need.is_sound(site_count) }
  require needs.filter(need => need.sites.is_empty()).sum(need => need.forfeit)
    <= allowance
    < needs.sum(need => need.forfeit)
  claim any site in 0..site_count { reach_of(site, needs) > 0 }
  claim every need in needs {
    if need.forfeit > allowance { need.sites.size > 0 }
  }

  prove every need in needs {
    if need.sites.size > 0 { reach_of(need.sites[0], needs) > 0 }
  }
}

proof fn chosen_sites_cover(search: Exhaustive, needs: [Need], chosen: [Size]) {
  require search.is_sound(), search.lists_needs(needs, search.server_counts.size)
  require every need in needs { need.forfeit > 0 }
  require chosen == search.chosen_sites(),
    needs.sum(need => need.forfeit) <= search.coverage.allowance
  claim search.coverage.is_cover(chosen)

  prove every site: Size { chosen.has(site) == is_chosen(site, search.status) }

  sum_same(
    search.coverage.needs,
    need => if meets(chosen, need) { 0 } else { need.forfeit },
    need => left_to_miss(need, search.status, chosen),
  )
}

// A cover with all the chosen sites would have to meet the needs with its undecided ones.
proof fn dead_end(search: Exhaustive, needs: [Need]) {
  require search.is_sound(), search.lists_needs(needs, search.server_counts.size)
  require takes_more_than(
    needs,
    search.status.size,
    search.coverage.room - search.chosen_sites().size,
    search.coverage.allowance,
  )
  claim search.is_dead_end()

  prove every cover: List<Size> {
    if search.coverage.is_cover(cover)
        and follows(cover, search.decided, search.status, search.decided.size) {
      false
    }
  } by {
    spec rest = cover.filter(site => is_undecided(site, search.status))
    spec kept = cover.filter(site => not is_undecided(site, search.status))
    prove every site in cover { search.status[site] != :rejected }
    prove every need in search.coverage.needs {
      if meets(cover, need) { left_to_miss(need, search.status, rest) == 0 }
    }

    sum_le(
      search.coverage.needs,
      need => left_to_miss(need, search.status, rest),
      need => if meets(cover, need) { 0 } else { need.forfeit },
    )
    prove missed(rest, needs) <= missed(cover, search.coverage.needs)
    pigeonhole(search.chosen_sites(), site => site, kept)
    prove rest.size + kept.size == cover.size
    prove rest.size > search.coverage.room - search.chosen_sites().size
  }
}

proof fn choosing_is_sound(before: Exhaustive, after: Exhaustive, site: Size) {
  require before.is_sound(), site < before.status.size, before.status[site] == :undecided
  require before.chosen_sites().size < before.coverage.room, not before.coverage.ruled_out.has(site)
  require after.counts_servers(), after.coverage == before.coverage
  require after.decided == before.decided + [site],
    after.status == before.status.with_item_at(site, :chosen)
  claim after.is_sound()

  prove chosen_count(before.decided, after.status) == chosen_count(before.decided, before.status)
  prove after.chosen_sites().size == before.chosen_sites().size + 1
}

proof fn rejecting_is_sound(before: Exhaustive, after: Exhaustive, site: Size) {
  require before.is_sound(),
    before.is_dead_end(),
    before.decided.last() == site,
    is_chosen(site, before.status)
  require after.counts_servers(), after.coverage == before.coverage
  require after.decided == before.decided,
    after.status == before.status.with_item_at(site, :rejected)
  claim after.is_sound()

  count_after_change(before.decided, before.status, site, :rejected)
  prove after.chosen_sites().size <= before.chosen_sites().size
}

proof fn forgetting_is_sound(before: Exhaustive, after: Exhaustive, site: Size) {
  require before.is_sound(), before.is_dead_end(), before.decided == after.decided + [site]
  require site < before.status.size, not is_chosen(site, before.status)
  require after.coverage == before.coverage, after.server_counts == before.server_counts
  require after.status == before.status.with_item_at(site, :undecided)
  claim after.is_sound() and after.is_dead_end()

  prove every other: Size {
    is_chosen(other, after.status) == is_chosen(other, before.status)
  }

  prove chosen_count(after.decided, after.status) == chosen_count(after.decided, before.status)
  prove after.chosen_sites().size == before.chosen_sites().size
}
