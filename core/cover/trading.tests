import ./coverage { Need }

test "each site's worth stays equal to a recount" (seed: Int) {
  var rng = random.new(seed)
  sites_of: List<List<Size>> = List.filled_by(
    20,
    _ => rng.sample([0, 1, 2, 3, 4, 5, 6, 7], 1 + rng.below(4)).map(site => Size(site)),
  )
  clients_of: List<List<Size>> = List.filled_by(8, site => {
    var clients = List<Size>()
    for client, sites in sites_of {
      if sites.has(site) { clients.push(client) }
    }

    clients
  })

  allowance = each(0, 5, 1_000_000_000_000_000)
  needs = sites_of.map(sites => Need { sites, forfeit: 1 + rng.below(2 * allowance + 1) })
  coverage = Coverage { room: 1 + rng.below(6), allowance, clients_of, needs }
  var trading = Trading.new(coverage, each(Style.all))
  trading.start_from(
    rng.sample([0, 1, 2, 3, 4, 5, 6, 7], rng.below(coverage.room + 1)).map(site => Size(site))
  )
  for _ in 0..200 {
    if trading.step() is some(cover) {
      missed = needs.filter(need => not need.sites.any(site => cover.has(site)))
      expect cover.size <= coverage.room and missed.sum(need => need.forfeit) <= allowance
      return
    }

    for site, clients in clients_of {
      rivals = trading.chosen.filter(other => other != site)
      its_own = clients.filter(client => not sites_of[client].any(other => rivals.has(other)))
      expect trading.worth[site] == its_own.sum(client => trading.standings[client].urgency)
    }
  }
}
