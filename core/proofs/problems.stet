// Why checking the stored table is the same as checking what the user gave.

part of problems

// It's the client's dearest cost among the first `count` sites, or none if they're all barred.
spec fn is_largest(largest: Int?, costs: [List<Int>], client: Int, count: Int) -> Bool {
  require count <= costs.size

  (largest else 0) == dearest_entry(costs, client, count)
    and (largest is none) == every site in 0..count { costs[site].get(client) == barred }
}

spec fn given_cost(stored: Int) -> Int? {
  if stored == barred { none } else { stored }
}

proof fn table_matches_clients(
  sites: [Site],
  clients: [Client],
  limits: Limits,
  weights: [Int],
  prices: [Int?],
  costs: [List<Int>],
) {
  require costs.size == sites.size, has_entries_in_range(weights, costs), limits_fit(sites, limits)
  require clients.size == weights.size,
    prices.size == weights.size,
    every client in 0..clients.size {
      clients[client].weight == weights[client]
        and clients[client].outside_price == prices[client]
        and clients[client].costs.size == sites.size
        and every site in 0..sites.size {
          clients[client].costs[site] == given_cost(costs[site][client])
        }
    }

  claim is_valid(sites, clients, limits)
    == (is_usable(sites, weights, prices, costs)
      and keeps_limit(weights, prices, costs, limits.max_unserved_weight))

  prove every client in 0..weights.size {
    dearest(clients[client].costs) == dearest_entry(costs, client, costs.size)
  }

  prove clients.sum(client => dearest_bill(client))
    == worst_service(weights, prices, costs, weights.size)
  prove clients.sum(client => if client.outside_price is none { 0 } else { client.weight })
    == priced_weight(weights, prices, weights.size)

  prove clients.sum(client => if can_only_go_outside(client) { client.weight } else { 0 })
    == unreachable_weight(weights, prices, costs, weights.size)
}
