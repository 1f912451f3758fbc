// Why checking the stored table is the same as checking what the user gave.

part of problems

// It's the client's dearest cost among the first `count` sites, or none if they're all barred.
spec fn is_largest(largest: Int?, costs: [List<Int>], client: Int, count: Int) -> Bool {
  require count <= costs.size

  (largest else 0) == dearest_entry(costs, client, count)
    and (largest is none) == every site in 0..count { costs[site].get(client) == barred }
}

spec fn given_cost(stored: Int) -> Int? {
  if stored == barred { none } else { stored }
}

proof fn table_matches_clients(
  sites: [Site],
  clients: [Client],
  limits: Limits,
  weights: [Int],
  prices: [Int?],
  costs: [List<Int>],
) {
  require costs.size == sites.size, has_entries_in_range(weights, costs), limits_fit(sites, limits)
  require clients.size == weights.size,
    prices.size == weights.size,
    every client in 0..clients.size {
      clients[client].weight == weights[client]
        and clients[client].outside_price == prices[client]
        and clients[client].costs.size == sites.size
        and every site in 0..sites.size {
          clients[client].costs[site] == given_cost(costs[site][client])
        }
    }

  claim is_valid(sites, clients, limits)
    == (is_usable(sites, weights, prices, costs)
      and keeps_limit(weights, prices, costs, limits.max_unserved_weight))

  prove every client in 0..weights.size {
    dearest(clients[client].costs) == dearest_entry(costs, client, costs.size)
  }

  prove clients.sum(client => dearest_bill(client))
    == worst_service(weights, prices, costs, weights.size)
  prove clients.sum(client => if client.outside_price is none { 0 } else { client.weight })
    == priced_weight(weights, prices, weights.size)

  prove clients.sum(client => if can_only_go_outside(client) { client.weight } else { 0 })
    == unreachable_weight(weights, prices, costs, weights.size)
}

// The table is the problem's, but the sites that aren't open are barred from every client.
spec fn bars_closed_sites(problem: Problem, is_open: [Bool], costs: [List<Int>]) -> Bool {
  is_open.size == problem.sites.size and costs.size == is_open.size and every site, row in costs {
    row.size == problem.weights.size and every client, cost in row {
      cost == if is_open[site] { problem.costs[site][client] } else { barred }
    }
  }
}

// So checking that table is the same as asking whether the open sites serve enough clients.
proof fn barring_matches_closing(problem: Problem, is_open: [Bool], costs: [List<Int>]) {
  require bars_closed_sites(problem, is_open, costs)

  spec (weights, prices) = (problem.weights, problem.outside_prices)
  claim has_entries_in_range(weights, costs)
  claim rules.serves_enough(problem, is_open)
    == (is_usable(problem.sites, weights, prices, costs)
      and keeps_limit(weights, prices, costs, problem.max_unserved_weight))

  prove has_entries_in_range(weights, problem.costs)
  barring_shrinks_bills(problem, is_open, costs, weights.size)
  prove every client in 0..weights.size {
    rules.is_unserved(problem, is_open, client) != is_reachable(prices, costs, client, costs.size)
  }

  prove is_usable(problem.sites, weights, prices, costs) == every client in 0..weights.size {
    prices[client] is not none or is_reachable(prices, costs, client, costs.size)
  }
}

proof fn barring_shrinks_bills(problem: Problem, is_open: [Bool], costs: [List<Int>], count: Int) {
  require bars_closed_sites(problem, is_open, costs), 0 <= count <= problem.weights.size
  decreases count
  claim worst_service(problem.weights, problem.outside_prices, costs, count)
    <= worst_service(problem.weights, problem.outside_prices, problem.costs, count)

  if count > 0 {
    barring_shrinks_bills(problem, is_open, costs, count - 1)
    prove problem.weights[count - 1] >= 0
    prove dearest_entry(costs, count - 1, costs.size)
      <= dearest_entry(problem.costs, count - 1, costs.size)
  }
}

// The type's claim on the sites that are ruled out, in the terms of the rules.
internal proof fn ruled_out_sites_do_nothing(problem: Problem) {
  claim every site in 0..problem.sites.size {
    if problem.is_ruled_out[site] {
      not problem.sites[site].is_fixed and every client in 0..problem.weights.size {
        rules.allowed_cost(problem, site, client) == barred
      }
    }
  }
}
