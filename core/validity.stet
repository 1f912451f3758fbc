// Which problems are valid, first in the user's terms and then in those of the stored table. The
// claims are written in these terms, and no code runs them.

import ./problems { Client, Limits, Site, barred, max_amount }

// The problems that README.md says are accepted.
pub spec fn is_valid(sites: [Site], clients: [Client], limits: Limits) -> Bool {
  limits_fit(sites, limits)
    and (every client in clients {
      client.weight >= 0
        and client.costs.size == sites.size
        and (client.outside_price is not none or any cost in client.costs { cost is not none })
        and every cost in client.costs { magnitude(cost else 0) <= max_amount }
        and magnitude(client.outside_price else 0) <= max_amount
    })
    and worst_opening(sites) + clients.sum(client => dearest_bill(client)) <= max_amount
    and clients.sum(client => if client.outside_price is none { 0 } else { client.weight })
      <= max_amount
    and (if limits.max_unserved_weight is some(limit) {
      clients.sum(client => if can_only_go_outside(client) { client.weight } else { 0 }) <= limit
    })
}

pub spec fn can_only_go_outside(client: Client) -> Bool {
  client.outside_price is some(price) and every given in client.costs {
    if given is some(cost) { cost > price }
  }
}

// Its price counts as one more of its costs.
pub spec fn dearest_bill(client: Client) -> Int {
  client.weight * max(dearest(client.costs), magnitude(client.outside_price else 0))
}

// The clients have these weights and prices, and the costs that the function gives.
pub spec fn spells_out(
  clients: [Client],
  site_count: Size,
  weights: [Int],
  prices: [Int?]?,
  cost_of: fn(Size, Size) -> Int?,
) -> Bool {
  clients.size == weights.size
    and clients.size <= Size.max_items()
    and (if prices is some(given) { given.size == clients.size })
    and every client in 0..clients.size {
      clients[client].weight == weights[client]
        and clients[client].outside_price
          == (if prices is some(given) { given[client] } else { none })
        and clients[client].costs.size == site_count
        and every site in 0..site_count { clients[client].costs[site] == cost_of(site, client) }
    }
}

pub spec fn limits_fit(sites: [Site], limits: Limits) -> Bool {
  least = max(limits.min_open, sites.count(site => site.is_fixed))
  least <= sites.size and least <= (limits.max_open else least)
}

// The largest of a client's costs, with signs ignored.
pub spec fn dearest(costs: [Int?]) -> Int {
  claim result >= 0
  claim every cost in costs { magnitude(cost else 0) <= result }
  claim result == 0 or any cost in costs { magnitude(cost else 0) == result }

  if costs.size == 0 { return 0 }
  max(dearest(costs[..costs.size - 1]), magnitude(costs[costs.size - 1] else 0))
}

pub spec fn magnitude(amount: Int) -> Int { max(amount, -amount) }

pub spec fn worst_opening(sites: [Site]) -> Int {
  claim result >= 0

  sites.sum(site => magnitude(site.opening_cost))
}

// What the rest of the package relies on in a stored table.
pub spec fn is_usable(sites: [Site], weights: [Int], prices: [Int?], costs: [List<Int>]) -> Bool {
  opaque

  has_entries_in_range(weights, costs)
    and prices.size == weights.size
    and (every price in prices { magnitude(price else 0) <= max_amount })
    and (every client in 0..weights.size {
      prices[client] is not none or any site in 0..costs.size { costs[site][client] != barred }
    })
    and worst_opening(sites) + worst_service(weights, prices, costs, weights.size) <= max_amount
    and priced_weight(weights, prices, weights.size) <= max_amount
}

// A site that's ruled out isn't fixed, and is barred from every client.
pub spec fn bars_ruled_out(sites: [Site], is_ruled_out: [Bool], costs: [List<Int>]) -> Bool {
  opaque

  is_ruled_out.size == sites.size and costs.size == sites.size and every site in 0..sites.size {
    if is_ruled_out[site] {
      not sites[site].is_fixed and every cost in costs[site] { cost == barred }
    }
  }
}

pub spec fn has_entries_in_range(weights: [Int], costs: [List<Int>]) -> Bool {
  (every weight in weights { weight >= 0 }) and every row in costs {
    row.size == weights.size
      and every cost in row { cost == barred or magnitude(cost) <= max_amount }
  }
}

// The largest cost that the first `count` sites have for a client, with signs ignored.
pub spec fn dearest_entry(costs: [List<Int>], client: Int, count: Int) -> Int {
  require count <= costs.size
  decreases count
  claim result >= 0
  claim every site in 0..count { magnitude(entry(costs, site, client)) <= result }
  claim result == 0 or any site in 0..count { magnitude(entry(costs, site, client)) == result }

  if count <= 0 { return 0 }
  max(dearest_entry(costs, client, count - 1), magnitude(entry(costs, count - 1, client)))
}

// It's 0 for a barred pair.
pub spec fn entry(costs: [List<Int>], site: Int, client: Int) -> Int {
  require 0 <= site < costs.size

  if 0 <= client < costs[site].size and costs[site][client] != barred {
    costs[site][client]
  } else {
    0
  }
}

// The sum of the first `count` clients' dearest bills.
pub spec fn worst_service(weights: [Int], prices: [Int?], costs: [List<Int>], count: Int) -> Int {
  require count <= weights.size, count <= prices.size

  range_list(0, count).sum(
    client => weights[client]
      * max(dearest_entry(costs, client, costs.size), magnitude(prices[client] else 0))
  )
}

// The weight of the clients, among the first `count`, that have a price.
pub spec fn priced_weight(weights: [Int], prices: [Int?], count: Int) -> Int {
  require count <= weights.size, count <= prices.size

  range_list(0, count).sum(client => if prices[client] is none { 0 } else { weights[client] })
}

// One of the first `count` sites is allowed to serve the client.
pub spec fn is_reachable(prices: [Int?], costs: [List<Int>], client: Int, count: Int) -> Bool {
  require 0 <= client < prices.size, count <= costs.size

  any site in 0..count {
    client < costs[site].size
      and costs[site][client] != barred
      and costs[site][client] <= (prices[client] else barred)
  }
}

// The weight of the priced clients, among the first `count`, that no site is allowed to serve.
pub spec fn unreachable_weight(
  weights: [Int],
  prices: [Int?],
  costs: [List<Int>],
  count: Int,
) -> Int {
  require count <= weights.size, count <= prices.size

  range_list(0, count)
    .sum(client => if prices[client] is none or is_reachable(prices, costs, client, costs.size) {
      0
    } else {
      weights[client]
    })
}

// With every site open, the unserved weight is within the limit.
pub spec fn keeps_limit(weights: [Int], prices: [Int?], costs: [List<Int>], limit: Int?) -> Bool {
  require prices.size == weights.size

  if limit is some(most) {
    unreachable_weight(weights, prices, costs, weights.size) <= most
  }
}
