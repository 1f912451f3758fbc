// The question that a user asks: the sites, the clients, the cost table and the limits.

part proofs/problems

import ./allowances { Allowance }
import ./amounts
import ./rules
import ./validity {
  bars_ruled_out, can_only_go_outside, dearest, dearest_bill, dearest_entry, has_entries_in_range,
  is_reachable, is_usable, is_valid, keeps_limit, limits_fit, priced_weight, spells_out,
  unreachable_weight, worst_opening, worst_service,
}

// The most that a cost or a total can be, on either side of zero. It leaves room in an Int for the
// sums and differences of a few totals, so all the search's arithmetic is exact.
pub const max_amount = 1_000_000_000_000_000_000

// Stands in the table for a site that isn't allowed to serve a client. It's above every real cost,
// so the inner loops can compare with it and need no special case.
internal const barred = Int.max_value()

pub data Site { opening_cost: Int, is_fixed: Bool = false }

// A client has one cost for each site, which is paid once for each unit of its weight. A cost of
// none means that the site isn't allowed to serve it, and so does a cost above its outside price.
// That price is paid for each unit if no open site serves it. With none, it has to be served.
pub data Client { weight: Int = 1, costs: List<Int?>, outside_price: Int? = none }

// How many sites may be open, including the fixed ones, and how much weight may go unserved.
pub data Limits { min_open: Size = 0, max_open: Size? = none, max_unserved_weight: Int? = none }

// Where a case holds a number, it's a client's. The last three only come from ruling sites out, and
// there it's a site's.
pub type BadProblem =
  | negative_weight(Size)
  | wrong_cost_count(Size)
  | wrong_price_count
  | no_site_allowed(Size)
  | too_large
  | limits_conflict
  | negative_limit
  | limit_out_of_reach
  | no_such_site(Int)
  | fixed_site_ruled_out(Size)
  | too_few_sites_left

BadProblem is Shown {
  fn text(self) -> Text {
    match self {
      :negative_weight(client) => "client {client} has a negative weight"
      :wrong_cost_count(client) => "client {client} doesn't have exactly one cost for each site"
      :wrong_price_count => "outside_prices doesn't have exactly one entry for each client"
      :no_site_allowed(client) => "no site is allowed to serve client {client}"
      :too_large =>
        "a cost, a total or the priced clients' weight could pass 10^18, so use a larger unit"
      :limits_conflict => "no number of open sites fits the limits, the sites and the fixed sites"
      :negative_limit => "max_unserved_weight is negative"
      :limit_out_of_reach => "more than max_unserved_weight is unserved even with every site open"
      :no_such_site(site) => "there's no site {site} to rule out"
      :fixed_site_ruled_out(site) => "site {site} is fixed, so it can't be ruled out"
      :too_few_sites_left => "fewer than min_open sites would be left"
    }
  }
}

// Sites and clients are known by their positions in the lists that they were given in.
pub type Problem {
  pub readonly sites: List<Site>,
  pub readonly weights: List<Int>,
  pub readonly outside_prices: List<Int?>,
  pub readonly min_open: Size,
  pub readonly max_open: Size,
  pub readonly max_unserved_weight: Int?,
  pub readonly is_ruled_out: List<Bool>,  // One for each site.
  internal readonly allowance: Allowance,
  // One row for each site, because the search tries one site against all the clients. A site
  // that's ruled out is barred from them all.
  internal readonly costs: List<List<Int>>,
  // For each site that's ruled out, the row that it had. The others' are empty.
  set_aside: List<List<Int>>,
}
  where costs.size == sites.size,
    is_ruled_out.size == sites.size,
    set_aside.size == sites.size,
    outside_prices.size == weights.size,
    allowance.forfeits.size == weights.size,
    every row in costs { row.size == weights.size },
    every site, row in set_aside { not is_ruled_out[site] or row.size == weights.size }
  claim max(@min_open, @sites.count(site => site.is_fixed)) <= @max_open <= @sites.size
  claim @min_open <= @is_ruled_out.count(flag => not flag)
  claim bars_ruled_out(@sites, @is_ruled_out, @costs)
  claim is_usable(@sites, @weights, @outside_prices, @costs)
  claim @allowance.fits(@weights.size)
  claim @allowance.is_right(@weights, @outside_prices, @costs, @max_unserved_weight)

pub fn Problem.new(sites: [Site], clients: [Client], limits: Limits = Limits {}) -> Problem
    fails BadProblem {
  claim never panics
  claim terminates
  claim succeeds == is_valid(sites, clients, limits)
  claim if succeeds { not result.is_ruled_out.has(true) }
  claim if succeeds {
    result.sites == sites
      and result.weights == clients.map(client => client.weight)
      and result.outside_prices == clients.map(client => client.outside_price)
  }

  claim if succeeds {
    result.min_open == limits.min_open
      and result.max_open == min(limits.max_open else sites.size, sites.size)
      and result.max_unserved_weight == limits.max_unserved_weight
  }

  claim if succeeds {
    every site in 0..sites.size {
      every client in 0..clients.size { result.cost(site, client) == clients[client].costs[site] }
    }
  }

  if clients.find_where(client => client.costs.size != sites.size) is some(client) {
    fail BadProblem.wrong_cost_count(client)
  }

  weights = clients.map(client => client.weight)
  prices = clients.map(client => client.outside_price)
  Problem.from_function(
    sites,
    weights,
    (site, client) => clients[client].costs[site],
    limits,
    prices,
  )
}

// Calls cost_of(site, client) once for each pair, which saves building a large table twice. If you
// give outside prices, give an entry for each client.
pub fn Problem.from_function(
  sites: [Site],
  weights: [Int],
  cost_of: fn(Size, Size) -> Int?,
  limits: Limits = Limits {},
  outside_prices: [Int?]? = none,
) -> Problem fails BadProblem {
  // It accepts just what Problem.new would, given the same costs in a table.
  claim every clients: List<Client> {
    if spells_out(clients, sites.size, weights, outside_prices, cost_of) {
      succeeds == is_valid(sites, clients, limits)
    }
  }

  claim if succeeds { result.sites == sites and result.weights == weights }
  claim if succeeds { not result.is_ruled_out.has(true) }
  claim if succeeds {
    match outside_prices {
      some(given) => result.outside_prices == given
      none => every price in result.outside_prices { price is none }
    }
  }

  claim if succeeds {
    result.min_open == limits.min_open
      and result.max_open == min(limits.max_open else sites.size, sites.size)
      and result.max_unserved_weight == limits.max_unserved_weight
  }

  claim if succeeds {
    every site in 0..sites.size {
      every client in 0..weights.size { result.cost(site, client) == cost_of(site, client) }
    }
  }

  if weights.find_where(weight => weight < 0) is some(client) {
    fail BadProblem.negative_weight(client)
  }

  prices = if outside_prices is some(given) {
    copy given
  } else {
    List<Int?>.filled(weights.size, none)
  }

  if prices.size != weights.size { fail BadProblem.wrong_price_count }

  max_open = min(limits.max_open else sites.size, sites.size)
  if max(limits.min_open, sites.count(site => site.is_fixed)) > max_open {
    fail BadProblem.limits_conflict
  }

  costs = List.filled_by(sites.size, site => {
    List.filled_by(weights.size, client => table_entry(cost_of(site, client)))
  })

  prove has_entries_in_range(weights, costs)
  prove every site in 0..sites.size {
    every client in 0..weights.size { cost_of(site, client) == given_cost(costs[site][client]) }
  }

  prove every clients: List<Client> {
    if spells_out(clients, sites.size, weights, outside_prices, cost_of) {
      is_valid(sites, clients, limits)
        == (is_usable(sites, weights, prices, costs)
          and keeps_limit(weights, prices, costs, limits.max_unserved_weight))
    }
  } by {
    table_matches_clients(sites, clients, limits, weights, prices, costs)
  }

  check_table(sites, weights, prices, costs)
  Problem {
    sites,
    weights,
    outside_prices: prices,
    min_open: limits.min_open,
    max_open,
    max_unserved_weight: limits.max_unserved_weight,
    is_ruled_out: List.filled(sites.size, false),
    allowance: Allowance.new(weights, prices, costs, limits.max_unserved_weight),
    costs,
    set_aside: List.filled(sites.size, List<Int>()),
  }
}

// Returns a problem in which these sites never open, and nor do those that were ruled out before.
// They may be in any order, and may repeat. Every site and client keeps its number. The new problem
// has its own copy of the table.
pub fn Problem.without(self, sites: [Int]) -> Problem fails BadProblem {
  claim never panics
  claim terminates
  claim succeeds == rules.can_do_without(self, sites)
  claim if succeeds { rules.is_reduced(self, sites, result) }

  var is_ruled_out = copy @is_ruled_out
  for done, site in sites {
    invariant every other in 0..@sites.size {
      is_ruled_out[other] == (@is_ruled_out[other] or sites[..done].has(other))
    }

    if not 0 <= site < @sites.size { fail BadProblem.no_such_site(site) }
    if @sites[site].is_fixed { fail BadProblem.fixed_site_ruled_out(site) }
    is_ruled_out[site] = true
  }

  spec left = rules.all_left(self, sites)
  prove is_ruled_out.count(flag => not flag) == rules.open_count(left)
  if is_ruled_out.count(flag => not flag) < @min_open { fail BadProblem.too_few_sites_left }

  costs = List.filled_by(@sites.size, site => {
    if is_ruled_out[site] { List.filled(@weights.size, barred) } else { copy @costs[site] }
  })

  set_aside = List.filled_by(@sites.size, site => {
    if is_ruled_out[site] { copy @given_row(site) } else { List<Int>() }
  })

  proof barring_matches_closing(self, left, costs)
  check_table(@sites, @weights, @outside_prices, costs)
  Problem {
    sites: copy @sites,
    weights: copy @weights,
    outside_prices: copy @outside_prices,
    min_open: @min_open,
    max_open: @max_open,
    max_unserved_weight: @max_unserved_weight,
    is_ruled_out,
    allowance: Allowance.new(@weights, @outside_prices, costs, @max_unserved_weight),
    costs,
    set_aside,
  }
}

// The cost for each unit of the client's weight, as it was given, even if it's above the client's
// outside price or the site is ruled out.
pub fn Problem.cost(self, site: Size, client: Size) -> Int? {
  require site < @sites.size, client < @weights.size

  cost = @given_row(site)[client]
  if cost == barred { none } else { cost }
}

fn Problem.given_row(self, site: Size) -> [Int] {
  require site < @sites.size

  if @is_ruled_out[site] { @set_aside[site][..] } else { @costs[site][..] }
}

// Whether a search may choose to open the site, or to close it.
internal fn Problem.is_free(self, site: Size) -> Bool {
  require site < @sites.size

  not @sites[site].is_fixed and not @is_ruled_out[site]
}

// Whether a site may serve the client, given its entry in the table. Most entries of a sparse table
// are barred, so testing that first saves looking up the price.
internal inline fn Problem.allows(self, cost: Int, client: Size) -> Bool {
  require client < @weights.size

  cost != barred and cost <= @outside_price(client)
}

// It's `barred` if the client has to be served.
internal fn Problem.outside_price(self, client: Size) -> Int {
  require client < @weights.size

  @outside_prices[client] else barred
}

// What the client costs if it's unserved, or none if no permitted choice can leave it out.
internal fn Problem.outside_bill(self, client: Size) -> Int? {
  require client < @weights.size

  if @allowance.forfeits[client] > @allowance.amount { return none }
  proof amounts.price_fits(self, client)
  @weights[client] * try @outside_prices[client]
}

internal fn Problem.is_over_limit(self, unserved_weight: i128) -> Bool {
  @max_unserved_weight is some(limit) and unserved_weight > limit
}

fn table_entry(given: Int?) -> Int {
  cost = given else return barred
  if not -max_amount <= cost <= max_amount { fail BadProblem.too_large }
  cost
}

// Fails unless each client has a site or a price, and every possible total is within max_amount.
fn check_table(sites: [Site], weights: [Int], prices: [Int?], costs: [List<Int>]) {
  proved require has_entries_in_range(weights, costs) and prices.size == weights.size
  claim never panics
  claim succeeds == is_usable(sites, weights, prices, costs)

  var largest = List<Int?>.filled(weights.size, none)
  for site, row in costs {
    invariant every client in 0..weights.size { is_largest(largest[client], costs, client, site) }

    for client, cost in row {
      if cost != barred { largest[client] = max(cost.abs(), largest[client] else 0) }
    }
  }

  var worst_total = sites.sum(site => i128(site.opening_cost).abs()), weight_with_prices = 0
  if worst_total > max_amount { fail BadProblem.too_large }
  for client, weight in weights {
    invariant worst_total == worst_opening(sites) + worst_service(weights, prices, costs, client)
    invariant worst_total <= max_amount
    invariant weight_with_prices == priced_weight(weights, prices, client)
      and 0 <= weight_with_prices <= max_amount

    if prices[client] is some(price) {
      if not -max_amount <= price <= max_amount or weight > max_amount - weight_with_prices {
        fail BadProblem.too_large
      }

      weight_with_prices += weight
    }

    if largest[client] is none and prices[client] is none {
      fail BadProblem.no_site_allowed(client)
    }

    worst_total += i128(weight) * max(largest[client] else 0, (prices[client] else 0).abs())
    if worst_total > max_amount { fail BadProblem.too_large }
  }
}
