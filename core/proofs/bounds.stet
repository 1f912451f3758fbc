// Why any prices give a true bound. This is weak duality.

part of bounds

// What a site could keep of a client's price.
spec fn margin(problem: Problem, prices: Prices, site: Int, client: Int) -> Int {
  require 0 <= site < problem.sites.size, 0 <= client < problem.weights.size
  require prices.of_client.size == problem.weights.size
  claim result >= 0

  cost = rules.allowed_cost(problem, site, client)
  if cost == barred { return 0 }
  max(prices.of_client[client] - problem.weights[client] * cost * parts, 0)
}

spec fn site_margins(problem: Problem, prices: Prices, site: Int) -> Int {
  require 0 <= site < problem.sites.size, prices.of_client.size == problem.weights.size

  range_list(0, problem.weights.size).sum(client => margin(problem, prices, site, client))
}

// The least that a site could add to the total, whether it's open or closed. One that's ruled out
// is always closed.
spec fn least_share(problem: Problem, prices: Prices, site: Int) -> Int {
  require 0 <= site < problem.sites.size, prices.of_client.size == problem.weights.size

  if problem.is_ruled_out[site] { return 0 }
  net_cost =
    problem.sites[site].opening_cost * parts + prices.toll - site_margins(problem, prices, site)
  if problem.sites[site].is_fixed { net_cost } else { min(net_cost, 0) }
}

spec fn capped_price(problem: Problem, prices: Prices, client: Int) -> Int {
  require 0 <= client < problem.weights.size, prices.of_client.size == problem.weights.size

  forfeit = problem.allowance.forfeits[client]
  if problem.outside_prices[client] is some(outside_price) and forfeit <= problem.allowance.amount {
    min(
      prices.of_client[client],
      problem.weights[client] * outside_price * parts + prices.surcharge * forfeit,
    )
  } else {
    prices.of_client[client]
  }
}

// What the first `count` clients pay.
spec fn payments(problem: Problem, prices: Prices, count: Int) -> Int {
  require count <= problem.weights.size, prices.of_client.size == problem.weights.size

  range_list(0, count).sum(client => capped_price(problem, prices, client))
}

spec fn bound_in_parts(problem: Problem, prices: Prices) -> Int {
  require prices.of_client.size == problem.weights.size

  payments(problem, prices, problem.weights.size)
    - prices.surcharge * problem.allowance.amount
    + range_list(0, problem.sites.size).sum(site => least_share(problem, prices, site))
    - max(prices.toll * problem.min_open, prices.toll * problem.max_open)
}

// A margin, if its site is open. Outside the table it's 0.
spec fn kept(problem: Problem, prices: Prices, is_open: [Bool], site: Int, client: Int) -> Int {
  claim result >= 0

  fits = is_open.size == problem.sites.size and prices.of_client.size == problem.weights.size
  if fits and 0 <= site < is_open.size and 0 <= client < problem.weights.size and is_open[site] {
    margin(problem, prices, site, client)
  } else {
    0
  }
}

spec fn kept_by_site(problem: Problem, prices: Prices, is_open: [Bool], site: Int) -> Int {
  range_list(0, problem.weights.size).sum(client => kept(problem, prices, is_open, site, client))
}

spec fn kept_of_client(problem: Problem, prices: Prices, is_open: [Bool], client: Int) -> Int {
  range_list(0, problem.sites.size).sum(site => kept(problem, prices, is_open, site, client))
}

proof fn no_choice_is_cheaper(problem: Problem, prices: Prices, is_open: [Bool]) {
  require prices.of_client.size == problem.weights.size, rules.is_permitted(problem, is_open)
  require prices.surcharge >= 0
  claim bound_in_parts(problem, prices) <= rules.total(problem, is_open) * parts

  clients_side(problem, prices, is_open, problem.weights.size)
  sites_side(problem, prices, is_open, problem.sites.size)
  sum_by_rows_or_columns(
    range_list(0, problem.sites.size),
    range_list(0, problem.weights.size),
    (site, client) => kept(problem, prices, is_open, site, client),
    site => kept_by_site(problem, prices, is_open, site),
    client => kept_of_client(problem, prices, is_open, client),
  )

  // The allowance caps what the unserved clients can pay in surcharges.
  allowances.is_one_rule(problem, is_open)
  prove prices.surcharge * allowances.forfeited(problem, is_open, problem.weights.size)
    <= prices.surcharge * problem.allowance.amount

  // The limits cap what the open sites can pay in tolls.
  prove prices.toll * rules.open_count(is_open)
    <= max(prices.toll * problem.min_open, prices.toll * problem.max_open)
}

// Each payment is covered by the client's real bill, the margins that open sites keep of it, and
// its surcharge if it's unserved.
proof fn clients_side(problem: Problem, prices: Prices, is_open: [Bool], count: Int) {
  require prices.of_client.size == problem.weights.size, rules.is_permitted(problem, is_open)
  require 0 <= count <= problem.weights.size
  decreases count
  claim payments(problem, prices, count)
    <= range_list(0, count).sum(client => rules.bill(problem, is_open, client)) * parts
      + range_list(0, count).sum(client => kept_of_client(problem, prices, is_open, client))
      + prices.surcharge * allowances.forfeited(problem, is_open, count)

  if count > 0 {
    clients_side(problem, prices, is_open, count - 1)
    price_is_covered(problem, prices, is_open, count - 1)
  }
}

proof fn price_is_covered(problem: Problem, prices: Prices, is_open: [Bool], client: Int) {
  require prices.of_client.size == problem.weights.size, rules.is_permitted(problem, is_open)
  require 0 <= client < problem.weights.size
  claim capped_price(problem, prices, client)
    <= rules.bill(problem, is_open, client) * parts
      + kept_of_client(problem, prices, is_open, client)
      + if rules.is_unserved(problem, is_open, client) {
        prices.surcharge * problem.allowance.forfeits[client]
      } else {
        0
      }

  if rules.is_unserved(problem, is_open, client) {
    allowances.is_one_rule(problem, is_open)
    prove problem.allowance.forfeits[client]
      <= allowances.forfeited(problem, is_open, problem.weights.size)
  } else {
    prove prices.of_client[client]
      <= problem.weights[client] * rules.least_cost(problem, is_open, client) * parts
        + kept_of_client(problem, prices, is_open, client)
  }
}

// Each site's least share is at most its real one.
proof fn sites_side(problem: Problem, prices: Prices, is_open: [Bool], count: Int) {
  require prices.of_client.size == problem.weights.size, rules.keeps_fixed_sites(problem, is_open)
  require rules.opens_none_ruled_out(problem, is_open), 0 <= count <= problem.sites.size
  decreases count
  claim range_list(0, count).sum(site => least_share(problem, prices, site))
      + range_list(0, count).sum(site => kept_by_site(problem, prices, is_open, site))
    <= range_list(0, count)
          .sum(site => if is_open[site] { problem.sites[site].opening_cost } else { 0 })
        * parts
      + prices.toll * rules.open_count(is_open[..count])

  if count > 0 {
    last = count - 1
    sites_side(problem, prices, is_open, last)
    prove kept_by_site(problem, prices, is_open, last)
      == if is_open[last] { site_margins(problem, prices, last) } else { 0 }
  }
}

proof fn no_total_is_below_the_range(problem: Problem) {
  claim rules.is_lower_bound(problem, -max_amount)

  prove every is_open: List<Bool> {
    if rules.is_permitted(problem, is_open) { -max_amount <= rules.total(problem, is_open) }
  } by {
    amounts.total_fits(problem, is_open)
  }
}
