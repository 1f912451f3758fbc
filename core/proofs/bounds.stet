// Why any charges give a true bound. This is weak duality.

part of bounds

// What a site could keep of a client's fee.
spec fn margin(problem: Problem, charges: Charges, site: Int, client: Int) -> Int {
  require 0 <= site < problem.sites.size, 0 <= client < problem.weights.size
  require charges.fees.size == problem.weights.size
  claim result >= 0

  cost = rules.allowed_cost(problem, site, client)
  if cost == barred { return 0 }
  max(charges.fees[client] - problem.weights[client] * cost * parts, 0)
}

spec fn site_margins(problem: Problem, charges: Charges, site: Int) -> Int {
  require 0 <= site < problem.sites.size, charges.fees.size == problem.weights.size

  range_list(0, problem.weights.size).sum(client => margin(problem, charges, site, client))
}

// The least that a site could add to the total, whether it's open or closed. One that's ruled out
// is always closed.
spec fn least_share(problem: Problem, charges: Charges, site: Int) -> Int {
  require 0 <= site < problem.sites.size, charges.fees.size == problem.weights.size

  if problem.is_ruled_out[site] { return 0 }
  net_cost =
    problem.sites[site].opening_cost * parts + charges.toll - site_margins(problem, charges, site)
  if problem.sites[site].is_fixed { net_cost } else { min(net_cost, 0) }
}

spec fn capped_fee(problem: Problem, charges: Charges, client: Int) -> Int {
  require 0 <= client < problem.weights.size, charges.fees.size == problem.weights.size

  forfeit = problem.allowance.forfeits[client]
  if problem.outside_prices[client] is some(outside_price) and forfeit <= problem.allowance.amount {
    min(
      charges.fees[client],
      problem.weights[client] * outside_price * parts + charges.surcharge * forfeit,
    )
  } else {
    charges.fees[client]
  }
}

// What the first `count` clients pay.
spec fn payments(problem: Problem, charges: Charges, count: Int) -> Int {
  require count <= problem.weights.size, charges.fees.size == problem.weights.size

  range_list(0, count).sum(client => capped_fee(problem, charges, client))
}

spec fn bound_in_parts(problem: Problem, charges: Charges) -> Int {
  require charges.fees.size == problem.weights.size

  payments(problem, charges, problem.weights.size)
    - charges.surcharge * problem.allowance.amount
    + range_list(0, problem.sites.size).sum(site => least_share(problem, charges, site))
    - max(charges.toll * problem.min_open, charges.toll * problem.max_open)
}

// A margin, if its site is open. Outside the table it's 0.
spec fn kept(problem: Problem, charges: Charges, is_open: [Bool], site: Int, client: Int) -> Int {
  claim result >= 0

  fits = is_open.size == problem.sites.size and charges.fees.size == problem.weights.size
  if fits and 0 <= site < is_open.size and 0 <= client < problem.weights.size and is_open[site] {
    margin(problem, charges, site, client)
  } else {
    0
  }
}

spec fn kept_by_site(problem: Problem, charges: Charges, is_open: [Bool], site: Int) -> Int {
  range_list(0, problem.weights.size).sum(client => kept(problem, charges, is_open, site, client))
}

spec fn kept_of_client(problem: Problem, charges: Charges, is_open: [Bool], client: Int) -> Int {
  range_list(0, problem.sites.size).sum(site => kept(problem, charges, is_open, site, client))
}

proof fn no_choice_is_cheaper(problem: Problem, charges: Charges, is_open: [Bool]) {
  require charges.fees.size == problem.weights.size, rules.is_permitted(problem, is_open)
  require charges.surcharge >= 0
  claim bound_in_parts(problem, charges) <= rules.total(problem, is_open) * parts

  clients_side(problem, charges, is_open, problem.weights.size)
  sites_side(problem, charges, is_open, problem.sites.size)
  sum_by_rows_or_columns(
    range_list(0, problem.sites.size),
    range_list(0, problem.weights.size),
    (site, client) => kept(problem, charges, is_open, site, client),
    site => kept_by_site(problem, charges, is_open, site),
    client => kept_of_client(problem, charges, is_open, client),
  )

  allowances.is_one_rule(problem, is_open)

  // The allowance caps what the unserved clients can pay in surcharges.
  prove charges.surcharge * allowances.forfeited(problem, is_open, problem.weights.size)
    <= charges.surcharge * problem.allowance.amount

  // The limits cap what the open sites can pay in tolls.
  prove charges.toll * rules.open_count(is_open)
    <= max(charges.toll * problem.min_open, charges.toll * problem.max_open)
}

// Each payment is covered by the client's real bill, the margins that open sites keep of it, and
// its surcharge if it's unserved.
proof fn clients_side(problem: Problem, charges: Charges, is_open: [Bool], count: Int) {
  require charges.fees.size == problem.weights.size, rules.is_permitted(problem, is_open)
  require 0 <= count <= problem.weights.size
  decreases count
  claim payments(problem, charges, count)
    <= range_list(0, count).sum(client => rules.bill(problem, is_open, client)) * parts
      + range_list(0, count).sum(client => kept_of_client(problem, charges, is_open, client))
      + charges.surcharge * allowances.forfeited(problem, is_open, count)

  if count > 0 {
    clients_side(problem, charges, is_open, count - 1)
    fee_is_covered(problem, charges, is_open, count - 1)
  }
}

proof fn fee_is_covered(problem: Problem, charges: Charges, is_open: [Bool], client: Int) {
  require charges.fees.size == problem.weights.size, rules.is_permitted(problem, is_open)
  require 0 <= client < problem.weights.size
  claim capped_fee(problem, charges, client)
    <= rules.bill(problem, is_open, client) * parts
      + kept_of_client(problem, charges, is_open, client)
      + if rules.is_unserved(problem, is_open, client) {
        charges.surcharge * problem.allowance.forfeits[client]
      } else {
        0
      }

  if rules.is_unserved(problem, is_open, client) {
    allowances.is_one_rule(problem, is_open)
    prove problem.allowance.forfeits[client]
      <= allowances.forfeited(problem, is_open, problem.weights.size)
  } else {
    prove charges.fees[client]
      <= problem.weights[client] * rules.least_cost(problem, is_open, client) * parts
        + kept_of_client(problem, charges, is_open, client)
  }
}

// Each site's least share is at most its real one.
proof fn sites_side(problem: Problem, charges: Charges, is_open: [Bool], count: Int) {
  require charges.fees.size == problem.weights.size, rules.keeps_fixed_sites(problem, is_open)
  require rules.opens_none_ruled_out(problem, is_open), 0 <= count <= problem.sites.size
  decreases count
  claim range_list(0, count).sum(site => least_share(problem, charges, site))
      + range_list(0, count).sum(site => kept_by_site(problem, charges, is_open, site))
    <= range_list(0, count)
          .sum(site => if is_open[site] { problem.sites[site].opening_cost } else { 0 })
        * parts
      + charges.toll * rules.open_count(is_open[..count])

  if count > 0 {
    last = count - 1
    sites_side(problem, charges, is_open, last)
    prove kept_by_site(problem, charges, is_open, last)
      == if is_open[last] { site_margins(problem, charges, last) } else { 0 }
  }
}

proof fn no_total_is_below_the_range(problem: Problem) {
  claim rules.is_lower_bound(problem, -max_amount)

  prove every is_open: List<Bool> {
    if rules.is_permitted(problem, is_open) { -max_amount <= rules.total(problem, is_open) }
  } by {
    amounts.total_fits(problem, is_open)
  }
}
