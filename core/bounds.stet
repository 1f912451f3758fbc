// Works out a total that no permitted choice can beat.
//
// Suppose that each client pays a fee. A site that can serve it for less keeps the difference,
// and each open site pays a toll. However the sites are chosen, the total is at least the sum of
// the fees, less what the sites could gain, less the tolls. That's true of any fees and any
// toll, so the floating-point code that picks them can make the bound weak, but never wrong.
//
// A client that may go unserved pays no more than its outside bill, with a surcharge on its
// forfeit. The surcharge on the whole allowance is given back, which is at least what any choice
// has paid.

part proofs/bounds

import ./allowances
import ./amounts
import ./problems { Problem, barred, max_amount }
import ./rules

// Charges count in parts of a unit, since whole units give weak bounds when costs are small.
pub const parts = 1 << 20

// There's a fee for each client. It's the bound's own, unlike the outside price that a user sets.
pub data Charges { fees: List<i128>, toll: i128, surcharge: i128 = 0 }

pub fn lower_bound(problem: Problem, charges: Charges) -> Int {
  require charges.fees.size == problem.weights.size
  claim never panics
  claim rules.is_lower_bound(problem, result)

  prove rules.is_lower_bound(problem, -max_amount) by { no_total_is_below_the_range(problem) }

  // Charges too wild to add up show nothing, which leaves the bound that every problem has.
  bound = add_up(problem, charges) else return -max_amount

  prove every is_open: List<Bool> {
    if rules.is_permitted(problem, is_open) { bound <= rules.total(problem, is_open) * parts }
  } by {
    no_choice_is_cheaper(problem, charges, is_open)
  }

  // Totals are whole numbers within max_amount, so the bound can be rounded up into that range.
  most = i128(max_amount) * parts
  Int((bound.clamp(-most, most) + parts - 1).floor_div(parts))
}

// Returns the bound in parts, or none if a sum doesn't fit or the surcharge is negative.
fn add_up(problem: Problem, charges: Charges) -> i128? {
  require charges.fees.size == problem.weights.size
  claim never panics
  claim if result is some(bound) {
    charges.surcharge >= 0 and bound == bound_in_parts(problem, charges)
  }

  if charges.surcharge < 0 { return none }
  var bound = try charges.surcharge.checked_mul(-problem.allowance.amount)
  for client in 0..problem.weights.size {
    invariant bound
      == payments(problem, charges, client) - charges.surcharge * problem.allowance.amount

    bound = try bound.checked_add(try payment(problem, charges, client))
  }

  for site in 0..problem.sites.size {
    invariant bound
      == payments(problem, charges, problem.weights.size)
        - charges.surcharge * problem.allowance.amount
        + range_list(0, site).sum(done => least_share(problem, charges, done))

    if problem.is_ruled_out[site] { continue }
    outlay = try charges.toll.checked_add(i128(problem.sites[site].opening_cost) * parts)
    net_cost = try outlay.checked_sub(try earnings(problem, charges, site))
    if problem.sites[site].is_fixed or net_cost < 0 { bound = try bound.checked_add(net_cost) }
  }

  // The most that the open sites can pay in tolls.
  payers = if charges.toll < 0 { problem.min_open } else { problem.max_open }
  bound.checked_sub(try charges.toll.checked_mul(payers))
}

fn payment(problem: Problem, charges: Charges, client: Size) -> i128? {
  require client < problem.weights.size, charges.fees.size == problem.weights.size
  claim never panics
  claim if result is some(amount) { amount == capped_fee(problem, charges, client) }

  fee = charges.fees[client]
  bill = problem.outside_bill(client) else return fee
  surcharge = try charges.surcharge.checked_mul(problem.allowance.forfeits[client])
  min(fee, try surcharge.checked_add(i128(bill) * parts))
}

fn earnings(problem: Problem, charges: Charges, site: Size) -> i128? {
  require site < problem.sites.size, charges.fees.size == problem.weights.size
  claim never panics
  claim if result is some(sum) { sum == site_margins(problem, charges, site) }

  var sum: i128 = 0
  for client, cost in problem.costs[site] {
    invariant sum == range_list(0, client).sum(done => margin(problem, charges, site, done))

    if not problem.allows(cost, client) { continue }
    proof amounts.cost_fits(problem, site, client)
    bill = i128(problem.weights[client] * cost) * parts
    fee = charges.fees[client]
    if fee > bill { sum = try sum.checked_add(try fee.checked_sub(bill)) }
  }

  sum
}
