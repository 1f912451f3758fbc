// Makes one rule of two, for the searches. A client with no price has to be served, and the
// unserved weight has to be within its limit. Both hold just when the unserved clients' forfeits
// add up to no more than the allowance.

part proofs/allowances

import ./problems { BadProblem, Problem, barred, max_amount }
import ./rules
import ./validity {
  has_entries_in_range, is_reachable, keeps_limit, priced_weight, unreachable_weight,
}

internal data Allowance { amount: Int, forfeits: List<Int> }

// Fails if the limit would be passed even with every site open.
internal fn Allowance.new(
  weights: [Int],
  prices: [Int?],
  costs: [List<Int>],
  limit: Int?,
) -> Allowance fails BadProblem {
  proved require has_entries_in_range(weights, costs) and prices.size == weights.size
  proved require priced_weight(weights, prices, weights.size) <= max_amount
  claim never panics
  claim succeeds == keeps_limit(weights, prices, costs, limit)
  claim if succeeds {
    result.is_right(weights, prices, costs, limit) and result.fits(weights.size)
  }

  proof weights_grow(weights, prices, costs, weights.size)
  most = limit else return Allowance.unlimited(prices)
  if most < 0 { fail :negative_limit }

  // The clients that no site may serve are always unserved, so they come off the allowance.
  is_reached = reached_clients(prices, costs)
  var at_stake = 0, never_served = 0
  for client, weight in weights {
    invariant at_stake == priced_weight(weights, prices, client)
    invariant 0 <= never_served <= at_stake

    if prices[client] is none { continue }
    at_stake += weight
    if not is_reached[client] { never_served += weight }
  }

  if never_served > most { fail :limit_out_of_reach }
  if at_stake <= most { return Allowance.unlimited(prices) }

  prove every client in 0..weights.size { prices[client] is none or weights[client] <= at_stake }

  amount = most - never_served
  forfeits = List.filled_by(weights.size, client => {
    if prices[client] is none {
      amount + 1
    } else if is_reached[client] {
      weights[client]
    } else {
      0
    }
  })

  Allowance { amount, forfeits }
}

fn Allowance.unlimited(prices: [Int?]) -> Allowance {
  Allowance { amount: 0, forfeits: prices.map(price => Int(price is none)) }
}

// For each client, whether any site at all is allowed to serve it.
fn reached_clients(prices: [Int?], costs: [List<Int>]) -> List<Bool> {
  proved require every row in costs { row.size == prices.size }
  claim never panics
  claim result.size == prices.size
  claim every client, flag in result { flag == is_reachable(prices, costs, client, costs.size) }

  var is_reached = List.filled(prices.size, false)
  for row in costs {
    for client, cost in row {
      if cost != barred and cost <= (prices[client] else cost) { is_reached[client] = true }
    }
  }

  is_reached
}

internal spec fn Allowance.fits(self, client_count: Int) -> Bool {
  @forfeits.size == client_count
    and 0 <= @amount <= max_amount
    and every forfeit in @forfeits { 0 <= forfeit <= max_amount }
}

internal spec fn Allowance.is_right(
  self,
  weights: [Int],
  prices: [Int?],
  costs: [List<Int>],
  limit: Int?,
) -> Bool {
  opaque

  require prices.size == weights.size

  @forfeits.size == weights.size
    and @amount
      == (if can_bind(weights, prices, limit) {
        (limit else 0) - unreachable_weight(weights, prices, costs, weights.size)
      } else {
        0
      })
    and every client, forfeit in @forfeits {
      forfeit
        == if prices[client] is none {
          @amount + 1
        } else if can_bind(weights, prices, limit)
            and is_reachable(prices, costs, client, costs.size) {
              weights[client]
            } else {
              0
            }
    }
}

// The limit would be passed if all the priced clients went unserved.
spec fn can_bind(weights: [Int], prices: [Int?], limit: Int?) -> Bool {
  require prices.size == weights.size

  limit is some(most) and most < priced_weight(weights, prices, weights.size)
}

// The forfeits of the unserved clients among the first `count`.
internal spec fn forfeited(problem: Problem, is_open: [Bool], count: Int) -> Int {
  require is_open.size == problem.sites.size, count <= problem.weights.size

  range_list(0, count).sum(client => if rules.is_unserved(problem, is_open, client) {
    problem.allowance.forfeits[client]
  } else {
    0
  })
}

// The rule that the top of this file gives.
internal proof fn is_one_rule(problem: Problem, is_open: [Bool]) {
  require is_open.size == problem.sites.size
  claim rules.serves_enough(problem, is_open)
    == (forfeited(problem, is_open, problem.weights.size) <= problem.allowance.amount)

  forfeits_add_up(problem, is_open, problem.weights.size)
}
