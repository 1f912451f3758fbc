// Works out a total that no permitted choice can beat.
//
// Suppose that each client pays a price. A site that can serve it for less keeps the difference,
// and each open site pays a toll. However the sites are chosen, the total is at least the sum of
// the prices, less what the sites could gain, less the tolls. That's true of any prices and any
// toll, so the floating-point code that picks them can make the bound weak, but never wrong.

part proofs/bounds

import ./problems { Problem, barred }
import ./rules

// Prices count in parts of a unit of cost, since whole units give weak bounds when costs are small.
pub const parts = 1 << 20

pub data Prices { of_client: List<i128>, toll: i128 }

pub fn lower_bound(problem: Problem, prices: Prices) -> Int {
  require prices.of_client.size == problem.weights.size
  claim rules.is_lower_bound(problem, result)

  var bound = prices.of_client.sum()
  for site in 0..problem.sites.size {
    invariant bound
      == prices.of_client.sum()
        + range_list(0, site).sum(done => least_share(problem, prices, done))

    net_cost =
      i128(problem.sites[site].opening_cost) * parts + prices.toll - earnings(problem, prices, site)
    if problem.sites[site].is_fixed or net_cost < 0 { bound += net_cost }
  }

  bound -= max(prices.toll * problem.min_open, prices.toll * problem.max_open)

  prove every is_open: List<Bool> {
    if rules.is_permitted(problem, is_open) { bound <= rules.total(problem, is_open) * parts }
  } by {
    no_choice_is_cheaper(problem, prices, is_open)
  }

  // Totals are whole numbers, so the bound can be rounded up.
  Int((bound + parts - 1).floor_div(parts))
}

fn earnings(problem: Problem, prices: Prices, site: Size) -> i128 {
  require site < problem.sites.size, prices.of_client.size == problem.weights.size
  claim result == site_margins(problem, prices, site)

  var sum: i128 = 0
  for client, cost in problem.costs[site] {
    if cost == barred { continue }
    sum += max(prices.of_client[client] - i128(problem.weights[client] * cost) * parts, 0)
  }

  sum
}
