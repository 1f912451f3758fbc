// Why the forfeits stand for both rules, and why their sums fit.

part of allowances

proof fn forfeits_add_up(problem: Problem, is_open: [Bool], count: Int) {
  require is_open.size == problem.sites.size, 0 <= count <= problem.weights.size
  decreases count

  spec prices = problem.outside_prices
  spec sum = forfeited(problem, is_open, count)
  spec weight = range_list(0, count).sum(client => if rules.is_unserved(problem, is_open, client) {
    problem.weights[client]
  } else {
    0
  })

  claim sum >= 0
  claim if every client in 0..count {
    if rules.is_unserved(problem, is_open, client) { prices[client] is not none }
  } {
    weight <= priced_weight(problem.weights, prices, count)
      and sum
        == if can_bind(problem.weights, prices, problem.max_unserved_weight) {
          weight - unreachable_weight(problem.weights, prices, problem.costs, count)
        } else {
          0
        }
  } else {
    sum > problem.allowance.amount
  }

  if count > 0 {
    forfeits_add_up(problem, is_open, count - 1)
    forfeit_of(problem, count - 1)
    prove if not is_reachable(prices, problem.costs, count - 1, problem.costs.size) {
      rules.is_unserved(problem, is_open, count - 1)
    }
  }
}

proof fn forfeit_of(problem: Problem, client: Int) {
  require 0 <= client < problem.weights.size

  spec prices = problem.outside_prices
  claim problem.weights[client] >= 0
  claim problem.allowance.forfeits[client]
    == if prices[client] is none {
      problem.allowance.amount + 1
    } else if can_bind(problem.weights, prices, problem.max_unserved_weight)
        and is_reachable(prices, problem.costs, client, problem.costs.size) {
          problem.weights[client]
        } else {
          0
        }
}

internal proof fn some_site_serves(problem: Problem, client: Int) {
  require 0 <= client < problem.weights.size, problem.allowance.forfeits[client] > 0
  claim any site in 0..problem.sites.size { rules.allowed_cost(problem, site, client) != barred }
}

internal proof fn weights_grow(weights: [Int], prices: [Int?], costs: [List<Int>], count: Int) {
  require prices.size == weights.size,
    0 <= count <= weights.size,
    every weight in weights { weight >= 0 }
  claim 0 <= unreachable_weight(weights, prices, costs, count)
  claim 0 <= priced_weight(weights, prices, count) <= priced_weight(weights, prices, weights.size)
}

internal proof fn priced_weight_fits(problem: Problem, count: Int) {
  require 0 <= count <= problem.weights.size
  claim every weight in problem.weights { weight >= 0 }
  claim priced_weight(problem.weights, problem.outside_prices, count) <= max_amount
}
