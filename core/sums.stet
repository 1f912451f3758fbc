// Adds up what a choice of sites costs.

import ./amounts
import ./nearest { Nearest, all_fit }
import ./problems { Problem, max_amount }
import ./rules
import ./validity { magnitude }

internal fn opening_cost(problem: Problem, is_open: [Bool]) -> Int {
  proved require is_open.size == problem.sites.size
  claim never panics
  claim result == rules.opening_cost(problem, is_open) and magnitude(result) <= max_amount

  var sum = 0
  for site, flag in is_open {
    invariant magnitude(sum) <= amounts.site_shares(problem, site)

    proof amounts.opening_cost_fits(problem, site)
    if flag { sum += problem.sites[site].opening_cost }
  }

  sum
}

internal fn service_cost(problem: Problem, nearest: [Nearest]) -> Int {
  proved require all_fit(nearest, problem)
  claim never panics
  claim result
    == range_list(0, nearest.size).sum(client => problem.weights[client] * nearest[client].cost)
  claim magnitude(result) <= max_amount

  var sum = 0
  for client, near in nearest {
    invariant magnitude(sum) <= amounts.client_shares(problem, client)

    sum += problem.weights[client] * near.cost
  }

  sum
}
