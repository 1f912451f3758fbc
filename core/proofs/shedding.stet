// Why the two costs that are kept for each client give the true effect of each closing.

part of shedding

// The least that the sites from this place in the order would charge the client.
spec fn least_from(problem: Problem, order: [Size], at: Int, client: Int) -> Int {
  require 0 <= at, 0 <= client < problem.weights.size
  require every site in order { site < problem.sites.size }
  decreases order.size - at
  claim result <= barred
  claim every place in at..order.size {
    result <= rules.allowed_cost(problem, order[place], client)
  }

  claim result == barred
    or any place in at..order.size { result == rules.allowed_cost(problem, order[place], client) }

  if at >= order.size { return barred }
  min(rules.allowed_cost(problem, order[at], client), least_from(problem, order, at + 1, client))
}

spec fn are_least_from(costs: [Int], problem: Problem, order: [Size], at: Int) -> Bool {
  0 <= at
    and costs.size == problem.weights.size
    and (every site in order { site < problem.sites.size })
    and every client, cost in costs { cost == least_from(problem, order, at, client) }
}

spec fn are_least(costs: [Int], problem: Problem, is_open: [Bool]) -> Bool {
  costs.size == problem.weights.size
    and is_open.size == problem.sites.size
    and every client, cost in costs { cost == rules.least_cost(problem, is_open, client) }
}

// The lesser of each client's two costs is its least in this choice.
spec fn make_up(kept: [Int], later: [Int], problem: Problem, is_open: [Bool]) -> Bool {
  kept.size == problem.weights.size
    and later.size == kept.size
    and is_open.size == problem.sites.size
    and every client in 0..kept.size {
      min(kept[client], later[client]) == rules.least_cost(problem, is_open, client)
    }
}

// The open sites are those that have stayed, and those from this place in the order.
spec fn is_split(is_open: [Bool], stayed: [Bool], order: [Size], at: Int) -> Bool {
  0 <= at
    and stayed.size == is_open.size
    and (every place in at..order.size {
      order[place] < is_open.size and is_open[order[place]] and not stayed[order[place]]
    })
    and every site in 0..is_open.size {
      if stayed[site] {
        is_open[site]
      } else {
        not is_open[site] or any place in at..order.size { order[place] == site }
      }
    }
}

// The fallbacks hold the earlier cost of each of the first `count` clients whose cost has changed.
spec fn records(fallbacks: [Fallback], before: [Int], after: [Int], count: Int) -> Bool {
  require count <= before.size, after.size == before.size

  (every fallback in fallbacks {
    fallback.client < count and fallback.cost == before[fallback.client]
  })
    and every client in 0..count {
      before[client] == after[client] or any fallback in fallbacks { fallback.client == client }
    }
}

// The fallbacks turn the least costs from this place in the order into those from the next.
spec fn leads_on(fallbacks: [Fallback], problem: Problem, order: [Size], at: Int) -> Bool {
  require 0 <= at, every site in order { site < problem.sites.size }

  (every fallback in fallbacks {
    fallback.client < problem.weights.size
      and fallback.cost == least_from(problem, order, at + 1, fallback.client)
  })
    and every client in 0..problem.weights.size {
      least_from(problem, order, at, client) == least_from(problem, order, at + 1, client)
        or any fallback in fallbacks { fallback.client == client }
    }
}

proof fn splits_costs(
  problem: Problem,
  is_open: [Bool],
  stayed: [Bool],
  order: [Size],
  at: Int,
  kept: [Int],
  later: [Int],
) {
  require is_split(is_open, stayed, order, at)
  require are_least(kept, problem, stayed), are_least_from(later, problem, order, at)
  claim make_up(kept, later, problem, is_open)
}

// Its bill fits, unless it would forfeit more than the whole allowance.
proof fn client_facts(problem: Problem, is_open: [Bool], client: Int) {
  require is_open.size == problem.sites.size, 0 <= client < problem.weights.size
  claim forfeited(problem, is_open, client + 1) <= forfeited(problem, is_open, problem.weights.size)
  claim 0 <= forfeited(problem, is_open, client)
  claim amounts.fits(problem, client, rules.unit_cost(problem, is_open, client))
    or (rules.is_unserved(problem, is_open, client)
      and problem.allowance.forfeits[client] > problem.allowance.amount)

  prove every site in 0..is_open.size {
    problem.costs[site][client] == barred
      or amounts.fits(problem, client, problem.costs[site][client])
  } by {
    amounts.cost_fits(problem, site, client)
  }
}
