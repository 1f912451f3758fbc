// Goes through the open sites in a given order, and closes each one whose closing lowers the total.
//
// The tracker could do that, but a client that loses its nearest site makes it look at every open
// site again. That's slow in an order that keeps taking the nearest, as when dearer sites serve
// better. Here the order is known, so what each client can fall back on is worked out beforehand.

import ./allowances { forfeited, is_one_rule }
import ./amounts
import ./choices
import ./problems { Problem, barred, max_amount }
import ./rules
import ./sums
import ./validity { magnitude }

internal data Shedding {
  is_open: List<Bool>,  // After as many of the closings as the limit on moves allows.
  moves_left: Size?,
  last_total: Int,  // After all of them, so that a limit doesn't change which order looks best.
}

// What a client would pay for each unit, at the best of the sites that come later in the order.
data Fallback { client: Size, cost: Int }

internal fn shed(problem: Problem, start: [Bool], order: [Size], max_moves: Size?) -> Shedding {
  proved require rules.is_permitted(problem, start) and choices.lists_open_sites(order, start)
  claim never panics
  claim terminates
  claim rules.is_permitted(problem, result.is_open)
  claim result.last_total <= rules.total(problem, result.is_open) <= rules.total(problem, start)
  claim if max_moves is none {
    result.moves_left is none and result.last_total == rules.total(problem, result.is_open)
  }

  // For each client, the least cost among the sites that have stayed, and among those to come.
  var kept = List.filled(problem.weights.size, barred), later = copy kept
  var fallbacks = List.filled(order.size, List<Fallback>())
  for at, site in reverse order { fallbacks[at] = undercut(problem, site, edit later) }

  var is_open = copy start, moves = 0
  var cut_short: List<Bool>? = none
  var bills = bills_at(problem, kept, later) else panic("the start is permitted")
  for at, site in order {
    for fallback in fallbacks[at] { later[fallback.client] = fallback.cost }

    may_close = not problem.sites[site].is_fixed and order.size - moves > problem.min_open
    if may_close
        and bills_at(problem, kept, later) is some(after)
        and after - bills < problem.sites[site].opening_cost {
      if moves == max_moves { cut_short = is_open }
      is_open[site] = false
      (bills, moves) = (after, moves + 1)
    } else {
      _ = undercut(problem, site, edit kept)
    }
  }

  Shedding {
    last_total: sums.opening_cost(problem, is_open) + bills,
    is_open: cut_short else is_open,
    moves_left: max_moves.map(most => max(most - moves, 0)),
  }
}

// Lowers the costs that this site can beat, and returns what they were.
fn undercut(problem: Problem, site: Size, edit least: [Int]) -> List<Fallback> {
  require site < problem.sites.size, least.size == problem.weights.size
  claim never panics

  var beaten = List<Fallback>()
  for client, cost in problem.costs[site] {
    if cost < least[client] and problem.allows(cost, client) {
      beaten.push(Fallback { client, cost: least[client] })
      least[client] = cost
    }
  }

  beaten
}

// Adds up the clients' bills, when each has the lesser of two costs. Returns none if too many would
// go unserved.
fn bills_at(problem: Problem, kept: [Int], later: [Int]) -> Int? {
  require kept.size == problem.weights.size, later.size == kept.size
  claim never panics

  var bills = 0, spare = problem.allowance.amount
  for client, weight in problem.weights {
    var cost = min(kept[client], later[client])
    if cost == barred {
      spare -= problem.allowance.forfeits[client]
      if spare < 0 { return none }
      cost = problem.outside_price(client)
    }

    bills += weight * cost
  }

  bills
}
