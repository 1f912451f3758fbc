// Goes through the open sites in a given order, and closes each one whose closing lowers the total.
//
// The tracker could do that, but a client that loses its nearest site makes it look at every open
// site again. That's slow in an order that keeps taking the nearest, as when dearer sites serve
// better. Here the order is known, so what each client can fall back on is worked out beforehand.

part proofs/shedding

import ./allowances { forfeited, is_one_rule }
import ./amounts
import ./choices
import ./problems { Problem, Site, barred, max_amount }
import ./rules
import ./sums
import ./tracking { flip_effect }
import ./validity { magnitude }

// A series of closings, each of which lowers the total.
internal data Shedding {
  start: List<Bool>,
  closed: List<Size>,  // In the order that they closed.
  totals: List<Int>,   // At the start, and after each closing.
}

// What a client would pay for each unit, at the best of the sites that come later in the order.
data Fallback { client: Size, cost: Int }

internal fn shed(problem: Problem, start: [Bool], order: [Size]) -> Shedding {
  proved require rules.is_permitted(problem, start) and choices.lists_open_sites(order, start)
  claim never panics
  claim terminates
  claim result.start == start and result.is_true(problem)

  // For each client, the least cost among the sites that have stayed, and among those to come.
  var kept = List.filled(problem.weights.size, barred), later = copy kept
  fallbacks = look_ahead(problem, order, edit later)

  spec var is_open = start
  spec var stayed = range_list(0, start.size).map(_ => false)
  var bills = bills_at(problem, kept, later, proof_only(start)) else panic("the start is permitted")
  var shedding = Shedding { start, closed: [], totals: [sums.opening_cost(problem, start) + bills] }
  for at, site in order {
    invariant shedding.start == start and shedding.is_true(problem)
    invariant is_open == after_closing(start, shedding.closed, shedding.closed.size)
    invariant rules.is_permitted(problem, is_open) and bills == rules.all_bills(problem, is_open)
    invariant rules.open_count(is_open) == order.size - shedding.closed.size
    invariant magnitude(bills) <= max_amount
    invariant is_split(is_open, stayed, order, at)
    invariant are_least(kept, problem, stayed) and are_least_from(later, problem, order, at)

    for done, fallback in fallbacks[at] {
      invariant later.size == kept.size and every client in 0..later.size {
        later[client] == least_from(problem, order, at + 1, client)
          or any index in done..fallbacks[at].size { fallbacks[at][index].client == client }
      }

      later[fallback.client] = fallback.cost
    }

    spec without = rules.closed(is_open, site)
    proof splits_costs(problem, without, stayed, order, at + 1, kept, later)
    proof flip_effect(problem, is_open, site, false)

    Site { opening_cost, is_fixed } = problem.sites[site]
    may_close = not is_fixed and order.size - shedding.closed.size > problem.min_open
    if may_close
        and bills_at(problem, kept, later, proof_only(without)) is some(after)
        and after - bills < opening_cost {
      proof amounts.total_fits(problem, without)
      shedding.add_closing(site, shedding.last_total() + (after - bills - opening_cost))
      bills = after
      spec is_open = without
    } else {
      _ = undercut(problem, site, edit kept)
      spec stayed = rules.opened(stayed, site)
    }
  }

  shedding
}

internal fn Shedding.last_total(self) -> Int {
  require @totals.size > 0

  @totals[@totals.size - 1]
}

fn Shedding.add_closing(edit self, site: Size, total: Int) {
  @closed.push(site)
  @totals.push(total)
}

// The sites that are open after the first `count` closings.
internal fn Shedding.choice_after(self, count: Size) -> List<Bool> {
  proved require count <= @closed.size and every site in @closed { site < @start.size }
  claim never panics
  claim result == after_closing(@start, @closed, count)

  var is_open = copy @start
  for at in 0..count { is_open[@closed[at]] = false }

  is_open
}

// Takes in the sites from last to first, and returns for each how to take it out again.
fn look_ahead(problem: Problem, order: [Size], edit later: [Int]) -> List<List<Fallback>> {
  proved require are_least_from(later, problem, order, order.size)
  claim never panics
  claim are_least_from(later, problem, order, 0) and result.size == order.size
  claim every at in 0..order.size { leads_on(result[at], problem, order, at) }

  var fallbacks = List.filled(order.size, List<Fallback>())
  for at, site in reverse order {
    invariant are_least_from(later, problem, order, at) and fallbacks.size == order.size
    invariant every done in at..order.size { leads_on(fallbacks[done], problem, order, done) }

    // If each site beats all the later ones, these are twice the table, so they get no spare room.
    fallbacks[at] = copy undercut(problem, site, edit later)[..]
  }

  fallbacks
}

// Lowers the costs that this site can beat, and returns what they were.
fn undercut(problem: Problem, site: Size, edit least: [Int]) -> List<Fallback> {
  require site < problem.sites.size, least.size == problem.weights.size
  claim never panics
  claim every client in 0..least.size {
    least[client] == min((old least)[client], rules.allowed_cost(problem, site, client))
  }

  claim records(result, old least, least, least.size)

  var beaten = List<Fallback>()
  for client, cost in problem.costs[site] {
    if cost < least[client] and problem.allows(cost, client) {
      beaten.push(Fallback { client, cost: least[client] })
      least[client] = cost
    }
  }

  beaten
}

// Adds up the clients' bills, when each has the lesser of two costs. Returns none if too many would
// go unserved.
fn bills_at(problem: Problem, kept: [Int], later: [Int], choice: ProofOnly<[Bool]>) -> Int? {
  proved require make_up(kept, later, problem, choice)
  claim never panics
  claim (result is not none) == rules.serves_enough(problem, choice)
  claim if result is some(sum) {
    sum == rules.all_bills(problem, choice) and magnitude(sum) <= max_amount
  }

  proof is_one_rule(problem, choice)
  var bills = 0, spare = problem.allowance.amount
  for client, weight in problem.weights {
    invariant 0 <= spare == problem.allowance.amount - forfeited(problem, choice, client)
    invariant bills == range_list(0, client).sum(done => rules.bill(problem, choice, done))
    invariant magnitude(bills) <= amounts.client_shares(problem, client)

    proof client_facts(problem, choice, client)
    var cost = min(kept[client], later[client])
    if cost == barred {
      spare -= problem.allowance.forfeits[client]
      if spare < 0 { return none }
      cost = problem.outside_price(client)
    }

    bills += weight * cost
  }

  bills
}

// Each choice on the way is permitted, and has the total that's listed for it. None costs more than
// the start, and only the last can have settled.
internal spec fn Shedding.is_true(self, problem: Problem) -> Bool {
  @start.size == problem.sites.size
    and @totals.size == @closed.size + 1
    and (every site in @closed { site < @start.size })
    and every count in 0..@totals.size {
      is_open = after_closing(@start, @closed, count)
      rules.is_permitted(problem, is_open)
        and @totals[count] == rules.total(problem, is_open) <= rules.total(problem, @start)
        and (count == @closed.size or not rules.is_settled(problem, is_open))
    }
}

internal spec fn after_closing(start: [Bool], closed: [Size], count: Int) -> [Bool] {
  require 0 <= count <= closed.size, every site in closed { site < start.size }
  decreases count
  claim result.size == start.size

  if count == 0 { return start }
  rules.closed(after_closing(start, closed, count - 1), closed[count - 1])
}
