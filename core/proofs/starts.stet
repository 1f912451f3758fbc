// Why a cover is just what a permitted choice needs.

part of starts

// The list has just the clients that have a forfeit and that no open site may serve.
spec fn lists_unserved(clients: [Int], problem: Problem, is_open: [Bool]) -> Bool {
  is_open.size == problem.sites.size
    and are_clients(clients, problem)
    and clients == waiting_among(problem, is_open, problem.weights.size)
}

spec fn waiting_among(problem: Problem, is_open: [Bool], count: Int) -> [Int] {
  require is_open.size == problem.sites.size, count <= problem.weights.size

  range_list(0, count).filter(
    client => problem.allowance.forfeits[client] > 0 and rules.is_unserved(problem, is_open, client)
  )
}

spec fn are_clients(clients: [Int], problem: Problem) -> Bool {
  every client in clients { 0 <= client < problem.weights.size }
}

spec fn forfeit_of_all(clients: [Int], problem: Problem) -> Int {
  require are_clients(clients, problem)

  clients.sum(client => problem.allowance.forfeits[client])
}

// Once more sites have opened, only clients on the list can still forfeit anything.
proof fn waiting_forfeits(problem: Problem, waiting: [Int], before: [Bool], after: [Bool]) {
  require lists_unserved(waiting, problem, before), keeps_open(before, after)

  spec sum = forfeited(problem, after, problem.weights.size)
  claim sum == waiting.sum(client => forfeit_under(problem, after, client))
  claim if before == after { sum == forfeit_of_all(waiting, problem) }

  stays_served(problem, before, after)
  filter_sum(
    range_list(0, problem.weights.size),
    client => problem.allowance.forfeits[client] > 0 and rules.is_unserved(problem, before, client),
    client => forfeit_under(problem, after, client),
  )
}

spec fn forfeit_under(problem: Problem, is_open: [Bool], client: Int) -> Int {
  require is_open.size == problem.sites.size, 0 <= client < problem.weights.size

  if rules.is_unserved(problem, is_open, client) { problem.allowance.forfeits[client] } else { 0 }
}

proof fn stays_served(problem: Problem, before: [Bool], after: [Bool]) {
  require before.size == problem.sites.size, keeps_open(before, after)
  claim every client in 0..problem.weights.size {
    if rules.is_unserved(problem, after, client) { rules.is_unserved(problem, before, client) }
  }
}

proof fn more_sites_serve_enough(problem: Problem, before: [Bool], after: [Bool]) {
  require rules.serves_enough(problem, before), keeps_open(before, after)
  claim rules.serves_enough(problem, after)
}

proof fn still_waiting(problem: Problem, listed: [Int], left: [Int], before: [Bool], site: Int) {
  require lists_unserved(listed, problem, before), 0 <= site < before.size
  require left == listed.filter(client => rules.allowed_cost(problem, site, client) == barred)
  claim lists_unserved(left, problem, rules.opened(before, site))
  claim if rules.bars_nothing(problem)
      and rules.opens_none_ruled_out(problem, rules.opened(before, site)) {
    left.size == 0 and (listed.size == 0 or rules.open_count(before) == 0)
  }

  filter_again(problem, before, rules.opened(before, site), site, problem.weights.size)
}

proof fn filter_again(problem: Problem, before: [Bool], after: [Bool], site: Int, count: Int) {
  require before.size == problem.sites.size, after.size == before.size
  require 0 <= site < before.size, 0 <= count <= problem.weights.size
  require every client in 0..problem.weights.size {
    rules.is_unserved(problem, after, client)
      == (rules.is_unserved(problem, before, client)
        and rules.allowed_cost(problem, site, client) == barred)
  }

  decreases count
  claim waiting_among(problem, after, count) == waiting_among(problem, before, count)
    .filter(client => rules.allowed_cost(problem, site, client) == barred)

  if count > 0 { filter_again(problem, before, after, site, count - 1) }
}

proof fn all_are_waiting(problem: Problem, everybody: [Int], waiting: [Int], is_open: [Bool]) {
  require is_open.size == problem.sites.size, every flag in is_open { not flag }
  require everybody == range_list(0, problem.weights.size)
  require waiting == everybody.filter(client => problem.allowance.forfeits[client] > 0)
  claim lists_unserved(waiting, problem, is_open)
}

proof fn some_site_helps(problem: Problem, waiting: [Int], is_open: [Bool]) {
  require lists_unserved(waiting, problem, is_open), waiting.size > 0
  claim any site in 0..problem.sites.size { reach_among(waiting, problem, site) > 0 }

  allowances.some_site_serves(problem, waiting[0])
}

proof fn ruled_out_has_no_reach(problem: Problem, clients: [Int], site: Int) {
  require 0 <= site < problem.sites.size, are_clients(clients, problem)
  claim if problem.is_ruled_out[site] { reach_among(clients, problem, site) == 0 }
}

proof fn split_by_site(problem: Problem, opened: Int, all: [Int], left: [Int], served: [Int]) {
  require 0 <= opened < problem.sites.size, are_clients(all, problem)
  require left == all.filter(client => rules.allowed_cost(problem, opened, client) == barred)
  require served == all.filter(client => rules.allowed_cost(problem, opened, client) != barred)
  claim are_clients(left, problem) and are_clients(served, problem)
  claim forfeit_of_all(left, problem)
    == forfeit_of_all(all, problem) - reach_among(all, problem, opened)
  claim if reach_among(all, problem, opened) > 0 { left.size < all.size }
  claim every site in 0..problem.sites.size {
    reach_among(all, problem, site)
      == reach_among(left, problem, site) + reach_among(served, problem, site)
  }
}

spec fn just_fixed(problem: Problem) -> [Bool] { problem.sites.map(site => site.is_fixed) }

spec fn has_fixed_sites_and(is_open: [Bool], problem: Problem, sites: [Size]) -> Bool {
  is_open.size == problem.sites.size and every site in 0..is_open.size {
    is_open[site] == (problem.sites[site].is_fixed or sites.has(site))
  }
}

// These are sites, and none is ruled out.
spec fn are_left(sites: [Size], problem: Problem) -> Bool {
  every site in sites { site < problem.sites.size and not problem.is_ruled_out[site] }
}

// It has just the clients that are waiting when only the fixed sites are open.
spec fn is_left_to_cover(coverage: Coverage, problem: Problem) -> Bool {
  coverage.describes(problem, waiting_among(problem, just_fixed(problem), problem.weights.size))
}

// The sites, among the first `count`, that are open without being fixed.
spec fn extra_sites(problem: Problem, is_open: [Bool], count: Size) -> [Size] {
  require rules.keeps_fixed_sites(problem, is_open), count <= is_open.size
  decreases count
  claim result.size
    == rules.open_count(is_open[..count]) - problem.sites[..count].count(site => site.is_fixed)
  claim every site in result { site < count }
  claim every site in 0..count {
    result.has(site) == (is_open[site] and not problem.sites[site].is_fixed)
  }

  if count == 0 { return [] }
  last = Size(count - 1)
  earlier = extra_sites(problem, is_open, last)
  if is_open[last] and not problem.sites[last].is_fixed { earlier + [last] } else { earlier }
}

// The extra sites of any permitted choice would be a cover.
proof fn no_cover_means_no_plan(
  problem: Problem,
  fixed: [Bool],
  waiting: [Int],
  coverage: Coverage,
) {
  require fixed == just_fixed(problem), lists_unserved(waiting, problem, fixed)
  require coverage.describes(problem, waiting), coverage.has_no_cover()
  claim rules.is_impossible(problem)

  prove every is_open: List<Bool> {
    if rules.is_permitted(problem, is_open) { false }
  } by {
    spec cover = extra_sites(problem, is_open, is_open.size)
    is_one_rule(problem, is_open)
    cover_matches(problem, fixed, waiting, cover, is_open)
  }
}

// The choice has the fixed sites and the cover's, and no others.
proof fn cover_matches(
  problem: Problem,
  fixed: [Bool],
  waiting: [Int],
  cover: [Size],
  is_open: [Bool],
) {
  require lists_unserved(waiting, problem, fixed), is_open.size == fixed.size
  require every site in 0..is_open.size { is_open[site] == (fixed[site] or cover.has(site)) }
  claim forfeited(problem, is_open, problem.weights.size) == missed_among(cover, problem, waiting)

  waiting_forfeits(problem, waiting, fixed, is_open)

  sum_same(
    waiting,
    client => forfeit_under(problem, is_open, client),
    client => missed_of(cover, problem, client),
  )
}

// The forfeits of those of these clients that the site may serve.
spec fn reach_among(clients: [Int], problem: Problem, site: Int) -> Int {
  require 0 <= site < problem.sites.size, are_clients(clients, problem)

  clients.sum(client => if rules.allowed_cost(problem, site, client) != barred {
    problem.allowance.forfeits[client]
  } else {
    0
  })
}

spec fn is_reach(reach: [i128], clients: [Int], problem: Problem) -> Bool {
  reach.size == problem.sites.size
    and are_clients(clients, problem)
    and every site in 0..reach.size { reach[site] == reach_among(clients, problem, site) }
}

spec fn keeps_open(before: [Bool], after: [Bool]) -> Bool {
  before.size == after.size and every site in 0..before.size { after[site] or not before[site] }
}

proof fn a_cover_serves_enough(
  problem: Problem,
  coverage: Coverage,
  cover: [Size],
  is_open: [Bool],
) {
  require is_left_to_cover(coverage, problem), coverage.is_cover(cover)
  require has_fixed_sites_and(is_open, problem, cover)
  claim rules.serves_enough(problem, is_open)

  spec fixed = just_fixed(problem)
  cover_matches(problem, fixed, waiting_among(problem, fixed, problem.weights.size), cover, is_open)
  is_one_rule(problem, is_open)
}
