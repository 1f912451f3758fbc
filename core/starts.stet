// Finds permitted choices for the search to start from.

part proofs/starts

import random
import ./allowances { forfeited, is_one_rule }
import ./choices
import ./cover/coverage { Coverage, missed, missed_among, missed_of }
import ./cover/covering { NoPlan, find_cover, trade_for_cover }
import ./cover/tallies
import ./problems { Problem, Site, barred }
import ./rules

// Which site to open next: the one that costs least for its reach, or the one with most reach.
type Greed = thrift | reach

pub fn first_choice(problem: Problem, max_cover_work: Size) -> List<Bool> fails NoPlan {
  claim never panics except [tallies.overflowed]
  claim terminates
  claim if succeeds { rules.is_permitted(problem, result) }
  claim if fails :impossible { rules.is_impossible(problem) }
  claim if rules.is_easy_to_serve(problem) { succeeds }

  // No single move can replace one dear site by several cheap ones, so thrift is tried first.
  if greedy_choice(problem, [], :thrift) is some(is_open) { return is_open }
  if greedy_choice(problem, [], :reach) is some(is_open) { return is_open }

  coverage = coverage_of(problem)
  cover = find_cover(coverage, max_cover_work)
  choice_from_cover(problem, cover, proof_only(coverage))
}

// Opens each site with the given chance, and then mends the choice. Returns none if `max_work`
// runs out before it has found a way to serve enough clients within max_open.
pub fn drawn_choice(
  problem: Problem,
  chances: [F64],
  max_work: Size,
  edit rng: random.Rng,
) -> List<Bool>? {
  proved require chances.size == problem.sites.size
  claim never panics except [tallies.overflowed]
  claim terminates
  claim if result is some(is_open) { rules.is_permitted(problem, is_open) }

  margins = chances.map(chance => chance - rng.float())
  var drawn = choices.sites_of(margins.map(margin => margin > 0.0))
  drawn.retain(site => problem.is_free(site))
  drawn.sort_by(site => -margins[site])
  drawn.truncate(problem.max_open - problem.sites.count(site => site.is_fixed))
  if greedy_choice(problem, drawn, :thrift) is some(is_open) { return is_open }

  coverage = coverage_of(problem)
  cover = try trade_for_cover(coverage, drawn, max_work)
  choice_from_cover(problem, cover, proof_only(coverage))
}

// Begins with these sites and the fixed ones, and opens as many more as it takes. Returns none if
// that would pass max_open.
fn greedy_choice(problem: Problem, sites: [Size], greed: Greed) -> List<Bool>? {
  proved require are_left(sites, problem)
  claim never panics
  claim terminates
  claim if result is some(is_open) { rules.is_permitted(problem, is_open) }
  claim if sites.is_empty() and result is none {
    not rules.is_easy_to_serve(problem) and not rules.serves_enough(problem, just_fixed(problem))
  }

  var is_open = fixed_sites_and(problem, sites)
  open_until_served(problem, edit is_open, greed)

  // So a max_open that lets every remaining site open is never passed.
  proof rules.opens_at_most_what_is_left(problem, is_open)
  if is_open.count(flag => flag) > problem.max_open { return none }
  reach_min_open(problem, edit is_open)
  is_open
}

// What the fixed sites leave for a cover to do.
fn coverage_of(problem: Problem) -> Coverage {
  claim never panics
  claim result.is_sound() and is_left_to_cover(result, problem)
  claim if result.has_no_cover() { rules.is_impossible(problem) }
  claim if not rules.serves_enough(problem, just_fixed(problem)) {
    missed([], result.needs) > result.allowance
  }

  fixed = problem.sites.map(site => site.is_fixed)
  waiting = unserved_clients(problem, fixed)
  coverage = Coverage.new(problem, waiting)
  prove if coverage.has_no_cover() { rules.is_impossible(problem) } by {
    no_cover_means_no_plan(problem, fixed, waiting, coverage)
  }

  proof cover_matches(problem, fixed, waiting, [], fixed)
  proof is_one_rule(problem, fixed)
  coverage
}

fn choice_from_cover(problem: Problem, cover: [Size], coverage: ProofOnly<Coverage>) -> List<Bool> {
  proved require is_left_to_cover(coverage, problem) and coverage.is_cover(cover)
  claim never panics
  claim rules.is_permitted(problem, result)

  var is_open = fixed_sites_and(problem, cover)
  proof a_cover_serves_enough(problem, coverage, cover, is_open)
  reach_min_open(problem, edit is_open)
  is_open
}

fn fixed_sites_and(problem: Problem, sites: [Size]) -> List<Bool> {
  proved require are_left(sites, problem)
  claim never panics
  claim has_fixed_sites_and(result, problem, sites) and rules.opens_none_ruled_out(problem, result)
  claim rules.open_count(result) <= problem.sites.count(site => site.is_fixed) + sites.size
  claim if sites.is_empty() { result == just_fixed(problem) }

  var is_open = problem.sites.map(site => site.is_fixed)
  open_all(sites, edit is_open)
  is_open
}

fn open_all(sites: [Size], edit is_open: [Bool]) {
  proved require every site in sites { site < is_open.size }
  claim is_open.size == old is_open.size
  claim every site in 0..is_open.size { is_open[site] == ((old is_open)[site] or sites.has(site)) }
  claim rules.open_count(is_open) <= rules.open_count(old is_open) + sites.size
  claim if choices.has_no_repeats(sites) and every site in sites { not (old is_open)[site] } {
    rules.open_count(is_open) == rules.open_count(old is_open) + sites.size
  }

  for site in sites { is_open[site] = true }
}

// Opens the site that best saves forfeits, until those that remain are within the allowance.
fn open_until_served(problem: Problem, edit is_open: [Bool], greed: Greed) {
  proved require rules.opens_none_ruled_out(problem, is_open)
  claim never panics
  claim terminates
  claim keeps_open(old is_open, is_open) and rules.serves_enough(problem, is_open)
  claim rules.opens_none_ruled_out(problem, is_open)
  claim if rules.serves_enough(problem, old is_open) { is_open == old is_open }
  claim if rules.bars_nothing(problem) {
    rules.open_count(is_open) <= max(rules.open_count(old is_open), 1)
  }

  var waiting = unserved_clients(problem, is_open)
  var reach: List<i128> = List.filled_by(is_open.size, site => count_reach(problem, site, waiting))
  var excess =
    waiting.sum(client => i128(problem.allowance.forfeits[client])) - problem.allowance.amount
  proof waiting_forfeits(problem, waiting, is_open, is_open)
  proof is_one_rule(problem, is_open)
  while excess > 0 {
    invariant keeps_open(old is_open, is_open) and lists_unserved(waiting, problem, is_open)
    decreases waiting.size
    invariant rules.opens_none_ruled_out(problem, is_open)
    invariant is_reach(reach, waiting, problem)
    invariant excess == forfeit_of_all(waiting, problem) - problem.allowance.amount
    invariant if rules.serves_enough(problem, old is_open) {
      excess <= 0 and is_open == old is_open
    }

    invariant if rules.bars_nothing(problem) {
      rules.open_count(is_open) <= max(rules.open_count(old is_open), 1)
    }

    prove waiting.size > 0
    proof some_site_helps(problem, waiting, is_open)
    best = match greed {
      :thrift => thriftiest_site(problem, reach, excess)
      :reach => widest_site(problem, reach)
    }

    prove reach[best] > 0
    prove not problem.is_ruled_out[best] by { ruled_out_has_no_reach(problem, waiting, best) }
    spec (listed, before) = (waiting, is_open)
    is_open[best] = true
    excess -= reach[best]
    stop_waiting(problem, best, edit waiting, edit reach)
    proof still_waiting(problem, listed, waiting, before, best)
  }

  proof waiting_forfeits(problem, waiting, is_open, is_open)
  proof is_one_rule(problem, is_open)
}

// Takes the clients that this site may serve off the list, and out of every site's reach.
fn stop_waiting(problem: Problem, opened: Size, edit waiting: List<Int>, edit reach: [i128]) {
  require opened < problem.sites.size, reach.size == problem.sites.size
  proved require is_reach(reach, waiting, problem)
  claim never panics
  claim waiting
    == (old waiting).filter(client => rules.allowed_cost(problem, opened, client) == barred)
  claim is_reach(reach, waiting, problem)
  claim forfeit_of_all(waiting, problem)
    == forfeit_of_all(old waiting, problem) - (old reach)[opened]
  claim if (old reach)[opened] > 0 { waiting.size < old waiting.size }

  served = waiting.filter(client => problem.allows(problem.costs[opened][client], client))
  waiting.retain(client => not problem.allows(problem.costs[opened][client], client))
  proof split_by_site(problem, opened, old waiting, waiting, served)
  for site in 0..reach.size {
    invariant every other in 0..reach.size {
      reach[other] == reach_among(if other < site { waiting } else { old waiting }, problem, other)
    }

    reach[site] -= count_reach(problem, site, served)
  }
}

// Adds up the forfeits of the clients that the site may serve.
fn count_reach(problem: Problem, site: Size, clients: [Int]) -> i128 {
  require site < problem.sites.size
  proved require every client in clients { 0 <= client < problem.weights.size }
  claim never panics
  claim result == reach_among(clients, problem, site) and result >= 0

  row = problem.costs[site]
  var reach: i128 = 0
  for client in clients {
    if problem.allows(row[client], client) { reach += problem.allowance.forfeits[client] }
  }

  reach
}

// Returns the site with the most reach, and the cheapest to open of those that tie.
fn widest_site(problem: Problem, reach: [i128]) -> Size {
  require reach.size == problem.sites.size, reach.size > 0
  claim never panics
  claim result < reach.size and every other in reach { other <= reach[result] }

  var best = 0
  for site in 1..reach.size {
    if (reach[site], problem.sites[best].opening_cost)
        > (reach[best], problem.sites[site].opening_cost) {
      best = site
    }
  }

  best
}

// Returns the site that costs least to open for its reach, and the widest if it ties for that.
// Reach beyond what's needed is worth nothing.
fn thriftiest_site(problem: Problem, reach: [i128], needed: i128) -> Size {
  require reach.size == problem.sites.size, reach.size > 0
  claim never panics
  claim result < reach.size and (reach[result] > 0 or every other in reach { other <= 0 })

  var best = widest_site(problem, reach)
  var best_rate = opening_rate(problem.sites[best], min(reach[best], needed))
  for site, amount in reach {
    if amount <= 0 { continue }
    rate = opening_rate(problem.sites[site], min(amount, needed))
    if rate < best_rate { (best, best_rate) = (site, rate) }
  }

  best
}

// A site with a grant is as good as free.
fn opening_rate(site: Site, reach: i128) -> F64 { F64(max(site.opening_cost, 0)) / F64(reach) }

// Lists the clients that have a forfeit, and that no open site may serve.
fn unserved_clients(problem: Problem, is_open: [Bool]) -> List<Int> {
  proved require is_open.size == problem.sites.size
  claim never panics
  claim lists_unserved(result, problem, is_open)

  var waiting = List.filled_by(problem.weights.size, client => client)
  spec everybody = waiting
  waiting.retain(client => problem.allowance.forfeits[client] > 0)
  spec var seen = is_open.map(_ => false)
  proof all_are_waiting(problem, everybody, waiting, seen)
  for site, flag in is_open {
    invariant lists_unserved(waiting, problem, seen)
    invariant every other in 0..is_open.size { seen[other] == (other < site and is_open[other]) }

    if not flag { continue }
    spec listed = waiting
    waiting.retain(client => not problem.allows(problem.costs[site][client], client))
    proof still_waiting(problem, listed, waiting, seen, site)
    spec seen = rules.opened(seen, site)
  }

  prove seen == is_open
  waiting
}

// Opens the cheapest sites until there are enough.
fn reach_min_open(problem: Problem, edit is_open: [Bool]) {
  proved require rules.keeps_fixed_sites(problem, is_open) and rules.serves_enough(problem, is_open)
  proved require rules.opens_none_ruled_out(problem, is_open)
  proved require rules.open_count(is_open) <= problem.max_open
  claim never panics
  claim rules.is_permitted(problem, is_open)

  missing = problem.min_open - is_open.count(flag => flag)
  if missing <= 0 { return }

  var closed = choices.sites_of(
    List.filled_by(is_open.size, site => not is_open[site] and not problem.is_ruled_out[site])
  )
  closed.sort_by_int(site => problem.sites[site].opening_cost)
  spec before = is_open
  open_all(closed[..missing], edit is_open)
  proof more_sites_serve_enough(problem, before, is_open)
}
