// Why a cover is just what a permitted choice needs.

part of starts

// The list has just the clients that no open site may serve.
spec fn lists_unserved(clients: [Int], problem: Problem, is_open: [Bool]) -> Bool {
  is_open.size == problem.sites.size
    and (every client in clients { 0 <= client < problem.weights.size })
    and every client in 0..problem.weights.size {
      clients.has(client) == (rules.least_cost(problem, is_open, client) == barred)
    }
}

spec fn opens_just_fixed_sites(problem: Problem, is_open: [Bool]) -> Bool {
  is_open == problem.sites.map(site => site.is_fixed)
}

// The sites, among the first `count`, that are open without being fixed.
spec fn extra_sites(problem: Problem, is_open: [Bool], count: Size) -> [Size] {
  require rules.keeps_fixed_sites(problem, is_open), count <= is_open.size
  decreases count
  claim result.size
    == rules.open_count(is_open[..count]) - problem.sites[..count].count(site => site.is_fixed)
  claim every site in result { site < count }
  claim every site in 0..count {
    result.has(site) == (is_open[site] and not problem.sites[site].is_fixed)
  }

  if count == 0 { return [] }
  last = Size(count - 1)
  earlier = extra_sites(problem, is_open, last)
  if is_open[last] and not problem.sites[last].is_fixed { earlier + [last] } else { earlier }
}

// The extra sites of any permitted choice would be a cover.
proof fn no_cover_means_no_plan(
  problem: Problem,
  fixed: [Bool],
  waiting: [Int],
  coverage: Coverage,
) {
  require opens_just_fixed_sites(problem, fixed), lists_unserved(waiting, problem, fixed)
  require coverage.describes(problem, waiting), coverage.has_no_cover()
  claim rules.is_impossible(problem)

  prove every is_open: List<Bool> {
    if rules.is_permitted(problem, is_open) { false }
  } by {
    spec cover = extra_sites(problem, is_open, is_open.size)
    prove every client in waiting {
      any site in cover { problem.costs[site][client] != barred }
    } by {
      an_extra_site_serves(problem, fixed, is_open, client)
    }

    prove every need in coverage.needs {
      any site in need.sites { cover.has(site) }
    }
  }
}

proof fn an_extra_site_serves(problem: Problem, fixed: [Bool], is_open: [Bool], client: Int) {
  require opens_just_fixed_sites(problem, fixed), rules.is_permitted(problem, is_open)
  require is_open.size <= Size.max_items()
  require 0 <= client < problem.weights.size, rules.least_cost(problem, fixed, client) == barred
  claim any site in extra_sites(problem, is_open, is_open.size) {
    problem.costs[site][client] != barred
  }

  prove rules.least_cost(problem, is_open, client) != barred
}

// How many of these clients the site may serve.
spec fn reach_among(clients: [Int], problem: Problem, site: Int) -> Int {
  require 0 <= site < problem.sites.size,
    every client in clients { 0 <= client < problem.weights.size }

  clients.count(client => problem.costs[site][client] != barred)
}

spec fn is_reach(reach: [i128], clients: [Int], problem: Problem) -> Bool {
  reach.size == problem.sites.size
    and (every client in clients { 0 <= client < problem.weights.size })
    and every site in 0..reach.size { reach[site] == reach_among(clients, problem, site) }
}

spec fn keeps_open(before: [Bool], after: [Bool]) -> Bool {
  before.size == after.size and every site in 0..before.size { after[site] or not before[site] }
}

spec fn serves_everybody(problem: Problem, is_open: [Bool]) -> Bool {
  is_open.size == problem.sites.size and every client in 0..problem.weights.size {
    rules.least_cost(problem, is_open, client) != barred
  }
}

proof fn a_cover_serves_everybody(
  problem: Problem,
  fixed: [Bool],
  waiting: [Int],
  coverage: Coverage,
  cover: [Size],
  is_open: [Bool],
) {
  require lists_unserved(waiting, problem, fixed),
    coverage.describes(problem, waiting),
    coverage.is_cover(cover)
  require keeps_open(fixed, is_open), every site in cover { is_open[site] }
  claim serves_everybody(problem, is_open)

  prove every client in waiting {
    any site in cover { problem.costs[site][client] != barred }
  }
}
