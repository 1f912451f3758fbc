// Problems with some sites ruled out.

import siting { Limits, Problem }
import ./cases { problem_of, towns }

fn towns_without(sites: [Int], limits: Limits = Limits {}) -> Problem {
  problem_of(towns(limits)).without(sites)
}

fn table_of(problem: Problem) -> List<List<Int?>> {
  List.filled_by(problem.weights.size, client => {
    List.filled_by(problem.sites.size, site => problem.cost(site, client))
  })
}

test "sites may be named in any order, again, or in several steps" {
  first = problem_of(towns())
  second = first.without([0])
  for problem in [first.without([2, 0, 2]), second.without([2]), second.without([0, 2])] {
    expect problem.is_ruled_out == [true, false, true]
  }

  expect second.without([]).is_ruled_out == [true, false, false]
  expect first.is_ruled_out == [false, false, false]
}

test "the sites, the clients, the limits and the costs read back as they were given" {
  case = towns(Limits { min_open: 1, max_open: 2, max_unserved_weight: 2 })
  problem = problem_of(case).without([0]).without(each([], [0], [2]))
  expect table_of(problem) == case.clients.map(client => client.costs)
  expect problem.sites == case.sites
  expect problem.weights == [4, 2, 3] and problem.outside_prices == [none, 5, 8]
  expect problem.min_open == 1 and problem.max_open == 2 and problem.max_unserved_weight == 2
}

test "a number that isn't a site is refused" {
  number = each(3, -1, Int.min_value(), Int.max_value())
  expect towns_without([0, number]) fails :no_such_site(number)
}

test "a fixed site can't be ruled out" {
  var case = towns()
  case.sites[1].is_fixed = true
  expect problem_of(case).without([0, 1]) fails :fixed_site_ruled_out(1)
  expect problem_of(case).without([0, 2]) succeeds
}

test "min_open sites have to be left, and a repeat counts once" {
  problem = towns_without([0, 0], Limits { min_open: 2 })
  expect problem.without([0]) succeeds
  expect problem.without([1]) fails :too_few_sites_left
}

test "a client with no price has to have a site left" {
  expect towns_without([0, 1, 2]) fails :no_site_allowed(0)
  expect towns_without([0, 1]).without([2]) fails :no_site_allowed(0)

  var case = towns()
  case.clients[0].outside_price = 2
  expect problem_of(case).without([0, 1, 2]) succeeds
}

test "the sites that are left have to be able to keep the limit" {
  expect towns_without([1, 2], Limits { max_unserved_weight: 2 }) fails :limit_out_of_reach
  expect towns_without([1, 2], Limits { max_unserved_weight: 3 }) succeeds

  // The other sites cost client 1 more than its price.
  expect towns_without([0], Limits { max_unserved_weight: 1 }) fails :limit_out_of_reach
}
