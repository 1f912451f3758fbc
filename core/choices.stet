// A choice has one flag for each site, which says whether it's open.

import ./problems { Problem }
import ./rules

// Why a choice of sites isn't permitted.
pub type BadChoice =
  | unknown_site(Int)
  | ruled_out_site(Size)
  | fixed_site_closed(Size)
  | too_few_open
  | too_many_open
  | unserved_client(Size)
  | too_much_unserved

BadChoice is Shown {
  fn text(self) -> Text {
    match self {
      :unknown_site(site) => "there's no site {site}"
      :ruled_out_site(site) => "site {site} is ruled out, so it can't be open"
      :fixed_site_closed(site) => "site {site} is fixed, so it has to be open"
      :too_few_open => "fewer than min_open sites are open"
      :too_many_open => "more than max_open sites are open"
      :unserved_client(client) => "no open site is allowed to serve client {client}"
      :too_much_unserved => "more than max_unserved_weight is unserved"
    }
  }
}

// Turns a list of sites, in any order and perhaps with repeats, into a permitted choice.
pub fn from_sites(problem: Problem, sites: [Int]) -> List<Bool> fails BadChoice {
  claim never panics
  claim succeeds == rules.names_permitted_sites(problem, sites)
  claim if succeeds { result == rules.choice_of(problem, sites) }

  var is_open = List.filled(problem.sites.size, false)
  for site in sites {
    if not 0 <= site < is_open.size { fail :unknown_site(site) }
    is_open[site] = true
  }

  if fault(problem, is_open) is some(reason) { fail reason }
  is_open
}

// Returns none if the choice is permitted.
pub fn fault(problem: Problem, is_open: [Bool]) -> BadChoice? {
  require is_open.size == problem.sites.size
  claim (result is none) == rules.is_permitted(problem, is_open)

  for site, flag in is_open {
    invariant every earlier in 0..site { not (is_open[earlier] and problem.is_ruled_out[earlier]) }

    if flag and problem.is_ruled_out[site] { return :ruled_out_site(site) }
  }

  for site in 0..is_open.size {
    invariant every earlier in 0..site { is_open[earlier] or not problem.sites[earlier].is_fixed }

    if problem.sites[site].is_fixed and not is_open[site] { return :fixed_site_closed(site) }
  }

  prove rules.keeps_fixed_sites(problem, is_open)
  count = is_open.count(flag => flag)
  if count < problem.min_open { return :too_few_open }
  if count > problem.max_open { return :too_many_open }

  open_sites = sites_of(is_open)
  var unserved_weight: i128 = 0
  for client, weight in problem.weights {
    if open_sites.any(site => problem.allows(problem.costs[site][client], client)) { continue }
    prove rules.is_unserved(problem, is_open, client)
    if problem.outside_prices[client] is none { return :unserved_client(client) }
    unserved_weight += weight
  }

  if problem.is_over_limit(unserved_weight) { :too_much_unserved } else { none }
}

// Lists the open sites in rising order.
pub fn sites_of(is_open: [Bool]) -> List<Size> {
  claim lists_open_sites(result, is_open)
  claim is_rising(result)

  var sites = List<Size>()
  for site, flag in is_open {
    if flag { sites.push(site) }
  }

  sites
}

// The list has each open site once, in any order.
pub spec fn lists_open_sites(sites: [Size], is_open: [Bool]) -> Bool {
  sites.size == rules.open_count(is_open)
    and has_no_repeats(sites)
    and (every site in sites { site < is_open.size and is_open[site] })
    and every site in 0..is_open.size {
      if is_open[site] { sites.has(site) }
    }
}

pub spec fn is_rising(numbers: [Size]) -> Bool {
  every j in 0..numbers.size {
    every i in 0..j { numbers[i] < numbers[j] }
  }
}

pub spec fn is_rising_below(numbers: [Size], end: Int) -> Bool {
  is_rising(numbers) and every number in numbers { number < end }
}

pub spec fn has_no_repeats(sites: [Size]) -> Bool {
  every j in 0..sites.size {
    every i in 0..j { sites[i] != sites[j] }
  }
}
