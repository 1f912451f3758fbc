// The relaxed problem, in which each site opens if it would profit at the clients' prices, and a
// client may be served by any number of sites. It's solved many times, in floating point.

import ./problems { Problem, barred }

data Offer { site: Size, bill: F64 }

// A client's offers below `reach`, from the cheapest up. Few sites can beat a client's price, so a
// round that reads only these skips most of the table.
data Shortlist { offers: List<Offer>, reach: F64 }

pub type Relaxation { problem: read Problem, shortlists: List<Shortlist> }

pub data Response {
  bound: F64,
  toll: F64,
  is_open: List<Bool>,
  shortfalls: List<F64>,  // For each client, 1 less the number of open sites that would serve it.
}

pub fn Relaxation.new(problem: Problem) -> Relaxation {
  empty = Shortlist { offers: [], reach: -F64.infinity() }
  Relaxation { problem, shortlists: List.filled(problem.weights.size, empty) }
}

pub fn Relaxation.respond(edit self, prices: [F64]) -> Response {
  var net_costs = @problem.sites.map(site => F64(site.opening_cost))
  for client, price in prices {
    if price > @shortlists[client].reach {
      @shortlists[client] = shortlist(@problem, client, price)
    }

    for offer in @shortlists[client].offers {
      if offer.bill >= price { break }
      net_costs[offer.site] -= price - offer.bill
    }
  }

  (is_open, toll) = cheapest_sites(@problem, net_costs)

  // The allowance keeps the rounding errors of huge prices from passing for a better bound.
  var bound = prices.sum(price => price - 1e-12 * price.abs())
  for site, flag in is_open {
    if flag { bound += net_costs[site] }
  }

  shortfalls = List.filled_by(prices.size, client => {
    var servers = 0
    for offer in @shortlists[client].offers {
      if offer.bill >= prices[client] { break }
      servers += Int(is_open[offer.site])
    }

    F64(1 - servers)
  })

  Response { bound, toll, is_open, shortfalls }
}

// It reaches well past the price, so that it seldom has to be made again.
fn shortlist(problem: Problem, client: Size, price: F64) -> Shortlist {
  var offers = List<Offer>(), cheapest = F64.infinity()
  for site, row in problem.costs {
    if row[client] == barred { continue }
    bill = F64(problem.weights[client] * row[client])
    offers.push(Offer { site, bill })
    cheapest = min(cheapest, bill)
  }

  margin = max(price - cheapest, 0.0)
  reach = offers
      .filter_map(offer => if offer.bill >= price + margin { some(offer.bill) } else { none })
      .min()
    else F64.infinity()
  Shortlist {
    offers: offers.filter(offer => offer.bill < reach).sorted_by(offer => offer.bill),
    reach,
  }
}

// Returns the choice within the limits that has the least net cost, and the toll that would lead
// the sites to make that choice by themselves.
fn cheapest_sites(problem: Problem, net_costs: [F64]) -> (List<Bool>, F64) {
  var is_open =
    List.filled_by(net_costs.size, site => problem.sites[site].is_fixed or net_costs[site] < 0.0)
  count = is_open.count(flag => flag)
  if problem.min_open <= count <= problem.max_open { return (is_open, 0.0) }

  // Too many sites are open, or too few. Change those that mind it least.
  has_too_many = count > problem.max_open
  var movable = List.filled_by(net_costs.size, site => site)
  movable.retain(site => not problem.sites[site].is_fixed and is_open[site] == has_too_many)
  movable.sort_by(site => net_costs[site].abs())
  changes = if has_too_many { count - problem.max_open } else { problem.min_open - count }
  for site in movable[..changes] { is_open[site] = not has_too_many }
  (is_open, -net_costs[movable[changes - 1]])
}
