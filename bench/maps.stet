// Maps on which a few dear choices can ruin a plan, for the tests and the benchmarks.

import random
import siting { Limits, Problem, Site }

// 300 sites and 2,000 clients on a square of side 10,000. A cost is the distance.
pub data Layout {
  range: Int = 1500,
  opening_costs: List<Int> = [1_000_000_000, 500_000],  // The sites take these in turn.
  limits: Limits = Limits {},
  outside_price: Int? = none,
}

pub fn map_of(seed: Int, layout: Layout) -> Problem {
  var rng = random.new(seed)
  sites = List.filled_by(300, site => {
    Site { opening_cost: layout.opening_costs[site % layout.opening_costs.size] }
  })

  site_places = List.filled_by(300, _ => (rng.below(10_000), rng.below(10_000)))
  client_places = List.filled_by(2000, _ => (rng.below(10_000), rng.below(10_000)))
  Problem.from_function(
    sites,
    List.filled(2000, 1),
    (site, client) => {
      (from, to) = (site_places[site], client_places[client])
      distance = ((from.0 - to.0).pow(2) + (from.1 - to.1).pow(2)).isqrt()
      if distance <= layout.range { some(distance) } else { none }
    },
    layout.limits,
    List.filled(2000, layout.outside_price),
  )
}
