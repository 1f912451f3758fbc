// Draws random maps, for the tests and the benchmarks. Their figures belong to these very problems,
// so a change here has to keep the order in which the numbers are drawn.

import random
import siting { Limits, Problem, Site }

pub type OpeningCosts = in_turn(List<Int>) | between(Int, Int)

// Skewed weights are mostly light. Both numbers are the heaviest that there can be.
pub type Weights = all_one | up_to(Int) | skewed(F64)

// How a pair's cost follows from its two places. The last five make many costs tie, or ignore the
// map.
pub type Tariff = distance | blocks | flat | zones | two_levels | ranked | arbitrary

pub data Layout {
  sites: Size,
  clients: Size,
  opening_costs: OpeningCosts,
  weights: Weights = :all_one,
  side: Int = 10_000,               // Of the square that the places are in.
  has_shared_places: Bool = false,  // Each site is where the client with its number is.
  tariff: Tariff = :distance,
  range: Int? = none,     // A pair that would cost more is barred.
  hub_cost: Int? = none,  // Adds a last site at this cost, which serves everybody for 5,000.
  limits: Limits = Limits {},
  outside_price: Int? = none,  // The same for every client.
}

data Place { x: Int, y: Int }

// The even sites are far dearer than the odd ones.
pub const half_dear = Layout {
  sites: 300,
  clients: 2000,
  opening_costs: :in_turn([1_000_000_000, 500_000]),
  range: 1500,
}

// No site is dear, but max_open has barely enough room to serve everybody.
pub const barely_covered = Layout {
  ..half_dear,
  opening_costs: :in_turn([500_000]),
  range: 1200,
  limits: Limits { max_open: 35 },
}

// The benchmark's usual map. A site costs up to twice `least_cost` to open.
pub fn large(least_cost: Int) -> Layout {
  opening_costs = OpeningCosts.between(least_cost, 2 * least_cost)
  Layout { sites: 1000, clients: 10_000, opening_costs, weights: :skewed(10.0) }
}

pub fn map_of(seed: Int, layout: Layout) -> Problem {
  var rng = random.new(seed)
  shared = if layout.has_shared_places { places(layout.clients, layout.side, edit rng) } else { [] }
  var sites = List.filled_by(layout.sites, site => site_of(layout.opening_costs, site, edit rng))
  if layout.hub_cost is some(opening_cost) { sites.push(Site { opening_cost }) }
  weights = List.filled_by(layout.clients, _ => weight_of(layout.weights, edit rng))
  (site_places, client_places) = if layout.has_shared_places {
    (shared, shared)
  } else {
    (places(layout.sites, layout.side, edit rng), places(layout.clients, layout.side, edit rng))
  }

  Problem.from_function(
    sites,
    weights,
    (site, client) => {
      if site == layout.sites { return some(5000) }
      cost = cost_of(layout.tariff, site_places[site], client_places[client], edit rng)
      if cost <= (layout.range else cost) { some(cost) } else { none }
    },
    layout.limits,
    List.filled(layout.clients, layout.outside_price),
  )
}

fn places(count: Size, side: Int, edit rng: random.Rng) -> List<Place> {
  List.filled_by(count, _ => Place { x: rng.below(side), y: rng.below(side) })
}

fn site_of(costs: OpeningCosts, site: Size, edit rng: random.Rng) -> Site {
  opening_cost = match costs {
    :in_turn(amounts) => amounts[site % amounts.size]
    :between(least, most) => least + rng.below(most - least + 1)
  }

  Site { opening_cost }
}

fn weight_of(weights: Weights, edit rng: random.Rng) -> Int {
  match weights {
    :all_one => 1
    :up_to(heaviest) => 1 + rng.below(heaviest)
    :skewed(heaviest) => heaviest.pow(rng.float()).to_int() else panic("the weights here are small")
  }
}

fn cost_of(tariff: Tariff, from: Place, to: Place, edit rng: random.Rng) -> Int {
  match tariff {
    :distance => ((from.x - to.x).pow(2) + (from.y - to.y).pow(2)).isqrt()
    :blocks => (from.x - to.x).abs() + (from.y - to.y).abs()
    :flat => 5
    :zones => if from.x % 3 == to.x % 3 { 1 } else { 3 }
    :two_levels => if (from.x + to.x) % 2 == 0 { 5 } else { 6 }
    :ranked => from.x / 1000 + to.x
    :arbitrary => rng.below(10_000)
  }
}
