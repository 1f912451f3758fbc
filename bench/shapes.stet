// Makes the benchmark's large problems.

import random
import siting { Limits, Problem, Site }

pub type Costs = distance | distance_within(Int) | arbitrary | tied

pub data Shape {
  name: Str,
  sites: Size = 1000,
  clients: Size = 10_000,
  costs: Costs = :distance,
  opening_cost: Int = 0,
  heaviest: F64 = 10.0,
  limits: Limits = Limits {},
  outside_price: Int? = none,
  hub_cost: Int? = none,    // Adds a last site at this cost, which serves everybody for 5,000.
  ruled_out: Size = 0,      // This many of the first sites. Ruling them out is timed too.
  evaluated: Size? = none,  // It evaluates this many of the first sites, instead of solving.
}

pub fn problem_of(shape: Shape) -> Problem {
  var rng = random.new(1)
  var sites = List.filled_by(shape.sites, _ => {
    if shape.costs is :tied { return Site { opening_cost: 1000 } }
    Site { opening_cost: shape.opening_cost + rng.below(shape.opening_cost + 1) }
  })

  if shape.hub_cost is some(opening_cost) { sites.push(Site { opening_cost }) }
  weights = List.filled_by(shape.clients, _ => whole(shape.heaviest.pow(rng.float())))
  site_places = List.filled_by(shape.sites, _ => (rng.below(10_000), rng.below(10_000)))
  client_places = List.filled_by(shape.clients, _ => (rng.below(10_000), rng.below(10_000)))

  Problem.from_function(
    sites,
    weights,
    (site, client) => {
      if site == shape.sites { return some(5000) }
      (from, to) = (site_places[site], client_places[client])
      distance = whole(F64((from.0 - to.0).pow(2) + (from.1 - to.1).pow(2)).sqrt())
      match shape.costs {
        :distance => some(distance)
        :distance_within(range) => if distance <= range { some(distance) } else { none }
        :arbitrary => some(rng.below(10_000))
        :tied => some(5)
      }
    },
    shape.limits,
    List.filled(shape.clients, shape.outside_price),
  )
}

fn whole(number: F64) -> Int { number.to_int() else panic("the numbers here are small") }
