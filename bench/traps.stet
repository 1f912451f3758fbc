// Problems with a cheap answer hidden among dear ones, for the tests and the benchmarks.

import random
import siting { Client, Limits, Problem, Site }

// What a plan pays if it misses the cheap way to serve a client.
pub type Trap = dear_site | needed_dear_site | dear_hub | high_price | high_cost | unserved_limit

// Six of 40 sites can together serve all 90 clients cheaply, and max_open has room for no more.
// Most other sites serve more clients than they do. Returns the problem and those six.
pub fn planted(seed: Int, trap: Trap) -> (Problem, List<Int>) {
  var rng = random.new(seed)
  dear = 10.pow(5 + rng.below(8))
  chosen = rng.sample(List.filled_by(40, site => Int(site)), 7)
  (hidden, hub) = (chosen[..6], chosen[6])
  sites = List.filled_by(40, site => {
    is_dear = match trap {
      :dear_site | :unserved_limit => not hidden.has(site)
      :needed_dear_site => site == hidden[0] or not hidden.has(site)
      :dear_hub => site == hub
      :high_price | :high_cost => false
    }

    Site { opening_cost: rng.below(100) + if is_dear { dear } else { 100 } }
  })

  clients = List.filled_by(90, client => Client {
    weight: 1 + rng.below(3),
    costs: List.filled_by(40, site => {
      is_near = if hidden.has(site) { site == hidden[client % 6] } else { rng.chance(0.25) }
      if is_near or (trap is :dear_hub and site == hub) { return some(rng.below(10)) }
      if trap is :high_cost { some(dear) } else { none }
    }),
    outside_price: match trap {
      :high_price => some(dear)
      :unserved_limit => some(10)
      else => none
    },
  })

  max_unserved_weight: Int? = if trap is :unserved_limit { rng.below(10) } else { none }
  (Problem.new(sites, clients, Limits { max_open: 6, max_unserved_weight }), copy hidden)
}
