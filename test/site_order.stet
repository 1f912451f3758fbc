// The order that the sites are listed in shouldn't make a search much slower.

import random
import siting { Options, Problem, Site }

const site_count = 1000
const client_count = 300

// The quickest of three searches that start with every site open. `places` says which site comes
// where in the list.
fn time_to_improve(places: [Int]) -> Duration {
  problem = Problem.from_function(
    List.filled(site_count, Site { opening_cost: 1_000_000 }),
    List.filled(client_count, 1),
    (site, client) => (places[site] - 3 * client).abs(),
  )

  times = List.filled_by(3, _ => {
    start = Clock.monotonic()
    _ = siting.improve(problem, places, Options { bound_rounds: 0 }) catch e { panic("{e}") }
    Clock.monotonic() - start
  })

  times.min() else panic("there are three")
}

fn main() -> u8 {
  in_order = List.filled_by(site_count, place => Int(place))
  var shuffled = copy in_order, rng = random.new(1)
  rng.shuffle(edit shuffled)

  (time, usual) = (time_to_improve(in_order), time_to_improve(shuffled))
  Console.print("{time} in order, and {usual} shuffled")
  if time > usual * 5 { 1 } else { 0 }
}
