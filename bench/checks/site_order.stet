// Closing sites shouldn't take much longer when costs tie, or follow the order of the list, than
// when they're random.

import random
import siting { Options, Problem, Site }
import ./reports { Report }
import ./stopwatch { time_of }

const site_count = 1000
const client_count = 300

type Pattern = flat | zones | road | ranked

fn cost_of(pattern: Pattern, place: Int, client: Int) -> Int {
  match pattern {
    :flat => 5
    :zones => if place % 3 == client % 3 { 1 } else { 3 }
    :road => (place - 3 * client).abs()
    :ranked => place
  }
}

// How long it takes to improve on having every site open. `places` says which site comes where in
// the list.
fn time_to_improve(places: [Int], cost: fn(Int, Int) -> Int) -> Duration {
  problem = Problem.from_function(
    List.filled(site_count, Site { opening_cost: 1_000_000 }),
    List.filled(client_count, 1),
    (site, client) => cost(places[site], client),
  )

  time_of(() => {
    _ = siting.improve(problem, places, Options { bound_rounds: 0 }) catch e { panic("{e}") }
  })
}

fn main() -> u8 {
  rising = List.filled_by(site_count, place => Int(place))
  var rng = random.new(1), report = Report.new()
  noise = List.filled_by(site_count, _ => rng.below(1000))
  usual = time_to_improve(rising, (place, _) => noise[place])

  orders = [("rising", rising), ("falling", rising.reversed())]
  for pattern in Pattern.all {
    for (name, places) in orders {
      time = time_to_improve(places, (place, client) => cost_of(pattern, place, client))
      report.at_most("{pattern.name}, {name}", time, usual * 5)
    }
  }

  report.exit_code()
}
