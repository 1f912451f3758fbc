// Measures how far plans are from the best that's known, on problems where some things are far
// dearer than others. README.md has the figures.

import random
import siting { Client, Limits, Options, Problem, Site }
import ./maps { Layout, barely_covered, half_dear, map_of }
import ./traps { Trap, planted }

// A problem, and the total of a choice that it permits.
data Trial { problem: Problem, known: Int }

type Family = small | dear_sites | dear_sites_and_limit | high_prices | hidden

// Up to 10 sites that cost from 10 to 10^6, against the best of every choice.
fn small_trial(seed: Int) -> Trial? {
  var rng = random.new(seed)
  sites = List.filled_by(3 + rng.below(8), _ => Site { opening_cost: 10.pow(1 + rng.below(6)) })
  priced_share = [0.0, 0.5, 1.0][rng.below(3)]
  clients = List.filled_by(2 + rng.below(11), _ => Client {
    weight: 1 + rng.below(40),
    costs: sites.map(_ => if rng.chance(0.4) { some(1 + rng.below(2)) } else { none }),
    outside_price: if rng.chance(priced_share) { some(2 * 10.pow(rng.below(8))) } else { none },
  })

  max_open: Size? = if rng.chance(0.6) { 1 + rng.below(4) } else { none }
  max_unserved_weight: Int? = if rng.chance(0.5) { rng.below(100) } else { none }
  problem = Problem.new(sites, clients, Limits { max_open, max_unserved_weight }) catch _ {
    return none
  }

  numbers = List.filled_by(sites.size, site => Int(site))
  var totals = List<Int>()
  for mask in 0..(1 << sites.size) {
    choice = numbers.filter(site => ((mask >> site) & 1) == 1)
    plan = siting.improve(problem, choice, Options { max_moves: 0, bound_rounds: 0 }) catch _ {
      continue
    }

    totals.push(plan.total)
  }

  Trial { known: try totals.min(), problem }
}

// Against the plan for a narrower problem, in which nothing dear is allowed.
fn narrowed_trial(take problem: Problem, narrower: Problem) -> Trial? {
  plan = siting.solve(narrower) catch _ { return none }
  Trial { problem, known: plan.total }
}

fn dear_sites_trial(seed: Int, layout: Layout) -> Trial? {
  problem = map_of(seed, layout)
  narrower = problem.without(List.filled_by(150, half => 2 * half)) catch _ { return none }
  narrowed_trial(problem, narrower)
}

// Returns none if no choice is known.
fn trial_of(family: Family, seed: Int) -> Trial? {
  match family {
    :small => small_trial(seed)
    :dear_sites => dear_sites_trial(seed, Layout { ..half_dear, limits: Limits { max_open: 24 } })
    :dear_sites_and_limit => {
      limits = Limits { max_open: 17, max_unserved_weight: 115 }
      dear_sites_trial(seed, Layout { ..half_dear, limits, outside_price: 1500 })
    }
    :high_prices => {
      priced = map_of(seed, Layout { ..barely_covered, outside_price: 1_000_000_000 })
      narrowed_trial(priced, map_of(seed, barely_covered) catch _ { return none })
    }
    :hidden => {
      (problem, sites) = planted(seed, Trap.all[seed % Trap.all.size])
      Trial { known: siting.evaluate(problem, sites).total, problem }
    }
  }
}

fn main() {
  for family in Family.all {
    count = match family {
      :small => 20_000
      :hidden => 600
      :dear_sites | :dear_sites_and_limit | :high_prices => 60
    }

    var trials = List<Trial>()
    for seed in 1..=count {
      if trial_of(family, seed) is some(trial) { trials.push(trial) }
    }

    for restarts in [0, 8, 50] {
      var ratios = List<F64>()
      for trial in trials {
        ratios.push(F64(siting.solve(trial.problem, Options { restarts }).total) / F64(trial.known))
      }

      far_off = ratios.count(ratio => ratio > 1.1)
      worst = (ratios.max() else panic("every family has trials")).to_fixed(2)
      outcome = "{far_off} of {trials.size} are over 10% dearer, and the worst costs {worst} times"
      Console.print("{family.name}, {restarts} restarts: {outcome}")
    }
  }
}
