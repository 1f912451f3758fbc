// Plans large problems on which a few dear choices can ruin the plan, and fails if one does.
// test/dear_plans.sh runs this.

import siting { Limits }
import ./maps { Layout, barely_covered, half_dear, large, map_of }

const short_range = Layout { ..large(500_000), range: 1000 }

fn costs_at_most(name: Str, total: Int, most: Int) -> Bool {
  Console.print("{name}: {total}, and may cost {most}")
  total <= most
}

fn leaves_a_dear_hub_closed() -> Bool {
  var is_cheap = true
  for hub_cost in [30_000_000, 1_000_000_000] {
    total = siting.solve(map_of(1, Layout { ..short_range, hub_cost })).total
    if not costs_at_most("a hub at {hub_cost}", total, 53_000_000) { is_cheap = false }
  }

  is_cheap
}

// On each of these maps, 24 of the cheap sites can serve everybody.
fn opens_no_needless_dear_site() -> Bool {
  var is_cheap = true
  for dear in [10_000_000, 1_000_000_000] {
    limits = Limits { max_open: 24 }
    layout = Layout { ..half_dear, opening_costs: :in_turn([dear, 500_000]), limits }
    for seed in [1, 4, 5, 6, 8, 11, 12, 13, 16, 17, 18, 19, 20] {
      total = siting.solve(map_of(seed, layout)).total
      most = if seed == 1 { 14_000_000 } else { 14_300_000 }
      if not costs_at_most("map {seed} with sites at {dear}", total, most) { is_cheap = false }
    }
  }

  is_cheap
}

// Leaving anybody out would cost far more than it allows.
fn pays_no_needless_price() -> Bool {
  layout = Layout { ..barely_covered, outside_price: 1_000_000_000 }
  var is_cheap = true
  for seed in 1..=6 {
    total = siting.solve(map_of(seed, layout)).total
    if not costs_at_most("map {seed} with prices", total, 19_500_000) { is_cheap = false }
  }

  is_cheap
}

fn improving_closes_a_dear_hub() -> Bool {
  mine = siting.solve(map_of(1, short_range)).sites.map(site => Int(site)) + [short_range.sites]
  var is_cheap = true
  for hub_cost in [30_000_000, 1_000_000_000] {
    total = siting.improve(map_of(1, Layout { ..short_range, hub_cost }), mine).total
    if not costs_at_most("my hub at {hub_cost}", total, 51_284_949) { is_cheap = false }
  }

  is_cheap
}

// The even sites are the dear ones, and on each of these maps the odd ones can serve everybody.
fn improving_closes_every_dear_site() -> Bool {
  var is_cheap = true
  for seed in 1..=8 {
    plan = siting.improve(map_of(seed, half_dear), List.filled_by(300, site => Int(site)))
    kept = plan.sites.filter(site => site % 2 == 0)
    Console.print("all of map {seed}: {plan.total}, and keeps the dear sites {kept}")
    if not kept.is_empty() { is_cheap = false }
  }

  is_cheap
}

fn main() -> u8 {
  verdicts = [
    leaves_a_dear_hub_closed(),
    opens_no_needless_dear_site(),
    pays_no_needless_price(),
    improving_closes_a_dear_hub(),
    improving_closes_every_dear_site(),
  ]

  u8(Int(verdicts.has(false)))
}
