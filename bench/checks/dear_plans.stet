// Plans large problems on which a few dear choices can ruin the plan, and fails if one does.

import siting { Limits }
import ../maps { Layout, barely_covered, half_dear, large, map_of }
import ./reports { Report }

const short_range = Layout { ..large(500_000), range: 1000 }

fn leaves_a_dear_hub_closed(edit report: Report) {
  for hub_cost in [30_000_000, 1_000_000_000] {
    total = siting.solve(map_of(1, Layout { ..short_range, hub_cost })).total
    report.at_most("a hub at {hub_cost}", total, 53_000_000)
  }
}

// On each of these maps, 24 of the cheap sites can serve everybody.
fn opens_no_needless_dear_site(edit report: Report) {
  for dear in [10_000_000, 1_000_000_000] {
    limits = Limits { max_open: 24 }
    layout = Layout { ..half_dear, opening_costs: :in_turn([dear, 500_000]), limits }
    for seed in [1, 4, 5, 6, 8, 11, 12, 13, 16, 17, 18, 19, 20] {
      total = siting.solve(map_of(seed, layout)).total
      most = if seed == 1 { 14_000_000 } else { 14_300_000 }
      report.at_most("map {seed} with sites at {dear}", total, most)
    }
  }
}

// Leaving anybody out would cost far more than it allows.
fn pays_no_needless_price(edit report: Report) {
  layout = Layout { ..barely_covered, outside_price: 1_000_000_000 }
  for seed in 1..=6 {
    total = siting.solve(map_of(seed, layout)).total
    report.at_most("map {seed} with prices", total, 19_500_000)
  }
}

fn improving_closes_a_dear_hub(edit report: Report) {
  mine = siting.solve(map_of(1, short_range)).sites.map(site => Int(site)) + [short_range.sites]
  for hub_cost in [30_000_000, 1_000_000_000] {
    total = siting.improve(map_of(1, Layout { ..short_range, hub_cost }), mine).total
    report.at_most("my hub at {hub_cost}", total, 51_284_949)
  }
}

// The even sites are the dear ones, and on each of these maps the odd ones can serve everybody.
fn improving_closes_every_dear_site(edit report: Report) {
  for seed in 1..=8 {
    plan = siting.improve(map_of(seed, half_dear), List.filled_by(300, site => Int(site)))
    kept = plan.sites.count(site => site % 2 == 0)
    report.exactly("dear sites that stay on map {seed}", kept, 0)
  }
}

fn main() -> u8 {
  var report = Report.new()
  leaves_a_dear_hub_closed(edit report)
  opens_no_needless_dear_site(edit report)
  pays_no_needless_price(edit report)
  improving_closes_a_dear_hub(edit report)
  improving_closes_every_dear_site(edit report)
  report.exit_code()
}
