// Solves large problems on which a few dear choices can ruin the plan, and fails if one does.
// test/dear_plans.sh runs this.

import siting
import ./shapes { Shape, problem_of }

fn costs_at_most(name: Str, total: Int, most: Int) -> Bool {
  Console.print("{name}: {total}, and may cost {most}")
  total <= most
}

fn leaves_a_dear_hub_closed() -> Bool {
  var is_cheap = true
  for hub_cost in [30_000_000, 1_000_000_000] {
    shape = Shape { name: "hub", opening_cost: 500_000, costs: :distance_within(1000), hub_cost }
    total = siting.solve(problem_of(shape)).total
    if not costs_at_most("a hub at {hub_cost}", total, 53_000_000) { is_cheap = false }
  }

  is_cheap
}

fn main() -> u8 { u8(Int(not leaves_a_dear_hub_closed())) }
