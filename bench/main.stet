// Times some large problems, and shows how far each total is from its lower bound.

import siting { Limits }
import ./shapes { Costs, Shape, problem_of }

const rows: List<Shape> = [
  Shape { name: "cheap sites", opening_cost: 20_000 },
  Shape { name: "dear sites", opening_cost: 5_000_000 },
  Shape { name: "at most 10", limits: Limits { max_open: 10 } },
  Shape { name: "at most 100", limits: Limits { max_open: 100 } },
  Shape { name: "at least 300", opening_cost: 200_000, limits: Limits { min_open: 300 } },
  Shape { name: "uneven weights", opening_cost: 100_000_000, heaviest: 100_000.0 },
  Shape { name: "short range", opening_cost: 500_000, costs: :distance_within(1000) },
  Shape {
    name: "dear hub",
    opening_cost: 500_000,
    costs: :distance_within(1000),
    hub_cost: 1_000_000_000,
  },
  Shape { name: "tight range", costs: :distance_within(1000), limits: Limits { max_open: 52 } },
  Shape { name: "no geometry", opening_cost: 200_000, costs: :arbitrary },
  Shape { name: "many sites", sites: 100_000, clients: 100, opening_cost: 5000 },
  Shape { name: "many clients", sites: 100, clients: 100_000, opening_cost: 5_000_000 },
  Shape { name: "100M pairs", sites: 5000, clients: 20_000, opening_cost: 100_000 },
  // The clients weigh 34,227 in all, so a limit of 1,711 serves 95% of them.
  priced("priced", 200_000, Limits {}),
  priced("priced, limit", 200_000, Limits { max_unserved_weight: 1711 }),
  priced("priced, both", 200_000, Limits { max_open: 36, max_unserved_weight: 1711 }),
  priced("priced, dear", 500_000, Limits {}),
  priced("dear, limit", 500_000, Limits { max_unserved_weight: 1711 }),
  priced("dearer, limit", 2_000_000, Limits { max_unserved_weight: 1711 }),
  Shape { name: "cheap, less 1", opening_cost: 20_000, ruled_out: 1 },
  Shape { name: "cheap, less 500", opening_cost: 20_000, ruled_out: 500 },
  Shape {
    ..priced("limit, less 500", 200_000, Limits { max_unserved_weight: 1711 }),
    ruled_out: 500,
  },
  Shape { name: "100M, less 1", sites: 5000, clients: 20_000, opening_cost: 100_000, ruled_out: 1 },
  even("100M, tied", :tied, Limits {}),
  Shape { ..even("tied, evaluate", :tied, Limits {}), evaluated: 2 },
  even("100M, up to 100", :distance, Limits { max_open: 100 }),
  even("100M, up to 2", :distance, Limits { max_open: 2 }),
]

fn priced(name: Str, opening_cost: Int, limits: Limits) -> Shape {
  Shape { name, opening_cost, limits, outside_price: 1000 }
}

// The largest table, in which every client weighs 1.
fn even(name: Str, costs: Costs, limits: Limits) -> Shape {
  Shape { name, sites: 5000, clients: 20_000, costs, heaviest: 1.0, limits }
}

fn main() {
  for shape in rows {
    problem = problem_of(shape)
    ruled_out = List.filled_by(shape.ruled_out, site => Int(site))
    start = Clock.monotonic()
    plan = if shape.evaluated is some(count) {
      siting.evaluate(problem, List.filled_by(count, site => Int(site)))
    } else if ruled_out.is_empty() {
      siting.solve(problem)
    } else {
      siting.solve(problem.without(ruled_out))
    }

    seconds = (Clock.monotonic() - start).float_seconds().to_fixed(2)
    gap = (100.0 * F64(plan.total - plan.lower_bound) / F64(plan.total)).to_fixed(3)
    outcome = "{plan.sites.size} open, {plan.unserved_weight} unserved, total {plan.total}"
    Console.print("{shape.name.pad_end(15)} {seconds} s, {outcome}, gap {gap}%")
  }
}
