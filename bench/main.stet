// Times some large problems, and shows how far each total is from its lower bound.

import siting { Limits }
import ./maps { Layout, large, map_of }

data Row {
  name: Str,
  layout: Layout,
  ruled_out: Size = 0,      // This many of the first sites. Ruling them out is timed too.
  evaluated: Size? = none,  // It evaluates this many of the first sites, instead of solving.
}

const largest = Layout { ..large(100_000), sites: 5000, clients: 20_000 }

// The largest table, in which every client weighs 1.
const even = Layout { ..largest, opening_costs: :between(0, 0), weights: :skewed(1.0) }
const tied = Layout { ..even, opening_costs: :in_turn([1000]), tariff: :flat }

// The clients weigh 34,227 in all, so this serves 95% of them.
const most_served = Limits { max_unserved_weight: 1711 }

const rows: List<Row> = [
  row("cheap sites", large(20_000)),
  row("dear sites", large(5_000_000)),
  row("at most 10", Layout { ..large(0), limits: Limits { max_open: 10 } }),
  row("at most 100", Layout { ..large(0), limits: Limits { max_open: 100 } }),
  row("at least 300", Layout { ..large(200_000), limits: Limits { min_open: 300 } }),
  row("uneven weights", Layout { ..large(100_000_000), weights: :skewed(100_000.0) }),
  row("short range", Layout { ..large(500_000), range: 1000 }),
  row("dear hub", Layout { ..large(500_000), range: 1000, hub_cost: 1_000_000_000 }),
  row("tight range", Layout { ..large(0), range: 1000, limits: Limits { max_open: 52 } }),
  row("no geometry", Layout { ..large(200_000), tariff: :arbitrary }),
  row("many sites", Layout { ..large(5000), sites: 100_000, clients: 100 }),
  row("many clients", Layout { ..large(5_000_000), sites: 100, clients: 100_000 }),
  row("100M pairs", largest),
  row("priced", priced(200_000, Limits {})),
  row("priced, limit", priced(200_000, most_served)),
  row("priced, both", priced(200_000, Limits { ..most_served, max_open: 36 })),
  row("priced, dear", priced(500_000, Limits {})),
  row("dear, limit", priced(500_000, most_served)),
  row("dearer, limit", priced(2_000_000, most_served)),
  Row { name: "cheap, less 1", layout: large(20_000), ruled_out: 1 },
  Row { name: "cheap, less 500", layout: large(20_000), ruled_out: 500 },
  Row { name: "limit, less 500", layout: priced(200_000, most_served), ruled_out: 500 },
  Row { name: "100M, less 1", layout: largest, ruled_out: 1 },
  row("100M, tied", tied),
  Row { name: "tied, evaluate", layout: tied, evaluated: 2 },
  row("100M, up to 100", Layout { ..even, limits: Limits { max_open: 100 } }),
  row("100M, up to 2", Layout { ..even, limits: Limits { max_open: 2 } }),
]

fn row(name: Str, take layout: Layout) -> Row { Row { name, layout } }

fn priced(least_cost: Int, limits: Limits) -> Layout {
  Layout { ..large(least_cost), limits, outside_price: 1000 }
}

fn main() {
  for entry in rows {
    problem = map_of(1, entry.layout)
    ruled_out = List.filled_by(entry.ruled_out, site => Int(site))
    start = Clock.monotonic()
    plan = if entry.evaluated is some(count) {
      siting.evaluate(problem, List.filled_by(count, site => Int(site)))
    } else if ruled_out.is_empty() {
      siting.solve(problem)
    } else {
      siting.solve(problem.without(ruled_out))
    }

    seconds = (Clock.monotonic() - start).float_seconds().to_fixed(2)
    gap = (100.0 * F64(plan.total - plan.lower_bound) / F64(plan.total)).to_fixed(3)
    outcome = "{plan.sites.size} open, {plan.unserved_weight} unserved, total {plan.total}"
    Console.print("{entry.name.pad_end(15)} {seconds} s, {outcome}, gap {gap}%")
  }
}
