// A bakery in Ashby chooses where to add depots. Costs are in pounds a week.

import siting { Client, Limits, Plan, Problem, Site }

data Place { name: Str, x: Int, y: Int }
data Depot { place: Place, rent: Int, is_fixed: Bool = false }
data Town { place: Place, loads: Int }

const depots: List<Depot> = [
  Depot { place: Place { name: "Ashby", x: 10, y: 10 }, rent: 500, is_fixed: true },
  Depot { place: Place { name: "Crossways", x: 40, y: 30 }, rent: 900 },
  Depot { place: Place { name: "Dunmoor", x: 65, y: 15 }, rent: 400 },
  Depot { place: Place { name: "Fenwick", x: 25, y: 50 }, rent: 350 },
  Depot { place: Place { name: "Highgate", x: 70, y: 60 }, rent: 700 },
]

const towns: List<Town> = [
  Town { place: Place { name: "Ashby", x: 12, y: 8 }, loads: 30 },
  Town { place: Place { name: "Brill", x: 30, y: 15 }, loads: 12 },
  Town { place: Place { name: "Dunmoor", x: 62, y: 12 }, loads: 20 },
  Town { place: Place { name: "Eastry", x: 80, y: 30 }, loads: 8 },
  Town { place: Place { name: "Fenwick", x: 20, y: 48 }, loads: 15 },
  Town { place: Place { name: "Garth", x: 48, y: 55 }, loads: 6 },
]

// A load costs a pound a mile, and bread won't travel more than 60 miles.
fn cost_per_load(from: Place, to: Place) -> Int? {
  miles = (from.x - to.x).abs() + (from.y - to.y).abs()
  if miles <= 60 { miles } else { none }
}

fn bakery_problem(limits: Limits) -> Problem {
  sites = depots.map(depot => Site { opening_cost: depot.rent, is_fixed: depot.is_fixed })
  clients = towns.map(town => Client {
    weight: town.loads,
    costs: depots.map(depot => cost_per_load(depot.place, town.place)),
  })

  Problem.new(sites, clients, limits)
}

fn print_plan(plan: Plan) {
  Console.print("  It costs {plan.total}, and no plan can cost less than {plan.lower_bound}.")
  for damage in plan.damages {
    var served = List<Str>()
    for number, town in towns {
      if plan.assignments[number].site == damage.site { served.push(town.place.name) }
    }

    Console.print("  The {depots[damage.site].place.name} depot serves {served.join(", ")}.")
    stranded = damage.stranded.map(number => towns[number].place.name)
    cut_off = if stranded.is_empty() { "nobody" } else { stranded.join(", ") }
    Console.print("    Losing it would add {damage.extra_cost}, and cut off {cut_off}.")
  }
}

fn main() {
  for max_open in 1..=3 {
    Console.print("With at most {max_open.with_noun("depot", "depots")}:")
    plan = siting.solve(bakery_problem(Limits { max_open })) catch e {
      Console.print("  {e}")
      continue
    }

    print_plan(plan)
  }
}
