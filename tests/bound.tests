import siting { Client, Limits, Options, Site, solve }
import ./cases {
  priced_case, problem_of, random_case, reduced_case, ring, road, short_range_map, towns,
}
import ./model { Case }

test "the bound shows that a best plan is the best, with or without limits" {
  limits = each(Limits {}, Limits { max_open: 1 }, Limits { min_open: 3 })
  plan = solve(problem_of(Case { ..road(), limits }))
  expect plan.lower_bound == plan.total
}

test "the bound doesn't depend on having a good plan" {
  plan = siting.evaluate(problem_of(road()), [0, 1, 2])
  expect plan.total == 79 and plan.lower_bound == 37
}

test "evaluating spends rounds on the bound, and improving only those that it's given" {
  problem = problem_of(towns())
  plan = siting.evaluate(problem, [0, 1, 2])
  expect plan.total == 107 and plan.lower_bound == 48 and not plan.is_settled

  quick = siting.improve(problem, [0, 1, 2], Options { max_moves: 0, bound_rounds: 0 })
  expect quick.total == 107 and quick.lower_bound == 17
}

test "with no restarts and no rounds, the bound is just the clients' cheapest bills" {
  plan = solve(problem_of(ring(9, [1_000_000])), Options { restarts: 0, bound_rounds: 0 })
  expect plan.total == 509 and plan.lower_bound == 9
}

test "a choice that's ruinously dear doesn't spoil the bound" {
  var case = road()
  case.clients[2].costs[0] = 1_000_000_000_000
  expect siting.evaluate(problem_of(case), [0]).lower_bound == 37
}

test "however dear the choice, its bound is usually as good as solve's" {
  penalty = 10.pow(each(3, 6, 9, 12, 15))
  var close = 0, tried = 0
  for seed in 0..100 {
    var case = Case { ..random_case(seed), limits: Limits {} }
    everything = List.filled_by(case.sites.size + 1, site => site)
    if case.clients.any(client => client.costs.any(cost => (cost else 0).abs() > 1000)) { continue }
    if case.sites.any(site => site.opening_cost.abs() > 5000) { continue }
    case.sites.push(Site { opening_cost: penalty })
    for edit client in case.clients { client.costs.push(none) }

    problem = problem_of(case)
    good = solve(problem).lower_bound
    tried += 1
    close += Int(siting.evaluate(problem, everything).lower_bound >= good - good.abs() / 100)
  }

  expect tried >= 50 and 100 * close >= 95 * tried
}

// Fees of a half each give 1.5. No whole fees give more than 1.
test "the bound uses fractions of a unit, and rounds up" {
  case = Case {
    sites: List.filled(3, Site { opening_cost: 1 }),
    clients: [
      Client { costs: [0, 0, none] },
      Client { costs: [0, none, 0] },
      Client { costs: [none, 0, 0] },
    ],
  }

  expect solve(problem_of(case)).lower_bound == 2
}

test "no permitted choice beats the bound, however few rounds it gets" (seed: Int) {
  case = random_case(seed)
  optimum = case.optimum() else return
  for bound_rounds in [0, 1, 5, 500] {
    expect solve(problem_of(case), Options { bound_rounds }).lower_bound <= optimum
  }
}

test "the bound is usually within 1% of the optimum" {
  var close = 0, solvable = 0
  for seed in 0..300 {
    case = random_case(seed)
    optimum = case.optimum() else continue
    solvable += 1
    if optimum - solve(problem_of(case)).lower_bound <= optimum.abs() / 100 { close += 1 }
  }

  expect solvable >= 200 and 100 * close >= 90 * solvable
}

// Rounding errors once made huge fees look good here, and the bound overflowed.
test "large costs don't send the fees out of range" {
  case = random_case(65288, most_sites: 5)
  optimum = case.optimum() else panic("it has an answer")
  for open in case.every_choice().filter(choice => case.total(choice) is not none) {
    expect siting.evaluate(problem_of(case), open).lower_bound <= optimum
  }
}

// Small, huge and barred entries side by side, with totals that reach the limit.
test "a table of extremes gets an accurate plan and a true bound" (picks: [[u8; 4]; 5], most: u8) {
  huge = 125_000_000_000_000_000
  amounts = [0, 1, 2, 1000, huge, huge - 1, -huge]
  sites = picks[0].map(pick => Site { opening_cost: amounts[pick % 7], is_fixed: pick > 240 })
  clients = picks[1..].map(row => Client {
    weight: Int(row[0] % 5 != 0),
    costs: List.filled_by(4, site => if site == row[1] % 4 {
      some(amounts[row[site] % 7])
    } else {
      amounts.get(row[site] % 9)
    }),
  })

  max_open = max(sites.count(site => site.is_fixed), 1 + most % 4)
  case = Case { sites, clients, limits: Limits { max_open } }
  optimum = case.optimum() else return
  plan = solve(problem_of(case))
  case.expect_accurate(plan)
  expect plan.lower_bound <= optimum
}

test "the bound rises with the plan as the limit tightens" {
  (max_unserved_weight, total) = each((9, 48), (3, 48), (2, 57), (0, 57))
  expect solve(problem_of(towns(Limits { max_unserved_weight }))).lower_bound == total
}

// Each client has its own site, which costs 10 more than leaving it out.
test "the bound counts the clients that the limit keeps from going outside" {
  clients = List.filled_by(20, client => Client {
    costs: List.filled_by(20, site => if site == client { some(0) } else { none }),
    outside_price: 1,
  })

  limit = each(0, 1, 7, 19, 20)
  sites = List.filled(20, Site { opening_cost: 11 })
  plan = solve(problem_of(Case { sites, clients, limits: Limits { max_unserved_weight: limit } }))
  expect plan.total == 220 - 10 * limit and plan.lower_bound == plan.total
}

test "with prices, the plan is nearly always the best, and the bound is usually within 1%" {
  var best = 0, close = 0, solvable = 0
  for seed in 0..300 {
    case = priced_case(seed)
    optimum = case.optimum() else continue
    plan = solve(problem_of(case))
    solvable += 1
    best += Int(plan.total == optimum)
    close += Int(0 <= optimum - plan.lower_bound <= optimum.abs() / 100)
  }

  expect solvable >= 200 and 100 * best >= 99 * solvable and 100 * close >= 95 * solvable
}

test "on a map, the bound stays close when a limit forces a much dearer plan" {
  seed = each(1..=3)
  free = solve(short_range_map(seed, price: 110))
  limited = solve(short_range_map(seed, Limits { max_unserved_weight: 300 }, price: 110))
  expect 0 <= free.total - free.lower_bound <= free.total / 100
  expect limited.lower_bound > free.total + free.total / 10
  expect 0 <= limited.total - limited.lower_bound <= limited.total / 25
}

test "the bound is for the sites that are left, and ignores a ruled-out grant" {
  var case = Case { ..towns(), ruled_out: [0] }
  case.sites[0].opening_cost = each(10, -100)
  expect solve(problem_of(case)).lower_bound == 79
}

test "the bound doesn't make up min_open with a ruled-out site" {
  sites = [0, 5, 7, 9].map(opening_cost => Site { opening_cost })
  case = Case { sites, clients: [], limits: Limits { min_open: 2 }, ruled_out: [0] }
  expect solve(problem_of(case)).lower_bound == 12
}

test "ruling sites out gives the bound that leaving them off the list would" (seed: Int) {
  case = reduced_case(seed)
  choice = case.every_choice().first_where(open => case.total(open) is not none) else return
  left =
    List.filled_by(case.sites.size, site => Int(site)).filter(site => not case.ruled_out.has(site))
  restated = Case {
    sites: left.map(site => case.sites[site]),
    clients: case.clients.map(client => Client {
      ..client,
      costs: left.map(site => client.costs[site]),
    }),
    limits: case.limits,
  }

  renumbered = choice.map(site => Int(left.find(site) else panic("it's left")))
  expect siting.evaluate(problem_of(case), choice).lower_bound
    == siting.evaluate(problem_of(restated), renumbered).lower_bound
}

test "on a map, a plan without the best sites is still within 1% of its bound" {
  problem = short_range_map(each(1..=3), each(Limits {}, Limits { min_open: 60 }), price: 200)
  first = solve(problem)
  second = solve(problem.without(first.sites))
  expect second.sites.all(site => not first.is_open[site])
  expect second.lower_bound > first.total
  expect 0 <= second.total - second.lower_bound <= second.total / 100
}
