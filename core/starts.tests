import ./problems { Limits }

test "if a problem has an answer, any draw is mended into a start" (seed: Int) {
  var rng = random.new(seed)
  sites = List.filled_by(10, _ => Site { opening_cost: 1, is_fixed: rng.chance(0.05) })
  allowed = List.filled_by(16, _ => List.filled_by(3, _ => rng.below(10)))
  chances = List.filled_by(10, _ => rng.float())
  for max_open in sites.count(site => site.is_fixed)..=10 {
    problem = Problem.from_function(
      sites,
      List.filled(16, 1),
      (site, client) => {
        if allowed[client].has(site) { some(1) } else { none }
      },
      Limits { max_open },
    )

    _ = first_choice(problem, 1_000_000) catch :impossible { continue }
    expect drawn_choice(problem, chances, 1_000_000, edit rng) is not none
  }
}

test "a ruled-out site is never drawn, whatever its chance" {
  sites = List.filled(3, Site { opening_cost: 1 })
  problem = Problem.from_function(sites, [1], (_, _) => 1).without([1])
  var rng = random.new(1)
  expect drawn_choice(problem, [1.0, 1.0, 1.0], 0, edit rng) == [true, false, true]
}
