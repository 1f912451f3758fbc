import ./problems { Limits, Site }
import ./starts

// Otherwise the check at the end of `roam` would quietly throw its work away.
test "a roamer has a total just when the choice is permitted, and it's the real one" (seed: Int) {
  var rng = random.new(seed)
  sites =
    List.filled_by(10, site => Site { opening_cost: rng.below(300) - 20, is_fixed: site == 3 })
  min_open = rng.below(5)
  full = Problem.from_function(
    sites,
    List.filled_by(15, _ => rng.below(4)),
    (site, client) => if site == client % 3 or rng.chance(0.3) {
      some(rng.below(40) - 5)
    } else {
      none
    },
    Limits { min_open, max_open: 4 + rng.below(3), max_unserved_weight: rng.below(10) },
    List.filled_by(15, _ => if rng.chance(0.3) { none } else { some(35 + rng.below(60)) }),
  )

  problem = full.without([5])
  start = search.descend(problem, starts.first_choice(problem, 1_000_000), 0)
  var roamer = Roamer.new(problem, start, 0)
  for _ in 0..100 {
    roamer.pressure = 1000.0.pow(rng.float())
    total = roamer.total()
    expect problem.min_open <= roamer.open_sites.size <= problem.max_open
    choice: List<Bool>? = choices.from_sites(
      problem,
      roamer.open_sites.map(site => Int(site)),
    ) catch _ {
      none
    }

    expect total == choice.map(is_open => F64(search.descend(problem, is_open, 0).total))
    roamer.step(roamer.apply_pressure(is_over: total is none).waiting, edit rng)
  }
}
