import ./problems { Limits, Site }

// The fees are whole numbers, so that no sum is rounded. They move by large and small steps.
test "reading some of the rows gives what the shortlists do" (seed: Int) {
  var rng = random.new(seed)
  sites =
    List.filled_by(12, site => Site { opening_cost: rng.below(300) - 20, is_fixed: site == 3 })
  min_open = rng.below(8)
  problem = Problem
    .from_function(
      sites,
      List.filled_by(15, _ => rng.below(4)),
      (_, _) => if rng.chance(0.2) { none } else { some(rng.below(40) - 5) },
      Limits { min_open, max_open: min_open + 1 + rng.below(5) },
      List.filled_by(15, _ => some(rng.below(60))),
    )
    .without([5])

  var relaxation = Relaxation.new(problem), fees = List.filled(15, 30.0)
  for _ in 0..40 {
    step = [1, 3, 50][rng.below(3)]
    for edit fee in fees { fee += F64(rng.between(-step, step)) }

    read = relaxation.open_by_rows(fees)
    listed = relaxation.open_by_shortlists(fees)
    expect (read.is_open, read.toll, read.servers) == (listed.is_open, listed.toll, listed.servers)
    for site, flag in listed.is_open {
      expect read.net_costs[site] <= listed.net_costs[site]
      if flag { expect read.net_costs[site] == listed.net_costs[site] }
    }
  }
}
