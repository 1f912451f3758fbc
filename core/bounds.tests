import ./problems { Client, Limits, Site }

// Its best choice is sites 0 and 2, for 37.
fn road() -> Problem {
  sites = [10, 50, 10].map(opening_cost => Site { opening_cost })
  clients = [
    Client { weight: 4, costs: [1, 5, 9] },
    Client { weight: 2, costs: [5, 1, 6] },
    Client { weight: 3, costs: [none, 5, 1] },
  ]

  Problem.new(sites, clients, Limits { min_open: 1, max_open: 2 })
}

test "good fees give the optimum" {
  fees = [12, 12, 13].map(fee => i128(fee) * parts)
  expect lower_bound(road(), Charges { fees, toll: 0 }) == 37
}

// The floating-point search isn't known to offer such fees, but nothing rules it out.
test "fees that are far out of range give the weakest bound" {
  wild = each(i128.min_value(), i128.max_value(), i128(1) << 100)
  expect lower_bound(road(), Charges { fees: [wild, wild, wild], toll: 0 }) == -max_amount
  expect lower_bound(road(), Charges { fees: [0, 0, 0], toll: wild }) == -max_amount
}

test "any fees give a true bound" (fees: [i128; 3], toll: i128) {
  expect -max_amount <= lower_bound(road(), Charges { fees: copy fees[..], toll }) <= 37
}

// Its best choice serves one of the two clients, for 11.
test "any fees and surcharge give a true bound under a limit" (small: [i8; 4], wild: [i128; 4]) {
  clients = [
    Client { costs: [0, none], outside_price: 1 },
    Client { costs: [none, 0], outside_price: 1 },
  ]
  sites = List.filled(2, Site { opening_cost: 10 })
  problem = Problem.new(sites, clients, Limits { max_unserved_weight: 1 })
  for numbers in [small.map(number => i128(number) * parts / 4), copy wild[..]] {
    charges = Charges { fees: copy numbers[..2], toll: numbers[2], surcharge: numbers[3] }
    expect -max_amount <= lower_bound(problem, charges) <= 11
  }
}
