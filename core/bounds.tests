import ./problems { Client, Limits, Site }

// Its best choice is sites 0 and 2, for 37.
fn road() -> Problem {
  sites = [10, 50, 10].map(opening_cost => Site { opening_cost })
  clients = [
    Client { weight: 4, costs: [1, 5, 9] },
    Client { weight: 2, costs: [5, 1, 6] },
    Client { weight: 3, costs: [none, 5, 1] },
  ]

  Problem.new(sites, clients, Limits { min_open: 1, max_open: 2 })
}

test "good prices give the optimum" {
  of_client = [12, 12, 13].map(price => i128(price) * parts)
  expect lower_bound(road(), Prices { of_client, toll: 0 }) == 37
}

// The floating-point search isn't known to offer such prices, but nothing rules it out.
test "prices that are far out of range give the weakest bound" {
  wild = each(i128.min_value(), i128.max_value(), i128(1) << 100)
  expect lower_bound(road(), Prices { of_client: [wild, wild, wild], toll: 0 }) == -max_amount
  expect lower_bound(road(), Prices { of_client: [0, 0, 0], toll: wild }) == -max_amount
}

test "any prices give a true bound" (of_client: [i128; 3], toll: i128) {
  expect -max_amount <= lower_bound(road(), Prices { of_client: copy of_client[..], toll }) <= 37
}
