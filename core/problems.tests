const two_sites: List<Site> = [Site { opening_cost: 5, is_fixed: true }, Site { opening_cost: 7 }]

test "a problem keeps the table that it was given" {
  clients = [Client { weight: 3, costs: [4, none] }, Client { costs: [-2, 0] }]
  problem = Problem.new(two_sites, clients)
  expect problem.cost(0, 0) == 4 and problem.cost(1, 0) is none
  expect problem.cost(0, 1) == -2 and problem.cost(1, 1) == 0
  expect problem.weights == [3, 1] and problem.min_open == 0 and problem.max_open == 2
}

test "a bad client is refused by its number" {
  good = Client { costs: [1, 2] }
  expect Problem.new(two_sites, [good, Client { ..good, weight: -1 }]) fails :negative_weight(1)
  expect Problem.new(two_sites, [good, Client { costs: [1] }]) fails :wrong_cost_count(1)
  expect Problem.new(two_sites, [Client { costs: [1, 2, 3] }]) fails :wrong_cost_count(0)
  expect Problem.new(two_sites, [good, Client { costs: [none, none] }]) fails :no_site_allowed(1)
  expect Problem.new([], [Client { costs: [] }]) fails :no_site_allowed(0)
}

test "limits that no number of sites can meet are refused" {
  expect Problem.new(two_sites, [], Limits { min_open: 3 }) fails :limits_conflict
  expect Problem.new(two_sites, [], Limits { min_open: 2, max_open: 1 }) fails :limits_conflict
  expect Problem.new(two_sites, [], Limits { max_open: 0 }) fails :limits_conflict
  expect Problem.new(two_sites, [], Limits { min_open: 2, max_open: 9 }).max_open == 2
}

test "a total may reach the limit, but not pass it" {
  sign = each(1, -1)
  clients = [Client { weight: 2, costs: [1, sign * (max_amount - 12) / 2] }]
  expect Problem.new(two_sites, clients).weights == [2]
  expect Problem.new(two_sites, [clients[0], Client { costs: [0, sign] }]) fails :too_large
}

// The claims take the limit from the code, so only this would notice a change to it.
test "the limit is the 10^18 that README.md gives" {
  expect Problem.new([Site { opening_cost: 10.pow(18) }], []) succeeds
  expect Problem.new([Site { opening_cost: 10.pow(18) + 1 }], []) fails :too_large
}

test "the ends of Int are refused, and don't overflow or pass for a barred pair" {
  huge = each(Int.min_value(), Int.max_value())
  expect Problem.new([Site { opening_cost: huge }], []) fails :too_large
  expect Problem.new(two_sites, [Client { weight: 0, costs: [1, huge] }]) fails :too_large

  heavy = Client { weight: Int.max_value(), costs: [1, max_amount] }
  expect Problem.new(two_sites, [heavy]) fails :too_large
}

test "a function's answers are kept, and it's asked once about each pair" {
  var asked = List<(Size, Size)>()
  problem = Problem.from_function(
    two_sites,
    [3, 0],
    (site, client) => {
      asked.push((site, client))
      if site > client { none } else { some(10 * site + client) }
    },
    Limits { min_open: 1, max_open: 1 },
  )

  expect asked.sorted() == [(0, 0), (0, 1), (1, 0), (1, 1)]
  expect problem.cost(0, 0) == 0 and problem.cost(1, 0) is none
  expect problem.cost(0, 1) == 1 and problem.cost(1, 1) == 11
  expect problem.weights == [3, 0] and problem.min_open == 1 and problem.max_open == 1
}

test "a problem keeps its prices, and the costs that are above them" {
  clients = [Client { costs: [4, 9], outside_price: 5 }, Client { costs: [1, 2] }]
  problem = Problem.new(two_sites, clients)
  expect problem.outside_prices == [5, none] and problem.cost(1, 0) == 9
}

test "a function's problem has a price for each client, or no prices" {
  expect Problem.from_function(two_sites, [1, 1], (_, _) => 7).outside_prices == [none, none]

  priced = Problem.from_function(two_sites, [1, 1], (_, _) => 7, outside_prices: [none, -3])
  expect priced.outside_prices == [none, -3] and priced.cost(0, 1) == 7

  prices = List<Int?>.filled(each(0, 1, 3), 5)
  expect Problem.from_function(
    two_sites,
    [1, 1],
    (_, _) => 7,
    outside_prices: prices,
  ) fails :wrong_price_count
}

test "a price counts as one more of its client's costs" {
  sign = each(1, -1)
  most = (max_amount - 12) / 2
  client = Client { weight: 2, costs: [1, 2], outside_price: sign * most }
  expect Problem.new(two_sites, [client]) succeeds
  expect Problem.new(two_sites, [
    Client { ..client, outside_price: sign * (most + 1) },
  ]) fails :too_large
  expect Problem.new(two_sites, [
    Client { weight: 2, costs: [1, most + 1], outside_price: 1 },
  ]) fails :too_large
}

test "a price is at most 10^18, even with no weight" {
  client = Client { weight: 0, costs: [1, 2], outside_price: each(max_amount, -max_amount) }
  expect Problem.new(two_sites, [client]) succeeds

  huge = each(max_amount + 1, -max_amount - 1, Int.min_value(), Int.max_value())
  expect Problem.new(two_sites, [Client { ..client, outside_price: huge }]) fails :too_large
}

test "the priced clients' weights may add up to 10^18, and the others' to anything" {
  half = Client { weight: max_amount / 2, costs: [0, 0], outside_price: 0 }
  heavy = Client { weight: Int.max_value(), costs: [0, 0] }
  expect Problem.new(two_sites, [half, heavy, half, heavy]) succeeds

  extra = Client { ..half, weight: each(1, Int.max_value()) }
  expect Problem.new(two_sites, [half, half, extra]) fails :too_large
}
