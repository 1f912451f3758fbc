import ./problems { Client, Site }

fn problem_with(costs: [Int?]) -> Problem {
  client = Client { weight: 3, costs, outside_price: 1 << 54 }
  Problem.new(costs.map(_ => Site { opening_cost: 0 }), [client])
}

test "there's no bill at a site that's barred, or that costs more than the client's price" {
  problem = problem_with([7, none, (1 << 54) + 1])
  expect [0, 1, 2].map(site => bill_at(problem, site, 0)) == [21.0, no_bill, no_bill]
}

test "the two ways to round only differ past 2^53" {
  (cost, difference) = each(((1 << 53) - 1, 0.0), ((1 << 53) + 1, 4.0))
  expect nearest_bill(problem_with([cost]), 0, cost) - quick_bill(3.0, cost) == difference
}
