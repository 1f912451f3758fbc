// If a depot were lost, what should open instead?

import siting { Client, Problem, Site }

fn main() {
  sites = [Site { opening_cost: 10 }, Site { opening_cost: 50 }, Site { opening_cost: 30 }]
  clients = [
    Client { weight: 4, costs: [1, 5, 9] },
    Client { weight: 2, costs: [5, 7, 6], outside_price: 5 },
    Client { weight: 3, costs: [none, 5, 1], outside_price: 8 },
  ]

  problem = Problem.new(sites, clients)
  plan = siting.solve(problem)
  Console.print("open {plan.sites} for {plan.total}")

  losses: List<List<Int>> = [[0], [0, 2], [0, 1, 2]]
  for lost in losses {
    reduced = problem.without(lost) catch e {
      Console.print("without {lost}: {e}")
      continue
    }

    instead = siting.solve(reduced)
    Console.print("without {lost}: open {instead.sites} for {instead.total}")
  }
}
