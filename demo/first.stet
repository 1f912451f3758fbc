// README.md's example. Keep the two alike.

import siting { Client, Limits, Problem, Site }

fn main() {
  sites = [
    Site { opening_cost: 10, is_fixed: true },
    Site { opening_cost: 50 },
    Site { opening_cost: 10 },
  ]

  // One cost for each site, paid for each unit of weight. With none, that site may not serve it.
  clients = [
    Client { weight: 4, costs: [1, 5, 9] },
    Client { weight: 2, costs: [5, 1, 6] },
    Client { weight: 3, costs: [none, 5, 1] },
  ]

  plan = siting.solve(Problem.new(sites, clients, Limits { max_open: 2 }))
  Console.print("open {plan.sites} for {plan.total}, and nothing beats {plan.lower_bound}")
  if plan.assignments[2].site is some(site) { Console.print("client 2 goes to site {site}") }
  for damage in plan.damages {
    Console.print(
      "losing site {damage.site} adds {damage.extra_cost} and strands {damage.stranded}"
    )
  }
}
