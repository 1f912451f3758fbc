// A courier takes the towns that aren't worth a depot, as long as we serve enough ourselves.

import siting { Client, Limits, Problem, Site }

fn main() {
  sites = [Site { opening_cost: 10 }, Site { opening_cost: 50 }, Site { opening_cost: 30 }]
  clients = [
    Client { weight: 4, costs: [1, 5, 9] },  // With no price, it has to be served.
    Client { weight: 2, costs: [5, 7, 6], outside_price: 5 },
    Client { weight: 3, costs: [none, 5, 1], outside_price: 8 },
  ]

  for limit in [3, 2] {
    plan = siting.solve(Problem.new(sites, clients, Limits { max_unserved_weight: limit }))
    Console.print("limit {limit}: open {plan.sites} for {plan.total}, leaving out {plan.unserved}")
    match plan.assignments[2].site {
      some(site) => Console.print("  client 2 goes to site {site}")
      none => Console.print("  client 2 goes outside")
    }

    for damage in plan.damages {
      verdict = if damage.exceeds_limit { "over" } else { "within" }
      Console.print("  losing {damage.site} sends out {damage.sent_outside}, {verdict} the limit")
    }
  }
}
