# siting

A Stet package that chooses which depots, mirrors or meeting points to open, so that opening costs and service costs together are low. It works on any cost table: the costs needn't be distances, and a site can be barred from serving a client.

Add it to your project with `stet add PATH/TO/THIS/FOLDER local/siting`.

```stet
import local/siting { Client, Limits, Problem, Site }

fn main() {
  sites = [
    Site { opening_cost: 10, is_fixed: true },
    Site { opening_cost: 50 },
    Site { opening_cost: 10 },
  ]

  // One cost for each site, paid for each unit of weight. With none, that site may not serve it.
  clients = [
    Client { weight: 4, costs: [1, 5, 9] },
    Client { weight: 2, costs: [5, 1, 6] },
    Client { weight: 3, costs: [none, 5, 1] },
  ]

  plan = siting.solve(Problem.new(sites, clients, Limits { max_open: 2 }))
  Console.print("open {plan.sites} for {plan.total}, and nothing beats {plan.lower_bound}")
  Console.print("client 2 goes to site {plan.assignments[2].site}")
  for damage in plan.damages {
    Console.print("losing site {damage.site} adds {damage.extra_cost} and strands {damage.stranded}")
  }
}
```
```text
open [0, 2] for 37, and nothing beats 37
client 2 goes to site 2
losing site 0 adds 34 and strands []
losing site 2 adds 0 and strands [2]
```
demo/main.stet is a longer example, in which a bakery chooses its depots.

## Calls
Sites and clients are known by their positions in your lists, from 0.

| Call | What it does |
|-|-|
| `Problem.new(sites, clients, limits)` | Checks and stores a problem. `Limits` has `min_open` and `max_open`, which count the fixed sites too, and can be left out. |
| `Problem.from_function(sites, weights, (site, client) => cost, limits)` | The same, without your building the table first. |
| `solve(problem, options)` | Chooses the sites. The same input always gives the same plan. |
| `improve(problem, sites, options)` | Starts from your own sites, and makes openings, closings and swaps that each lower the total. |
| `evaluate(problem, sites)` | Describes your own sites as they are. |

The last three return a `Plan`:

| Field | What it holds |
|-|-|
| `sites`, `is_open` | The open sites, as a rising list and as one flag for each site. |
| `assignments` | Each client's `site`, and its `backup` if another open site may serve it. |
| `opening_cost`, `service_cost`, `total` | What the plan costs. |
| `lower_bound` | No permitted choice costs less. If it equals `total`, the plan is the best there is. If not, a better plan may or may not exist. |
| `damages` | For each open site, what losing it would do: the `extra_cost` of sending its clients to their backups, and the `stranded` clients that have none. Look at both, since a stranded client adds no cost. |
| `is_settled` | No single permitted opening, closing or swap lowers the total. It can only be false after `evaluate`, or if you set `max_moves`. |

`Options` can be left out. It has `max_moves` (no limit) and `bound_rounds` (500), and for `solve` also `restarts` (8), `seed` and `max_cover_work`. siting.stet describes each.

## Numbers and failures
Costs and weights are whole numbers, so that totals and ties are exact. Use a small unit, such as cents or meters. A cost may be negative, and a weight may not. A problem is refused as `:too_large` if, with signs ignored, a cost is over 10^18, or all the opening costs and every client's dearest bill add up to more than that. So bar a pair with `none`, and not with a huge cost.

Every client has to be served. With barred pairs and a low `max_open`, that's a hard puzzle in itself, and `solve` can fail in two ways. `:impossible` means that no choice can do it. `:gave_up` means that it found none in a few seconds, though one may exist: raise `max_cover_work` or `max_open`, or pass a choice that you know to `improve`.

## Speed
The table takes 8 bytes for each pair of a site and a client. With the default options, on one core, bench/main.stet solves 1,000 sites by 10,000 clients in 1 to 3 seconds, and 5,000 by 20,000 in 11 seconds and 1.4 GB. Where costs are plain distances, its totals are within 0.5% of the bound. The gap is 3 to 10% where sites have a short range, and 19% on a table of random numbers.

## What's proved
For every plan that `solve`, `improve` or `evaluate` returns:
- Every client is assigned to its cheapest open site that is allowed to serve it, and its backup is the cheapest of the others.
- Fixed sites are open, and the number of open sites is within the limits. For the choices that `solve` starts from, that and serving every client are checked on every call. Each move after that is proved to keep them so.
- `is_settled` is true exactly when no single permitted opening, closing or swap lowers the total.
- The costs are the true ones, and no permitted choice costs less than `lower_bound`.
- Each damage has the true extra cost and the true stranded clients.

Also, `Problem.new` keeps the numbers that you gave it. `evaluate` and `improve` refuse just the choices that aren't permitted, `evaluate` changes nothing, and `improve` never raises the total.

## What's only tested
These are tested on examples and on random small problems, mostly against a model that tries every choice of sites:
- `solve` finds a plan when there is one, and says `:impossible` only when there's none.
- The plans are good and the bounds are close. Neither is guaranteed.
- `Problem.from_function` keeps your function's answers.
- Which problems are refused, the reason that each failure gives, the order of lists and how ties are broken.
- Calls finish, and don't panic. Sums and indexes are checked at run time, so a slip there would panic, and not give a wrong answer.
