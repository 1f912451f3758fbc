# siting

A Stet package that chooses which depots, mirrors or meeting points to open, so that opening costs and service costs together are low. It works on any cost table: the costs needn't be distances, and a site can be barred from serving a client.

Add it to your project with `stet add PATH/TO/THIS/FOLDER local/siting`.

```stet
import local/siting { Client, Limits, Problem, Site }

fn main() {
  sites = [
    Site { opening_cost: 10, is_fixed: true },
    Site { opening_cost: 50 },
    Site { opening_cost: 10 },
  ]

  // One cost for each site, paid for each unit of weight. With none, that site may not serve it.
  clients = [
    Client { weight: 4, costs: [1, 5, 9] },
    Client { weight: 2, costs: [5, 1, 6] },
    Client { weight: 3, costs: [none, 5, 1] },
  ]

  plan = siting.solve(Problem.new(sites, clients, Limits { max_open: 2 }))
  Console.print("open {plan.sites} for {plan.total}, and nothing beats {plan.lower_bound}")
  Console.print("client 2 goes to site {plan.assignments[2].site}")
  for damage in plan.damages {
    Console.print("losing site {damage.site} adds {damage.extra_cost} and strands {damage.stranded}")
  }
}
```
```text
open [0, 2] for 37, and nothing beats 37
client 2 goes to site 2
losing site 0 adds 34 and strands []
losing site 2 adds 0 and strands [2]
```
demo/main.stet is a longer example, in which a bakery chooses its depots.

## Calls
Sites and clients are known by their positions in your lists, from 0.

| Call | What it does |
|-|-|
| `Problem.new(sites, clients, limits)` | Checks and stores a problem. `Limits` has `min_open` and `max_open`, which count the fixed sites too, and can be left out. |
| `Problem.from_function(sites, weights, (site, client) => cost, limits)` | The same, without your building the table first. |
| `solve(problem, options)` | Chooses the sites. The same input always gives the same plan. |
| `improve(problem, sites, options)` | Starts from your own sites, and makes openings, closings and swaps that each lower the total. |
| `evaluate(problem, sites)` | Describes your own sites as they are. |

The last three return a `Plan`:

| Field | What it holds |
|-|-|
| `sites`, `is_open` | The open sites, as a rising list and as one flag for each site. |
| `assignments` | Each client's `site`, and its `backup` if another open site may serve it. |
| `opening_cost`, `service_cost`, `total` | What the plan costs. |
| `lower_bound` | No permitted choice costs less. If it equals `total`, the plan is the best there is. If not, a better plan may or may not exist. |
| `damages` | For each open site, what losing it would do: the `extra_cost` of sending its clients to their backups, and the `stranded` clients that have none, in rising order. Look at both, since a stranded client adds no cost. |
| `is_settled` | No single permitted opening, closing or swap lowers the total. It can only be false after `evaluate`, or if you set `max_moves`. |

`Options` can be left out. It has `max_moves` (no limit) and `bound_rounds` (500), and for `solve` also `restarts` (8), `seed` and `max_cover_work`. siting.stet describes each.

## Numbers and failures
Costs and weights are whole numbers, so that totals and ties are exact. Use a small unit, such as cents or meters. A cost may be negative, and a weight may not. A problem is refused as `:too_large` if, with signs ignored, a cost is over 10^18, or all the opening costs and every client's dearest bill add up to more than that. So bar a pair with `none`, and not with a huge cost.

Every client has to be served. With barred pairs and a low `max_open`, that's a hard puzzle in itself, and `solve` can fail in two ways. `:impossible` means that no choice can do it. `:gave_up` means that it found none in a few seconds, though one may exist: raise `max_cover_work` or `max_open`, or pass a choice that you know to `improve`.

## Speed
The table takes 8 bytes for each pair of a site and a client, and a call can need some 30 more where sites are dear or `max_open` is tight. With the default options, on one core, bench/main.stet solves 1,000 sites by 10,000 clients in 1 to 10 seconds, and 5,000 by 20,000 in 11 to 25 seconds and 1.4 GB, depending on the machine. Where costs are plain distances, its totals are within 0.5% of the bound. The gap is 1 to 10% where sites have a short range, and about 19% on a table of random numbers.

Two kinds of problem are slower than their tables suggest:
- Far more sites are open than there are clients. Each pass then takes time for every pair of an open site and a closed one, so 20,000 open of 40,000, for 100 clients, takes 6 seconds.
- Hundreds of swaps each close a site that's nearest to most clients. That takes a poor start, a high `min_open`, and clients that rank the sites alike. At 1,000 by 10,000 it can take 17 seconds.

## What's proved
For every plan that `solve`, `improve` or `evaluate` returns:
- Every client is assigned to its cheapest open site that is allowed to serve it, and its backup is the cheapest of the others. In both, a tie goes to the lowest-numbered site.
- Fixed sites are open, and the number of open sites is within the limits. `sites` lists each open site once, in rising order.
- `is_settled` is true exactly when no single permitted opening, closing or swap lowers the total.
- The costs are the true ones, and no permitted choice costs less than `lower_bound`.
- Each damage has the true extra cost, and lists each stranded client once, in rising order.

About what's accepted and refused:
- `Problem.new` keeps the numbers that you gave it. It accepts a problem exactly when no weight is negative, each client has one cost for each site and some site that may serve it, some number of open sites fits the limits, and the problem isn't too large.
- `Problem.from_function` keeps your function's answers, and accepts just what `Problem.new` would.
- `evaluate` and `improve` refuse just the choices that aren't permitted. `evaluate` changes nothing, and `improve` never raises the total.
- `solve` says `:impossible` only when no choice is permitted, whatever `max_cover_work` is.
- `solve` doesn't fail if `max_open` is left out or lets every site open, or if no pair is barred and `max_open` is at least 1.

`Problem.new`, `evaluate`, `improve` and `solve` always finish. The first three never panic, and `solve` has just the one exception below.

### Where the proofs stop
- When `max_open` is tight, `solve` searches for a way to serve everybody, and keeps 64-bit tallies of its work and of each site's use. That these don't overflow is checked at run time (core/cover/tallies.stet), so one that did would panic, and not give a wrong answer.
- `Problem.from_function` is proved for the functions that this package passes it, one of which looks up any table. The proof says nothing of a function of yours that panics, loops or changes something.
- Nothing is proved about how long a call takes, or how much memory. The proofs take Stet's own libraries on trust.
- Nothing is proved about which prices the floating-point search picks for the bound. Any prices give a true bound, but wild ones would give a useless one, as low as -10^18.
- `Problem.cost` panics if you give it a site or a client that doesn't exist.

## What's only tested
These are tested on examples, on random small problems against a model that tries every choice of sites, and on maps of up to 150 sites and 1,200 clients:
- When `max_open` is tight and pairs are barred, `solve` finds a plan or shows that there's none, and doesn't give up too soon. It's always allowed to give up then, and on larger problems it can miss an answer, such as 20 sites that are hidden among 1,000.
- Restarts still help when `max_open` is tight.
- Closing sites isn't slowed by tied or sorted costs. This is timed on 1,000 sites and 300 clients.
- The plans are good and the bounds are close. Neither is guaranteed. On the test maps the gap is under 1%, or up to 7% with a short range and a tight `max_open`.
- `seed` changes the restarts and nothing else, and each of `max_moves` is a single move.
- Which reason a refused problem or choice is given.
- `Problem.from_function` asks your function once about each pair.
