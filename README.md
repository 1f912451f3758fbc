# siting

A Stet package that chooses which depots, mirrors or meeting points to open, so that opening costs and service costs together are low. It works on any cost table: the costs needn't be distances, a site can be barred from serving a client, and a client can be left unserved at a price.

Add it to your project with `stet add PATH/TO/THIS/FOLDER local/siting`.

```stet
import local/siting { Client, Limits, Problem, Site }

fn main() {
  sites = [
    Site { opening_cost: 10, is_fixed: true },
    Site { opening_cost: 50 },
    Site { opening_cost: 10 },
  ]

  // One cost for each site, paid for each unit of weight. With none, that site may not serve it.
  clients = [
    Client { weight: 4, costs: [1, 5, 9] },
    Client { weight: 2, costs: [5, 1, 6] },
    Client { weight: 3, costs: [none, 5, 1] },
  ]

  plan = siting.solve(Problem.new(sites, clients, Limits { max_open: 2 }))
  Console.print("open {plan.sites} for {plan.total}, and nothing beats {plan.lower_bound}")
  if plan.assignments[2].site is some(site) { Console.print("client 2 goes to site {site}") }
  for damage in plan.damages {
    Console.print("losing site {damage.site} adds {damage.extra_cost} and strands {damage.stranded}")
  }
}
```
```text
open [0, 2] for 37, and nothing beats 37
client 2 goes to site 2
losing site 0 adds 34 and strands []
losing site 2 adds 0 and strands [2]
```
demo/main.stet is a longer example, in which a bakery chooses its depots.

## Leaving clients unserved
Give a client an `outside_price`, and it may go unserved at that price for each unit of its weight. It's unserved exactly when no open site is allowed to serve it, and a site that costs it more than its price isn't allowed to, even as a backup. A client with no price has to be served. To serve 95% yourself, set `max_unserved_weight` to 5% of the total weight. This is demo/courier.stet:

```stet
import local/siting { Client, Limits, Problem, Site }

fn main() {
  sites = [Site { opening_cost: 10 }, Site { opening_cost: 50 }, Site { opening_cost: 30 }]
  clients = [
    Client { weight: 4, costs: [1, 5, 9] },  // With no price, it has to be served.
    Client { weight: 2, costs: [5, 7, 6], outside_price: 5 },
    Client { weight: 3, costs: [none, 5, 1], outside_price: 8 },
  ]

  for limit in [3, 2] {
    plan = siting.solve(Problem.new(sites, clients, Limits { max_unserved_weight: limit }))
    Console.print("limit {limit}: open {plan.sites} for {plan.total}, leaving out {plan.unserved}")
    match plan.assignments[2].site {
      some(site) => Console.print("  client 2 goes to site {site}")
      none => Console.print("  client 2 goes outside")
    }

    for damage in plan.damages {
      verdict = if damage.exceeds_limit { "over" } else { "within" }
      Console.print("  losing {damage.site} sends out {damage.sent_outside}, {verdict} the limit")
    }
  }
}
```
```text
limit 3: open [0] for 48, leaving out [2]
  client 2 goes outside
  losing 0 sends out [1], over the limit
limit 2: open [0, 2] for 57, leaving out []
  client 2 goes to site 2
  losing 0 sends out [1], within the limit
  losing 2 sends out [2], over the limit
```

**An assignment's `site` is now optional,** since an unserved client has none. Read it with `match` or `is some(site)`, as above. If your problem has no prices, it's always there, so where you wrote `assignment.site`, you can write `assignment.site else panic("every client is served")`. A comparison such as `assignment.site == 2` works as before.

## Planning again without some sites
A plan's damages say what losing a site would do if you changed nothing else. To see what to open instead, rule it out with `without`, and solve the problem that you get back. Sites and clients keep their numbers, so you can compare the two plans directly, and the first problem is unchanged. This is demo/replan.stet:

```stet
import local/siting { Client, Problem, Site }

fn main() {
  sites = [Site { opening_cost: 10 }, Site { opening_cost: 50 }, Site { opening_cost: 30 }]
  clients = [
    Client { weight: 4, costs: [1, 5, 9] },
    Client { weight: 2, costs: [5, 7, 6], outside_price: 5 },
    Client { weight: 3, costs: [none, 5, 1], outside_price: 8 },
  ]

  problem = Problem.new(sites, clients)
  plan = siting.solve(problem)
  Console.print("open {plan.sites} for {plan.total}")

  losses: List<List<Int>> = [[0], [0, 2], [0, 1, 2]]
  for lost in losses {
    reduced = problem.without(lost) catch e {
      Console.print("without {lost}: {e}")
      continue
    }

    instead = siting.solve(reduced)
    Console.print("without {lost}: open {instead.sites} for {instead.total}")
  }
}
```
```text
open [0] for 48
without [0]: open [2] for 79
without [0, 2]: open [1] for 95
without [0, 1, 2]: no site is allowed to serve client 0
```

A ruled-out site never opens, even if it has a grant, and the lower bound is for the sites that are left. You can rule more out of the new problem, and the earlier ones stay out. `problem.is_ruled_out` has a flag for each site.

| `without` is refused as | If |
|-|-|
| `:no_such_site(site)` | A number isn't a site. |
| `:fixed_site_ruled_out(site)` | A site is fixed. |
| `:too_few_sites_left` | Fewer than `min_open` sites would be left. |
| `:no_site_allowed(client)` | A client with no price would have no site left. |
| `:limit_out_of_reach` | `max_unserved_weight` would be passed even with all the remaining sites open. |

As with a new problem, it's `solve` that says if `max_open` is too low for the sites that are left.

## Improving the sites that you have
`improve` starts from your own sites, and only makes single permitted openings, closings and swaps that each lower the total. `max_moves` counts those, and cuts the same series of moves short. With no limit:
- The plan never costs more than the best single move from your sites would.
- If some of your sites are far dearer than the rest, and closing just those is permitted and far cheaper, they all close. One only stays if that gives a cheaper plan still, as when a hub alone costs less than its depots.

**Sites that have already settled stay as they are, even a dear hub alone. Use `solve` to get out of that.** No single move helps when it would take several depots to replace the hub. A dear site may also stay if the rest of your sites can't do without it until another one opens. So if `total` is far above `lower_bound`, solve the problem too, and keep the cheaper plan.

## Calls
Sites and clients are known by their positions in your lists, from 0.

| Call | What it does |
|-|-|
| `Problem.new(sites, clients, limits)` | Checks and stores a problem. `Limits` has `min_open` and `max_open`, which count the fixed sites too, and `max_unserved_weight`, which may be reached but not passed. Each can be left out. |
| `Problem.from_function(sites, weights, (site, client) => cost, limits, outside_prices)` | The same, without your building the table first. `outside_prices` can be left out, or has a price or `none` for each client. |
| `problem.without(sites)` | Returns a new problem with those sites ruled out. They may be in any order, and may repeat. |
| `problem.cost(site, client)` | Reads a cost back as you gave it, even if it's above the client's price or the site is ruled out. It panics if the site or the client doesn't exist. |
| `solve(problem, options)` | Chooses the sites. The same input always gives the same plan. |
| `improve(problem, sites, options)` | Starts from your own sites, and makes openings, closings and swaps that each lower the total. |
| `evaluate(problem, sites)` | Describes your own sites as they are. |

`evaluate` and `improve` refuse a choice that isn't permitted, as `:too_much_unserved` if it's over `max_unserved_weight`, and as `:ruled_out_site(site)` if it has one. The last three return a `Plan`:

| Field | What it holds |
|-|-|
| `sites`, `is_open` | The open sites, as a rising list and as one flag for each site. |
| `assignments` | Each client's `site`, and its `backup` if another open site may serve it. An unserved client has neither. |
| `unserved`, `unserved_weight` | The unserved clients, in rising order, and their total weight. |
| `opening_cost`, `service_cost`, `outside_cost`, `total` | What the plan costs. The total is the sum of the other three. |
| `lower_bound` | No permitted choice costs less. If it equals `total`, the plan is the best there is. If not, a better plan may or may not exist. |
| `damages` | For each open site, what losing it would do: the `extra_cost` of sending its clients to their backups or outside, with no refund of its opening cost. Its clients with no backup are in `sent_outside` if they have a price and in `stranded` if not, in rising order. Look at `stranded` too, since those add no cost. `exceeds_limit` says whether both lists, with the clients already unserved, weigh more than `max_unserved_weight`. |
| `is_settled` | No single permitted opening, closing or swap lowers the total. It can only be false after `evaluate`, or if you set `max_moves`. |

`Options` can be left out. It has `max_moves` (no limit) and `bound_rounds` (500), and for `solve` also `restarts` (8), `seed` and `max_cover_work`. siting.stet describes each. `bound_rounds` changes nothing in a plan but its bound. Restarts need the same work as the bound, so to save that time, set both to 0.

## Numbers and failures
Costs and weights are whole numbers, so that totals and ties are exact. Use a small unit, such as cents or meters. A cost or a price may be negative, and a weight may not. A problem is refused as `:too_large` if, with signs ignored, a cost is over 10^18, or all the opening costs and every client's dearest bill add up to more than that. So bar a pair with `none`, and not with a huge cost. A price counts as one more of its client's costs, and the priced clients' weights may add up to at most 10^18. A `max_unserved_weight` is refused as `:negative_limit` if it's below 0, and as `:limit_out_of_reach` if it's passed even with every site open.

A plan has to serve every client that has no price, and keep to `max_unserved_weight`. With a low `max_open`, that's a hard puzzle in itself, and `solve` can fail in two ways. `:impossible` means that no choice is permitted. `:gave_up` means that it found none in a few seconds, though one may exist: raise `max_cover_work`, `max_open` or `max_unserved_weight`, or pass a choice that you know to `improve`. On a large problem, a limit that's only somewhat too tight gets `:gave_up` too. It gives up sooner if a town is listed as many small clients, so merge those into one, with their total weight.

## How far off a plan can be
The search is only local, so compare `total` with `lower_bound`. Where costs are plain distances, the benchmark's totals are within 1% of the bound. The gap is 2 to 8% where sites have a short range, and about 19% on a table of random numbers.

The danger is greatest where some sites, prices or costs are far dearer than the rest, and a limit is tight. One needless dear site can then multiply the total. While the gap is over 5%, every second restart looks for a way around such things. bench/quality.stet counts the plans that still cost over 10% more than a known choice, and gives the worst as a multiple of that choice's total:

| Problems | Known choice | Tried | No restarts | 8, the default | 50 |
|-|-|-:|-:|-:|-:|
| Up to 10 sites, with opening costs and prices of all sizes, and any limits | The best | 14,594 | 313, up to 35,000 times | 0 | 0 |
| Maps of 300 sites, half of them dear, with a tight `max_open` | The plan without the dear sites | 26 | 25, up to 660 times | 0 | 0 |
| The same, with a tight `max_unserved_weight` too | The plan without the dear sites | 47 | 45, up to 680 times | 1, at 97 times | 0 |
| Maps of 300 sites, with prices of 10^9 and a tight `max_open` | The plan that serves everybody | 52 | 52, up to 1,100 times | 0 | 0 |
| 6 sites hidden among 40, where anything else pays up to 10^12 | The hidden sites | 600 | 296, up to 6 billion times | 14, up to 3 billion times | 3, up to a billion times |

So a miss is rare with the default options, but it costs as much as whatever is dear. **If the gap is wide, raise `restarts`,** or rule out the dear sites, or drop a last-resort price, and compare. With no restarts, a dear hub still stays closed unless `max_open` is tight.

A wide gap needn't mean a poor plan. The bound can be up to 99% below a good plan when `max_unserved_weight` lets nearly everybody go unserved. The gap can be as wide when the cheap sites fall just short of serving enough within `max_open`, so that a dear one has to open.

**Loosening `max_open` or `max_unserved_weight` may give a dearer plan,** since the search is only local. The sites that you had are still permitted, so pass them to `improve` on the looser problem, which never raises their total, and keep the cheaper of that plan and `solve`'s.

**Ruling a site out may give a cheaper plan,** for the same reason. That plan is permitted in the first problem too, so you can pass its sites to `improve` there.

## Speed
The table takes 8 bytes for each pair of a site and a client, and a call can need some 30 more where sites are dear or `max_open` is tight. With the default options, on one core, bench/main.stet solves 1,000 sites by 10,000 clients in 1 to 11 seconds, and 5,000 by 20,000 in 11 to 25 seconds and 1.4 GB, depending on the machine. At that size, two meeting points take 18 to 35 seconds, and a table whose costs all tie takes 3 to solve or to evaluate.

A gap that stays wide takes longer, since the restarts go on trying to close it. A map of 300 sites by 2,000 clients can then take 3 seconds, and not 0.2. At 5,000 by 20,000, it can take 45 seconds, or 3 GB if no pair is barred.

`improve` reads the whole table to choose its first move, even if `max_moves` is 1. From 5,000 open sites for 20,000 clients it takes 3 to 5 seconds before the bound, or about 20 on a road whose costs rise along it. It can need 16 bytes more for each pair if dearer sites serve better.

`without` copies the table, and takes 8 bytes more for each pair whose site is ruled out. At 5,000 by 20,000 that takes about a second.

These rows of the benchmark have 1,000 sites and 10,000 clients on a square of side 10,000, and every client has a price of 1,000. The limit is 5% of the weight, and binds wherever it's set. The gap is how far the bound is below the total.

| Opening costs | Limits | Open | Unserved | Total | Gap | Seconds |
|-|-|-:|-:|-:|-:|-:|
| 200,000 to 400,000 | None | 41 | 8.7% | 29,487,935 | 0.001% | 2 to 3 |
| 200,000 to 400,000 | The limit | 45 | 4.6% | 29,553,049 | 0.14% | 3 to 5 |
| 200,000 to 400,000 | The limit, and at most 36 open | 36 | 5.0% | 31,051,319 | 3.5% | 3 to 7 |
| 500,000 to 1,000,000 | None | 0 | 100% | 34,227,000 | 0% | under 1 |
| 500,000 to 1,000,000 | The limit | 44 | 5.0% | 43,727,059 | 3.5% | 3 to 6 |
| 2,000,000 to 4,000,000 | The limit | 39 | 5.0% | 107,725,445 | 4.6% | 3 to 6 |

The gap grows as the limit forces more sites open than would pay for themselves. With the dearest of those sites and a limit of 1%, it was 9%.

Four kinds of problem are slower than their tables suggest:
- The sites lie along a road, and are listed in order. At 5,000 by 20,000 with at most 50 open, that takes 1.5 to 3 minutes, and leaves a gap of 4%. Shuffle them first.
- There are few sites and very many clients. 20 by 1,000,000 takes about 45 seconds, most of it for the bound and the restarts.
- Far more sites are open than there are clients. Each pass then takes time for every pair of an open site and a closed one, so 20,000 open of 40,000, for 100 clients, takes 6 seconds.
- Hundreds of swaps each close a site that's nearest to most clients. That takes a poor start, a high `min_open`, and clients that rank the sites alike. At 1,000 by 10,000 it can take 17 seconds.

## What's proved
A choice of sites is *permitted* if it has every fixed site and no ruled-out one, keeps to `min_open` and `max_open`, serves every client that has no price, and keeps to `max_unserved_weight`.

For every plan that `solve`, `improve` or `evaluate` returns:
- Its choice of sites is permitted. `sites` lists each open site once, in rising order.
- Every client is assigned to its cheapest open site that is allowed to serve it, and its backup is the cheapest of the others. In both, a tie goes to the lowest-numbered site. Neither costs more than the client's price.
- A client has no site exactly when no open site is allowed to serve it. `unserved` lists just those, once each and in rising order, and `unserved_weight` is their weight.
- No ruled-out site is anybody's site or backup.
- `is_settled` is true exactly when no single permitted opening, closing or swap lowers the total. `solve` and `improve` always settle, unless you set `max_moves`.
- The opening, service and outside costs and the total are what the plan really costs. No permitted choice costs less than `lower_bound`.
- Each open site has a damage, with the true `extra_cost` and `exceeds_limit`. A stranded client adds nothing to that cost. `stranded` and `sent_outside` list just the right clients, once each and in rising order.

About what's accepted and refused:
- `Problem.new` keeps the numbers that you gave it, except that `max_open` is capped at the number of sites. It accepts a problem exactly when all of these hold:
  - Each client has a weight of 0 or more, one cost for each site, and either a price or some site that may serve it.
  - Some number of open sites fits the limits, counting the fixed ones.
  - `max_unserved_weight` is kept with every site open.
  - The numbers aren't too large (see "Numbers and failures").
- `Problem.from_function` keeps your function's answers and your prices. Given no prices or an entry for each client, it accepts just what `Problem.new` would.
- `without` rules out just the sites that you name, beside any that were out already, and keeps every number that you gave. It succeeds exactly when each number is a site that isn't fixed, and opening all the remaining sites would be permitted but for `max_open`. So you can always rule out sites that some permitted choice doesn't use.
- After `without`, a choice is permitted exactly when it was before and has none of those sites, and it has the same total as before.
- `evaluate` and `improve` refuse just the choices that aren't permitted. `evaluate` keeps your sites as they are, and `improve` never raises the total.
- Unless you set `max_moves`, `improve` never ends up dearer than one permitted opening, closing or swap of your sites would. If your sites have settled, it keeps them as they are.
- `solve` says `:impossible` only when no choice is permitted, whatever `max_cover_work` is.
- `solve` returns a plan if any one of these holds:
  - `max_open` is left out, or lets every remaining site open.
  - Every remaining site is allowed to serve every client, and `max_open` is at least 1.
  - Every client has a price, and there's no `max_unserved_weight`.

`Problem.new`, `without`, `evaluate`, `improve` and `solve` always finish. The first four never panic, and `solve` has just the one exception below.

### Where the proofs stop
- **Nothing is proved about how close a plan is to the best, so compare `total` with `lower_bound`.** A settled plan can still cost many times the best (see "How far off a plan can be").
- Nor is it proved that `lower_bound` is close to the best. It's never too high, but the proof would allow one as low as -10^18.
- When `max_open` is tight, `solve` keeps some 64-bit counts as it searches. It isn't proved that they fit, so that's checked as it runs (core/cover/tallies.stet). One that overflowed would panic, and not give a wrong answer.
- `Problem.from_function` is proved for a function that looks costs up in a table, whatever the table holds. The proof says nothing of a function of yours that panics, never returns or changes something.
- Nothing is proved about how long a call takes, or how much memory. The proofs take Stet's own libraries on trust.
- `Problem.cost` panics if you give it a site or a client that doesn't exist.

## What's only tested
These are tested on examples, on random small problems against a model that tries every choice of sites, and on maps of up to 150 sites and 1,200 clients:
- When `max_open` is tight, `solve` finds a plan or shows that there's none, and doesn't give up too soon. With the default options it doesn't give up on 12 sites and 100 clients, where trying every choice takes under a fifth of `max_cover_work`. Outside the three cases above, the proofs allow it to give up, and on larger problems it can miss an answer, such as 20 sites that are hidden among 1,000.
- Restarts still help when `max_open` is tight, and with no rounds for the bound.
- On the test problems, a plan doesn't pay for a dear hub, site, price or cost that a known choice avoids. This is also tested on maps of up to 1,001 sites and 10,000 clients.
- `improve` closes all the far dearer sites when the others are permitted alone, and keeps a hub that pays for itself in a ring of depots. Closing dear sites is also tested on maps of up to 1,001 sites and 10,000 clients.
- `bound_rounds` changes nothing in a plan but its bound, and the same problem and options give the same plan.
- Tied costs, or only a few open sites, don't make `solve` or `evaluate` take over four times as long as solving an ordinary table. This is timed on 1,000 sites and 4,000 clients.
- Closing sites isn't slowed by tied or sorted costs. This is timed on 1,000 sites and 300 clients.
- One move of `improve` takes at most five times as long as none, when dearer sites serve better or far more are open than there are clients. This is timed on up to 8,000 sites.
- On the test maps, the gap between the total and the bound is under 1%, or up to 7% with a short range and a tight `max_open`, or up to 4% with a limit that binds.
- Ruling sites out gives a choice the same bound as leaving them off the list would.
- `seed` changes the restarts and nothing else, and each of `max_moves` is a single move that lowers the total. A limit on moves only cuts `improve` short.
- Which reason is given when a problem, a choice or ruling out is refused.
- `Problem.from_function` asks your function once about each pair.
