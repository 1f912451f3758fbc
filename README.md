# siting

This Stet package chooses which depots, mirrors or meeting points to open, so that opening costs and service costs together are low. You give it candidate sites, weighted clients and the cost of serving each client from each site, which needn't be a distance. It returns the sites to open, who goes where, and the damage that losing each site would do.

The search is local, so a plan may not be the best there is. Each plan comes with a lower bound, which tells you how far off it can be.

## A first plan
Add the package to your project with `stet add PATH/TO/THIS/FOLDER local/siting`. Then state a problem, and solve it:

```stet
import local/siting { Client, Limits, Problem, Site }

fn main() {
  sites = [
    Site { opening_cost: 10, is_fixed: true },
    Site { opening_cost: 50 },
    Site { opening_cost: 10 },
  ]

  // One cost for each site, paid for each unit of weight. With none, that site may not serve it.
  clients = [
    Client { weight: 4, costs: [1, 5, 9] },
    Client { weight: 2, costs: [5, 1, 6] },
    Client { weight: 3, costs: [none, 5, 1] },
  ]

  plan = siting.solve(Problem.new(sites, clients, Limits { max_open: 2 }))
  Console.print("open {plan.sites} for {plan.total}, and nothing beats {plan.lower_bound}")
  if plan.assignments[2].site is some(site) { Console.print("client 2 goes to site {site}") }
  for damage in plan.damages {
    Console.print("losing site {damage.site} adds {damage.extra_cost} and strands {damage.stranded}")
  }
}
```
```text
open [0, 2] for 37, and nothing beats 37
client 2 goes to site 2
losing site 0 adds 34 and strands []
losing site 2 adds 0 and strands [2]
```
demo/main.stet is a longer example, in which a bakery chooses its depots.

## Calls
Sites and clients are known by their positions in your lists, from 0. Where a call takes a list of site numbers, they may be in any order, and may repeat.

| Call | What it does |
|-|-|
| `Problem.new(sites, clients, limits)` | Checks and stores a problem. |
| `Problem.from_function(sites, weights, (site, client) => cost, limits, outside_prices)` | Does the same, without your building the table first. `outside_prices` can be left out, or has a price or `none` for each client. |
| `problem.without(sites)` | Returns a new problem with those sites ruled out. |
| `problem.cost(site, client)` | Reads a cost back as you gave it, even if it's above the client's price or the site is ruled out. It panics if the site or the client doesn't exist. |
| `solve(problem, options)` | Chooses the sites, and returns a plan. |
| `improve(problem, sites, options)` | Starts from your own sites, and returns a plan that costs no more. |
| `evaluate(problem, sites)` | Returns the plan for your own sites as they are. |

You can leave out the limits, or any of them. `min_open` and `max_open` limit the number of open sites, counting the fixed ones, and `max_unserved_weight` limits the weight that goes unserved. A limit may be reached but not passed.

A choice of sites is *permitted* if it has every fixed site and no ruled-out one, serves every client that has no outside price, and keeps to the limits. A *move* is one opening, closing or swap that leads to a permitted choice.

You can leave out the options too. `improve` only uses the first two.

| Option | Default | What it sets |
|-|-|-|
| `max_moves` | No limit | The most moves that each search may make. |
| `bound_rounds` | 500 | The most rounds to spend on raising the lower bound. It changes nothing else in a plan. |
| `restarts` | 8 | How many more times to search, from other starts. These need the same work as the bound, so to save that time, set both to 0. |
| `seed` | 0 | Which starts those are. The same problem and options always give the same plan. |
| `max_cover_work` | 10^9 | How long to look for any permitted choice when `max_open` is tight. The default is a few seconds' worth. |

## The plan
| Field | What it holds |
|-|-|
| `sites`, `is_open` | The open sites, as a rising list and as one flag for each site. |
| `assignments` | For each client, its `site`, which is the cheapest open one that's allowed to serve it, and its `backup`, which is the next cheapest. A tie goes to the lowest-numbered site. Each is `none` if there's no such site. |
| `unserved`, `unserved_weight` | The clients that have no site, in rising order, and their total weight. |
| `opening_cost`, `service_cost`, `outside_cost`, `total` | What the plan costs. The total is the sum of the other three. |
| `lower_bound` | A total that no permitted choice can beat. If it equals `total`, the plan is the best there is. If not, the difference is the *gap*, and a better plan may or may not exist. |
| `is_settled` | Whether it's true that no move lowers the total. |
| `damages` | For each open `site`, what would happen if you lost it and opened no other. |

A damage's `extra_cost` is what it adds to send the site's clients to their backups or outside, with no refund of its opening cost. Its clients with no backup are in `sent_outside` if they have a price and in `stranded` if not, in rising order. **Look at `stranded` too, since those add no cost.** `exceeds_limit` says whether both lists, with the clients already unserved, weigh more than `max_unserved_weight`.

## Leaving clients unserved
Give a client an `outside_price`, and it may go unserved at that price for each unit of its weight. A site that costs it more than its price isn't allowed to serve it, even as a backup. To serve 95% yourself, set `max_unserved_weight` to 5% of the total weight. demo/courier.stet is an example.

## Planning again without some sites
To see what to open in place of a lost site, rule it out with `without`, and solve the problem that you get back, as demo/replan.stet does. The first problem is unchanged, and the new one has the same numbering and limits, so you can compare the two plans directly.

A ruled-out site never opens, even if it has a grant, and the lower bound is for the sites that are left. You can rule more out of the new problem, or name the same ones again, and the earlier ones stay out. `problem.is_ruled_out` has a flag for each site.

## Improving the sites that you have
`improve` only makes moves that each lower the total, and `max_moves` cuts that series of moves short. With no limit, the plan never costs more than the best single move from your sites would. If some of your sites are far dearer than the rest, and closing just those is permitted and far cheaper, they all close. One only stays if that gives a cheaper plan still, as when a hub alone costs less than its depots.

**Sites that have already settled stay as they are, even a dear hub alone,** since no single move can replace it by several depots. A dear site may also stay if the rest of your sites can't do without it until another one opens. So if the gap is wide, use `solve` too, and keep the cheaper plan.

## Numbers and refusals
Costs and weights are whole numbers, so that totals and ties are exact. Use a small unit, such as cents or meters. A cost or a price may be negative. With signs ignored, no cost may be over 10^18, and nor may the sum of all the opening costs and every client's dearest bill. So bar a pair with `none`, and not with a huge cost. A price counts as one more of its client's costs, and the priced clients' weights may add up to at most 10^18.

| A problem is refused as | If |
|-|-|
| `:too_large` | Its numbers pass those bounds. |
| `:negative_weight(client)`, `:negative_limit` | A weight or `max_unserved_weight` is below 0. |
| `:wrong_cost_count(client)`, `:wrong_price_count` | There isn't one cost for each site, or one entry in `outside_prices` for each client. |
| `:limits_conflict` | No number of open sites fits the limits, the sites and the fixed sites. A `max_open` above the number of sites is just no limit. |
| `:no_site_allowed(client)` | A client has no price, and no remaining site may serve it. |
| `:limit_out_of_reach` | `max_unserved_weight` is passed even with all the remaining sites open. |
| `:no_such_site(site)`, `:fixed_site_ruled_out(site)` | `without` is given a number that isn't a site, or a fixed site. |
| `:too_few_sites_left` | `without` would leave fewer than `min_open` sites. |

`evaluate` and `improve` refuse a choice that isn't permitted, as `:unknown_site(site)`, `:ruled_out_site(site)`, `:fixed_site_closed(site)`, `:too_few_open`, `:too_many_open`, `:unserved_client(client)` or `:too_much_unserved`.

Serving enough clients within a low `max_open` is a hard puzzle in itself, so it's `solve` that says if that limit is too low. `:impossible` means that no choice is permitted. `:gave_up` means that `max_cover_work` ran out, whether or not there's an answer. Then raise it, loosen `max_open` or `max_unserved_weight`, or pass a choice that you know to `improve`. On a large problem, it can give up on a limit that's only somewhat too tight, or miss an answer, such as 20 sites that are hidden among 1,000. It gives up sooner if a town is listed as many small clients, so merge those into one, with their total weight.

## How far off a plan can be
In the benchmark, the gap is under 1% where costs are plain distances, 2 to 8% where sites have a short range, and about 19% on a table of random numbers. It's up to 5% when at most 5% of the weight may go unserved, and has been 9% with a limit of 1%.

**A plan can cost many times the best if some sites, prices or costs are far dearer than the rest, and a limit is tight.** While the gap is over 5%, every second restart looks for a way around such things. bench/quality.stet counts the plans that still cost over 10% more than a known good choice, and gives the worst as a multiple of that choice's total:

| Problems | Tried | No restarts | 8, the default | 50 |
|-|-:|-:|-:|-:|
| Up to 10 sites, with opening costs and prices of all sizes | 14,594 | 313, up to 35,000 times | 0 | 0 |
| 300 sites, half of them dear, with a tight `max_open` | 26 | 25, up to 660 times | 0 | 0 |
| The same, with a tight `max_unserved_weight` too | 47 | 45, up to 680 times | 1, at 97 times | 0 |
| 300 sites, with prices of 10^9 and a tight `max_open` | 52 | 52, up to 1,100 times | 0 | 0 |
| 6 sites hidden among 40, where anything else pays up to 10^12 | 600 | 296, up to 6 billion times | 14, up to 3 billion times | 3, up to a billion times |

**If the gap is wide, raise `restarts`,** or rule out the dear sites, or drop a last-resort price, and compare. With no restarts, a dear hub still stays closed unless `max_open` is tight.

A wide gap needn't mean a poor plan. The bound can be up to 99% below a good plan when nearly everybody may go unserved, or when the cheap sites fall just short of serving enough within `max_open`, so that a dear one has to open.

**Loosening a limit may give a dearer plan, and ruling a site out may give a cheaper one.** The narrower problem's sites are permitted in the wider one too, so pass them to `improve` there, and keep the cheaper plan.

## Time and memory
The table takes 8 bytes for each pair of a site and a client, and a call can need some 30 more where sites are dear or `max_open` is tight. `improve` can need 16 more if dearer sites serve better. `without` copies the table, and takes 8 more for each pair whose site is ruled out.

These times are for one core and the default options, and depend on the machine. bench/main.stet measures the usual cases.

| Work | Sites by clients | Seconds |
|-|-|-|
| Solving a map | 1,000 by 10,000 | 1 to 11 |
| Solving a map | 5,000 by 20,000 | 11 to 25, in 1.4 GB |
| Choosing two meeting points | 5,000 by 20,000 | 18 to 35 |
| Solving or evaluating when all the costs tie | 5,000 by 20,000 | 3 |
| Ruling sites out | 5,000 by 20,000 | 1 |
| Improving with every site open, not counting the bound | 5,000 by 20,000 | 3 to 5, or 20 on a road whose costs rise along it |

`improve` reads the whole table to choose its first move, even if `max_moves` is 1. Some problems are slower than their size suggests:
- The gap stays wide, so the restarts go on trying to close it. 300 by 2,000 can then take 3 seconds, and not 0.2. 5,000 by 20,000 can take 45 seconds, or 3 GB if no pair is barred.
- The sites lie along a road, and are listed in order. 5,000 by 20,000 with at most 50 open takes 1.5 to 3 minutes, and leaves a gap of 4%. Shuffle them first.
- There are few sites and very many clients. 20 by 1,000,000 takes about 45 seconds, most of it for the bound and the restarts.
- Far more sites are open than there are clients. 20,000 open of 40,000, for 100 clients, takes 6 seconds.
- The start is poor, `min_open` is high, and the clients rank the sites alike. 1,000 by 10,000 can then take 17 seconds.

## What's proved
- Every plan's choice of sites is permitted, and each of its fields holds just what "The plan" says, damages included.
- `solve` and `improve` always settle, unless you set `max_moves`.
- `Problem.new` and `Problem.from_function` keep the numbers that you gave, except that `max_open` is capped at the number of sites. They and `without` refuse a problem exactly when the table of refusals says so.
- `without` rules out just the sites that you name, beside any that were out already, and keeps every number. A choice is then permitted exactly when it was before and has none of those sites, and it has the same total. You can always rule out sites that some permitted choice doesn't use.
- `evaluate` and `improve` refuse just the choices that aren't permitted. `evaluate` keeps your sites as they are, and so does `improve` if they have settled.
- `improve` never raises the total. Unless you set `max_moves`, no single move from your sites beats it.
- `solve` says `:impossible` only when no choice is permitted. It returns a plan if `max_open` lets every remaining site open, or is at least 1 and every remaining site may serve every client, or if every client has a price and there's no `max_unserved_weight`.
- `Problem.new`, `without`, `evaluate`, `improve` and `solve` always finish, and never panic, with one exception. When `max_open` is tight, `solve` keeps some 64-bit counts that aren't proved to fit. Those are checked as it runs, so an overflow would panic, and not give a wrong answer.

**Nothing is proved about how close a plan or its bound is to the best,** or about time or memory. `Problem.from_function` is proved for a function that looks costs up in a table, with no prices or an entry for each client. That says nothing of a function that panics, never returns or changes something. The proofs take Stet's own libraries on trust.

## What's only tested
These are tested on examples, on small random problems against a model that tries every choice, and on maps of up to 150 sites and 1,200 clients. Dear sites and speed are also tested on larger tables.
- When `max_open` is tight, `solve` finds a plan or shows that there's none. With the default options, it doesn't give up on 12 sites and 100 clients.
- A plan doesn't pay for a dear site, price or cost that a known choice avoids. Restarts still help when `max_open` is tight, and with no rounds for the bound.
- `improve` closes dear sites as described, and keeps a hub that pays for itself. Each of its moves is a single one that lowers the total, and `max_moves` only cuts them short.
- The same input gives the same plan, `seed` only changes the restarts, and `bound_rounds` only changes the bound.
- On the test maps, the gap is under 1%, or up to 7% with a short range and a tight `max_open`, or up to 4% with a limit on unserved weight. Ruling sites out gives a choice the same bound as leaving them off the list would.
- On the tables in bench/checks, tied costs or few open sites make `solve` and `evaluate` at most four times slower, and tied or sorted costs make closing sites at most five times slower. One move of `improve` takes at most five times as long as none.
- Each refusal gives the right reason, the bound on numbers is exactly 10^18, and `Problem.from_function` asks your function once about each pair.

AGENTS.md says where the code, the tests and the benchmarks are.
