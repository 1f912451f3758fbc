# Reviews

## 2027-01-07, at aac194b
I called the package from a separate project, and found two bugs. Neither breaks a claim.

### Bugs
**1. One dear site that may serve everybody makes `solve` return a plan that costs up to thousands of times the best.** Take a ring of 9 depots at 100 each, and a hub at 1,000,000:

```stet
n = 9
sites = List.filled_by(n + 1, site => Site { opening_cost: if site == n { 1_000_000 } else { 100 } })
problem = Problem.from_function(sites, List.filled(n, 1), (site, client) => {
  if site == n { some(50) } else if client == site or client == (site + 1) % n { some(1) } else { none }
})
```

- The right answer is 509, which `evaluate(problem, [0, 2, 4, 6, 8])` confirms and `solve(problem.without([9]))` finds. Even opening all nine depots costs just 909.
- `solve(problem)` opens the hub alone, for **1,000,450**, with a bound of 459. So it does with `restarts: 1000`. With `n = 100` it gives 1,005,000, where the best is 5,100.
- It happens on ordinary maps too. To the benchmark's "short range" row, which costs 51,095,728, add one site that serves every client at 5,000. If that site costs 30,000,000 to open, `solve` opens it, for 77,586,567. At 10^9 it still does, for **1,047,586,567**. Ruling it out gives 51,360,737. With a hub at 10^9, all six of my own short-range maps of 300 or 1,000 sites did the same.

These plans are settled, and README.md doesn't guarantee good ones. But SPEC.md asks for low costs on any table, a central warehouse among local depots is a usual one, and no limit is in the way. No owner would accept that one more candidate, which nobody has to open, multiplies the cost by 20.

**2. `evaluate`, and `solve` with few sites open, take about two minutes at a size that README.md gives as 11 to 25 seconds.** Both inputs have 5,000 sites and 20,000 clients of weight 1, and ran alone on a machine where the benchmark's row of that size takes 21 s. Neither is one of the two slow kinds that README.md names.

- Every site costs 1,000 to open, and every pair costs 5. `solve` takes 5 s, and gives a total and a bound of 101,000. `evaluate(problem, [0, 1])` takes **101 s** to give that same bound. Describing a choice should take seconds, and `evaluate` has no options to cut it short. At 1,000 by 10,000 it's 11 s against 0.6 s.
- Sites are free, costs are plain distances between random points on a square of side 10,000, and `max_open` is 2, as for two meeting points. `solve` takes **136 s**. With `bound_rounds: 0` it takes 22 s, for a total within 0.005% of that one's, but a useless bound.

### Known gaps, for the owner to decide
- **Loosening a limit can cost far more than "a dearer plan" suggests.** On a map of 300 sites and 2,000 clients, with a range of 1,200, a price of 10^9 for everybody and `max_open: 35`, a `max_unserved_weight` of 0 gave 17,000,397. With no limit, `solve` left a weight of 22 out, for 22,016,721,725. Two more such maps did likewise, though smaller ones didn't. It would hurt somebody who uses a high price to mean "only as a last resort".
- **`without` accepts a problem that only `max_open` makes impossible,** which is NOTES.md's open question. With costs `[1, 1, none]` and `[1, none, 1]` and `max_open: 1`, ruling out site 0 succeeds, and `solve` then says `:impossible`. The ticket asks for a refusal "if the new problem couldn't work".
- **A site that strands its clients can show an `extra_cost` of 0,** as site 0 does in that same problem. Somebody who ranks sites by `extra_cost` would take the vital one for the safest to lose.
- **`solve` can give up on a problem that has an answer.** It did on 20 sites that together serve 2,000 clients, hidden among 980 that each serve a random 8%, with `max_open: 20`.

### What else I tried, and found right
- 18,000 random problems of up to 8 sites and 10 clients, against my own model that tries every choice. They had ties, zero weights, negative costs, barred pairs, fixed sites, prices and all three limits, and each that was accepted had sites ruled out twice. Assignments, backups, totals, damages, `is_settled` and refusals of `without`, `evaluate` and `improve` all agreed. Every bound was true, and every plan from `solve` was the best.
- 20 problems with a planted cover, and 12 maps whose limit was just what a known choice leaves unserved. `solve` found a plan for each.
- At 500 by 4,000: costs shifted by 10^9 or below zero, a fixed cost or a grant of 10^15, huge costs in place of `none`, and weights from 0 to 10^9.
- Times at 1,000 by 10,000 with tied, sorted and repeated costs, all under 20 s. The benchmark and README.md's two demos give what it says.
