# Reviews

## 2027-01-07, at aac194b
I called the package from a separate project, and found two bugs. Neither breaks a claim.

### Bugs
**1. One dear site that may serve everybody makes `solve` return a plan that costs up to thousands of times the best.** Take a ring of 9 depots at 100 each, and a hub at 1,000,000:

```stet
n = 9
sites = List.filled_by(n + 1, site => Site { opening_cost: if site == n { 1_000_000 } else { 100 } })
problem = Problem.from_function(sites, List.filled(n, 1), (site, client) => {
  if site == n { some(50) } else if client == site or client == (site + 1) % n { some(1) } else { none }
})
```

- The right answer is 509, which `evaluate(problem, [0, 2, 4, 6, 8])` confirms and `solve(problem.without([9]))` finds. Even opening all nine depots costs just 909.
- `solve(problem)` opens the hub alone, for **1,000,450**, with a bound of 459. So it does with `restarts: 1000`. With `n = 100` it gives 1,005,000, where the best is 5,100.
- It happens on ordinary maps too. To the benchmark's "short range" row, which costs 51,095,728, add one site that serves every client at 5,000. If that site costs 30,000,000 to open, `solve` opens it, for 77,586,567. At 10^9 it still does, for **1,047,586,567**. Ruling it out gives 51,360,737. With a hub at 10^9, all six of my own short-range maps of 300 or 1,000 sites did the same.

These plans are settled, and README.md doesn't guarantee good ones. But SPEC.md asks for low costs on any table, a central warehouse among local depots is a usual one, and no limit is in the way. No owner would accept that one more candidate, which nobody has to open, multiplies the cost by 20.

**2. `evaluate`, and `solve` with few sites open, take about two minutes at a size that README.md gives as 11 to 25 seconds.** Both inputs have 5,000 sites and 20,000 clients of weight 1, and ran alone on a machine where the benchmark's row of that size takes 21 s. Neither is one of the two slow kinds that README.md names.

- Every site costs 1,000 to open, and every pair costs 5. `solve` takes 5 s, and gives a total and a bound of 101,000. `evaluate(problem, [0, 1])` takes **101 s** to give that same bound. Describing a choice should take seconds, and `evaluate` has no options to cut it short. At 1,000 by 10,000 it's 11 s against 0.6 s.
- Sites are free, costs are plain distances between random points on a square of side 10,000, and `max_open` is 2, as for two meeting points. `solve` takes **136 s**. With `bound_rounds: 0` it takes 22 s, for a total within 0.005% of that one's, but a useless bound.

### Known gaps, for the owner to decide
- **Loosening a limit can cost far more than "a dearer plan" suggests.** On a map of 300 sites and 2,000 clients, with a range of 1,200, a price of 10^9 for everybody and `max_open: 35`, a `max_unserved_weight` of 0 gave 17,000,397. With no limit, `solve` left a weight of 22 out, for 22,016,721,725. Two more such maps did likewise, though smaller ones didn't. It would hurt somebody who uses a high price to mean "only as a last resort".
- **`without` accepts a problem that only `max_open` makes impossible,** which is NOTES.md's open question. With costs `[1, 1, none]` and `[1, none, 1]` and `max_open: 1`, ruling out site 0 succeeds, and `solve` then says `:impossible`. The ticket asks for a refusal "if the new problem couldn't work".
- **A site that strands its clients can show an `extra_cost` of 0,** as site 0 does in that same problem. Somebody who ranks sites by `extra_cost` would take the vital one for the safest to lose.
- **`solve` can give up on a problem that has an answer.** It did on 20 sites that together serve 2,000 clients, hidden among 980 that each serve a random 8%, with `max_open: 20`.

### What else I tried, and found right
- 18,000 random problems of up to 8 sites and 10 clients, against my own model that tries every choice. They had ties, zero weights, negative costs, barred pairs, fixed sites, prices and all three limits, and each that was accepted had sites ruled out twice. Assignments, backups, totals, damages, `is_settled` and refusals of `without`, `evaluate` and `improve` all agreed. Every bound was true, and every plan from `solve` was the best.
- 20 problems with a planted cover, and 12 maps whose limit was just what a known choice leaves unserved. `solve` found a plan for each.
- At 500 by 4,000: costs shifted by 10^9 or below zero, a fixed cost or a grant of 10^15, huge costs in place of `none`, and weights from 0 to 10^9.
- Times at 1,000 by 10,000 with tied, sorted and repeated costs, all under 20 s. The benchmark and README.md's two demos give what it says.

## 2027-01-07, at d425dbf
A second review of the same code, from a separate project, of what the first didn't try. I found three bugs. None breaks a claim. The first and the last are akin to the two above, but on inputs that a cure for those could miss.

### Bugs
**3. Under a limit, `solve` opens dear sites that it doesn't need, even where no site may serve everybody.** On this map, every other site is dear, and all have the same range:

```stet
fn map_of(seed: Int, dear: Int, max_open: Size) -> Problem {
  var rng = random.new(seed)
  sites = List.filled_by(300, site => Site { opening_cost: if site % 2 == 0 { dear } else { 500_000 } })
  site_places = List.filled_by(300, _ => (rng.below(10_000), rng.below(10_000)))
  client_places = List.filled_by(2000, _ => (rng.below(10_000), rng.below(10_000)))
  Problem.from_function(sites, List.filled(2000, 1), (site, client) => {
    (from, to) = (site_places[site], client_places[client])
    distance = ((from.0 - to.0).pow(2) + (from.1 - to.1).pow(2)).isqrt()
    if distance <= 1500 { some(distance) } else { none }
  }, Limits { max_open })
}
```

- For `map_of(1, 1_000_000_000, 24)`, the right answer is at most 13,619,393. `solve` finds that once the even sites are ruled out, and `evaluate` confirms it on the whole problem. The bound is 13,568,505.
- `solve` opens two dear sites, for **2,012,634,402**. Ruling out the dearest open site, as README.md advises, gives 3,011,648,177, and takes two more tries to work.
- It's common. Of seeds 1 to 20, the cheap sites alone gave a plan for 13, and 8 of those came out 74 to 294 times too dear. With `dear` at just 10,000,000, 8 came out 1.7 to 3.8 times too dear. With `max_open` at 26, it still happened to 3 of 19 at the higher cost, and 4 at the lower.
- `max_unserved_weight` does it too, with no `max_open`. Take sites that cost 100, 1,000,000 and 100,000, a limit of 38, and three clients with a price of 2: weight 3 with costs `[none, 1, 1]`, weight 11 with `[1, none, none]`, and weight 38 with `[none, 1, none]`. Sites 0 and 2 cost 100,190. `solve` opens site 1, for **1,000,063**, even with `restarts: 1000`. Of 53,135 random problems of this kind, with up to 8 sites, 55 came out at over 5 times the best.

**4. With `bound_rounds: 0`, `restarts` and `seed` take their time and change nothing.** siting.stet says that `bound_rounds` is spent on the lower bound, that restarts search "from other starts", and that `seed` decides those. So somebody who doesn't need the bound should still get the good of the restarts.

- `map_of(1, 1_000_000_000, 26)` costs 13,619,393 with the default options, in 0.1 s.
- With `Options { bound_rounds: 0, restarts: 1000 }` it costs **3,012,559,121**, after 11 s. That's the total with no restarts at all, and seeds 0, 1 and 2 all give it.
- On two maps of 1,000 by 10,000 with no dear sites, 100 restarts likewise took 15 and 22 s to give the total that none gave in 0.3 s.

**5. A road whose sites are listed in order takes 87 seconds, at a size that README.md gives as 11 to 25.** There are 5,000 free sites at `200 * site`, and 20,000 clients of weight 1 at `50 * client`. Each cost is the distance, and `max_open` is 50. It's neither of the slow kinds that README.md names. These ran alone, on a machine where a map like the benchmark's of that size takes 11 s.

- `solve` takes **87 s**, and leaves a gap of 4.3%, where README.md gives 0.5% for plain distances.
- The same sites in a shuffled order take 37 s, for a cheaper plan and a gap of 0.4%. Listing them in order shouldn't cost a user that.
- `bound_rounds: 0` is no way out: it takes **134 s** (see bug 4).

### Known gaps, for the owner to decide
- **Whether `solve` gives up depends on how the clients are listed.** I took 100 sites and 500 towns on the same square, with a range of 2,500, prices, `max_open: 6`, and a `max_unserved_weight` that a known choice just meets. With each town as one client, all 12 problems got a plan within 0.1 s. With each as 200 or 1,000 clients of weight 1, 5 of them got none, after 4 to 7 s. README.md doesn't suggest merging clients that are alike.
- **The bound can be nearly useless when the limit lets almost everybody go unserved.** With dear sites and a limit of 99% of the weight, plans that open one site, and that no further search bettered, showed gaps of 90 to 99%. README.md's widest under a limit is 11%, and it tells the user to judge a plan by its gap.
- **A long, thin table is slow for its size.** 20 sites by 1,000,000 clients, with plain distances and `max_open: 5`, takes 42 s for a fifth of the benchmark's largest table. The same total takes 1 s with no bound and no restarts.

### What else I tried, and found right
- About 9,800 solved problems of up to 225 sites and 900 clients, on squares, roads, grids, clustered towns and random tables, mixing all the limits, prices, ranges, fixed and repeated sites, and weights from 0 to 10^6. None panicked. Against 100 restarts and up to 100 random starts, only four plans were over 1.5 times the best found.
- 37,028 small problems with barred pairs, opening costs from 10 to 10^6 and no limits, against trying every choice. None came out at over 5 times the best.
- Multiplying every cost by up to 10^9 multiplied the total exactly, and kept the gap. Up to 1,000 towns that each need their own site got an exact bound.
- Options of 2^55 and the lowest seed. Eight tasks that ruled sites out of one problem and solved it at once got the totals that they get alone.
- Tight ranges at 5,000 by 20,000 all got plans, in at most 3.3 GB, which is within what README.md gives. 10,000 by 10,000 with thousands of sites open took under 20 s, and so did 1,000,000 sites by 20 clients.
