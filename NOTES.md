# Notes

## Rules that must always hold
1. A plan's choice of sites is permitted: it has my fixed sites and none that I've ruled out, the number of open sites is within my limits, every client that has no price is served, and no more weight is unserved than my limit. No other choice is permitted.
2. Every client is assigned to its cheapest open site that is allowed to serve it, if it has one, and never costs more than its outside price. A site that costs a client more than that price isn't allowed to serve it.
3. When the search says that it has settled, no single permitted opening, closing or swap lowers the total.
4. The total is what the plan really costs: opening, service and outside cost together.
5. No permitted choice of sites costs less than the lower bound.
6. The damage shown for a site is what would really happen if I lost it.
7. A valid problem is accepted, with the numbers that I gave, and I'm never told that it's impossible when it has an answer.
8. A call finishes, and doesn't crash my program. The one exception is that asking the cost of a site or a client that doesn't exist may panic.
9. The same problem and options always give the same plan. Restarts search from other starts, which the seed decides, however few rounds go to the bound.
10. Improving my sites only makes single permitted moves that each lower the total, and `max_moves` counts those, so sites that have settled stay as they are. With no limit on moves, it never ends up dearer than one permitted opening, closing or swap of them would.

## Other rules that a user would notice
- A client with a weight of 0 is treated like any other: it goes to the allowed site with the lowest cost for each unit, and has to be served unless it has a price.
- A site with a negative opening cost is opened even if it serves nobody, as far as the limits allow, unless it's ruled out.
- A fixed site's opening cost is in the total, and it has a damage like any other open site.
- A cost that's above its client's price still counts toward `:too_large`.
- A choice that has a ruled-out site is refused for the lowest-numbered one, whatever else is wrong with it, unless it also has a number that isn't a site. One that both leaves out a client with no price and passes `max_unserved_weight` is refused for the client.
- Of the numbers given to `without`, the first that's a fixed site or isn't a site is the one that's refused.
- A restart may use a tenth of `max_cover_work` to fit its start within `max_open`, and is skipped if that isn't enough.
- `max_moves` counts afresh for each of `solve`'s restarts, and for each search for a start that avoids what's dear. That search only runs once the best plan has settled, and `max_cover_work` doesn't limit it.
- A limit on `improve`'s moves doesn't promise the best moves, so with a limit of 1 it may do worse than the best single move.
- To aim the bound, a plan that hasn't settled is improved in private, whatever `max_moves` is. The plan that's returned isn't changed by that.
