# Notes

## Open questions about the spec
- Should `improve` close every far dearer site even when keeping one is cheaper than closing them all? I assumed not, so a hub that costs less alone than its depots may stay.

## Rules that must always hold
1. Every client is assigned to its cheapest open site that is allowed to serve it, if it has one, and never costs more than its outside price. A site that costs a client more than that price isn't allowed to serve it.
2. My fixed sites stay open, and the number of open sites is within my limits.
3. When the search says that it has settled, no single permitted opening, closing or swap lowers the total.
4. The total is what the plan really costs: opening, service and outside cost together.
5. No permitted choice of sites costs less than the lower bound.
6. The damage shown for a site is what would really happen if I lost it.
7. I'm never told that my problem is impossible when it has an answer.
8. A valid problem is accepted, with the numbers that I gave.
9. A call finishes, and doesn't crash my program. The one exception is that asking the cost of a site or a client that doesn't exist may panic.
10. No plan leaves more weight unserved than my limit, or leaves out a client that has no price. A choice that would isn't permitted.
11. No plan opens a site that I've ruled out. A choice that has one isn't permitted.
12. Restarts search from other starts, which the seed decides, however few rounds go to the bound.
13. The same problem and options always give the same plan.
14. With no limit on moves, improving my sites never ends up dearer than one permitted opening, closing or swap of them would.
15. Improving only makes single permitted moves that each lower the total, and `max_moves` counts those. So sites that have settled stay as they are.

## Other rules that a user would notice
- Of open sites that cost a client the same, the lowest-numbered one is its site, and the next is its backup.
- A client with a weight of 0 is treated like any other: it goes to the allowed site with the lowest cost for each unit, and has to be served unless it has a price.
- A site with a negative opening cost is opened even if it serves nobody, as far as the limits allow, unless it's ruled out.
- Fixed sites count toward the limits, and their opening costs are in the total.
- A `max_open` above the number of sites is no limit. A `min_open` above it is refused.
- A cost that's above its client's price still counts toward `:too_large`.
- The sites given to `evaluate` or `improve` may be in any order and may repeat, but have to include the fixed ones.
- A choice that both leaves out a client with no price and passes `max_unserved_weight` is refused for the client.
- A choice that has a ruled-out site is refused for the lowest-numbered one, whatever else is wrong with it, unless it also has a number that isn't a site.
- Ruling out a fixed site is refused, since it can't both stay open and never open. So is leaving fewer than `min_open` sites.
- Ruling out keeps the limits as they were, and a site that's already out may be named again.
- A fixed site has a damage too, like any other open site. No damage refunds the site's opening cost.
- When `max_cover_work` runs out, `solve` says `:gave_up`, whether or not the problem has an answer.
- A restart may use a tenth of `max_cover_work` to fit its start within `max_open`, and is skipped if that isn't enough.
- `max_moves` counts afresh for each of `solve`'s restarts, and for each search for a start that avoids what's dear. That search only runs once the best plan has settled, and `max_cover_work` doesn't limit it.
- A limit on `improve`'s moves doesn't promise the best moves, so with a limit of 1 it may do worse than the best single move.
- To aim the bound, a plan that hasn't settled is improved in private, whatever `max_moves` is. The plan that's returned isn't changed by that.
