# Notes

## Open questions about the spec
- **Does the damage of losing a site take off its opening cost?** Here it doesn't, since a depot that burns down has still been paid for. Damage is the extra service cost, and the clients who are left with no site.
- **May a plan leave a client unserved?** Here it may not. If the limit on open sites is too low to serve everybody, there's no plan.
- **Do fixed sites count toward the limits, and is their opening cost in the total?** Here, yes to both.
- **Should `Problem.cost` panic on a site or a client that doesn't exist?** Here it does, like a list's index, which is the one exception to rule 9 that a caller can reach. It could fail instead, which every caller would have to handle.
- **Must a looser `max_open` never give a dearer plan?** Here it can give one, since the search is only local. To rule that out for a plan that you have, pass its sites to `improve`.

## Rules that must always hold
1. Every client is assigned to its cheapest open site that is allowed to serve it.
2. My fixed sites stay open, and the number of open sites is within my limits.
3. When the search says that it has settled, no single permitted opening, closing or swap lowers the total.
4. The total is what the plan really costs.
5. No permitted choice of sites costs less than the lower bound.
6. The damage shown for a site is what would really happen if I lost it.
7. I'm never told that my problem is impossible when it has an answer.
8. A valid problem is accepted, with the numbers that I gave.
9. A call finishes, and doesn't crash my program.

## Other rules that a user would notice
- Of open sites that cost a client the same, the lowest-numbered one is its site, and the next is its backup.
- A client with a weight of 0 still has to be served, and goes to the site with the lowest cost for each unit.
- A site with a negative opening cost is opened even if it serves nobody, as far as the limits allow.
- A `max_open` above the number of sites is no limit. A `min_open` above it is refused.
- The sites given to `evaluate` or `improve` may be in any order and may repeat, but have to include the fixed ones.
- A fixed site has a damage too, like any other open site.
- When `max_cover_work` runs out, `solve` says `:gave_up`, whether or not the problem has an answer.
- A restart may use a tenth of `max_cover_work` to fit its start within `max_open`, and is skipped if that isn't enough.
- `max_moves` counts afresh for each of `solve`'s restarts.
