# Notes

## Open questions about the spec
- **Does the damage of losing a site take off its opening cost?** Here it doesn't, since a depot that burns down has still been paid for. Damage is the extra service cost, and the clients who are left with no site.
- **May a plan leave a client unserved?** Here it may not. If the limit on open sites is too low to serve everybody, there's no plan.
- **Do fixed sites count toward the limits, and is their opening cost in the total?** Here, yes to both.

## Rules that must always hold
1. Every client is assigned to its cheapest open site that is allowed to serve it.
2. My fixed sites stay open, and the number of open sites is within my limits.
3. When the search says that it has settled, no single permitted opening, closing or swap lowers the total.
4. The total is what the plan really costs.
5. No permitted choice of sites costs less than the lower bound.
6. The damage shown for a site is what would really happen if I lost it.
7. I'm never told that my problem is impossible when it has an answer.
