// A client's bill at a site, in floating point. These only steer the searches and the bound's
// ascent, and no plan's figures are added up from them.
//
// There are two ways to round one, which agree unless a weight or a cost is over 2^53. Swapping
// one for the other would change the plans and bounds of such problems.

import ./amounts
import ./problems { Problem }

// The bill at a site that isn't allowed to serve the client. It's above every real one.
pub const no_bill = F64.infinity()

pub inline fn bill_at(problem: Problem, site: Size, client: Size) -> F64 {
  require site < problem.sites.size, client < problem.weights.size

  cost = problem.costs[site][client]
  if problem.allows(cost, client) {
    quick_bill(F64(problem.weights[client]), cost)
  } else {
    no_bill
  }
}

// It rounds the weight and the cost before it multiplies them, so it can't overflow. Vector code
// needs that, since it multiplies the barred entries too.
pub inline fn quick_bill(weight: F64, cost: Int) -> F64 { weight * F64(cost) }

// The float that's nearest to the true bill. A client's fee starts at its cheapest bill, so the
// shortlists have to round as that does, or a site would seem to beat a fee that it only equals.
pub inline fn nearest_bill(problem: Problem, client: Size, cost: Int) -> F64 {
  proved require amounts.fits(problem, client, cost)
  claim never panics

  F64(problem.weights[client] * cost)
}
