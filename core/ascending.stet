// Looks for the fees that give the highest lower bound (see bounds.stet). This is Lagrangian
// relaxation, by Barahona and Anbil's volume algorithm: a client's fee rises while no site would
// serve it at that fee, and falls while several would.

import math
import ./amounts
import ./bounds { Charges }
import ./problems { Problem, barred }
import ./relaxing { Relaxation, Response }
import ./search { Outcome }
import ./validity

// The step shrinks after this many rounds without a better bound.
const patience = 10

pub data Estimate {
  charges: Charges,
  openness: List<F64>,  // For each site, its share of the latest rounds in which it opened.
}

// Returns the estimates after each of two numbers of rounds. They share their rounds, and neither
// depends on how many the other gets. The steps are sized by how far the bound is below the total
// of a known plan.
pub fn estimates(
  problem: Problem,
  known: Outcome,
  first_rounds: Size,
  second_rounds: Size = 0,
) -> (Estimate, Estimate) {
  proved require known.is_true(problem)
  claim never panics
  claim result.0.suits(problem) and result.1.suits(problem)

  rounds = max(first_rounds, second_rounds)
  target = if rounds > 0 { fair_total(problem, known) } else { known.total }
  var relaxation = Relaxation.new(problem), best_fees = cheapest_bills(problem)
  var best = relaxation.respond(best_fees)
  var direction = copy best.shortfalls, step = 1.0, stale_rounds = 0
  var openness = best.is_open.map(flag => F64(Int(flag)))
  var early: Estimate? = none

  // A heavy client's fee has further to go.
  scales = problem.weights.map(weight => F64(max(weight, 1)))
  for round in 0..rounds {
    invariant best_fees.size == scales.size and direction.size == scales.size
    invariant best.shortfalls.size == scales.size
    invariant if early is some(estimate) { estimate.suits(problem) }

    if round == min(first_rounds, second_rounds) { early = Estimate.of(best_fees, best, openness) }

    gap = F64(target) - best.bound
    scaled = List.filled_by(direction.size, client => scales[client] * direction[client])
    slope = math.dot(scaled, direction)

    // A poor plan's total says nothing of the bound's scale, so the aim is judged by both.
    (aim, scale) = (step * gap, best.bound.abs() + 1.0)
    if gap < 0.5 or aim < 1e-5 * min(gap, scale) { break }

    // Steps that overshoot can blend into no direction at all, well short of the best fees.
    if slope < 1e-9 {
      (direction, step) = (copy best.shortfalls, step * 0.6)
      continue
    }

    stride = aim / slope
    fees = List.filled_by(scaled.size, client => best_fees[client] + stride * scaled[client])
    response = relaxation.respond(fees)

    // A step that's far too long shows nothing about the direction, and could cancel it out.
    if aim > 10.0 * scale and response.bound <= best.bound {
      step *= 0.3
      continue
    }

    share = blend_share(direction, response.shortfalls, scales)
    for client, shortfall in response.shortfalls {
      direction[client] += share * (shortfall - direction[client])
    }

    for site, flag in response.is_open {
      openness[site] += share * (F64(Int(flag)) - openness[site])
    }

    if response.bound > best.bound {
      if math.dot(scaled, response.shortfalls) >= 0.0 { step = min(step * 1.2, 2.0) }
      (best, best_fees, stale_rounds) = (response, fees, 0)
    } else {
      stale_rounds += 1
      if stale_rounds % patience == 0 { step *= 0.6 }
    }
  }

  late = Estimate.of(best_fees, best, openness)
  if first_rounds < second_rounds { (early else late, late) } else { (late, early else late) }
}

fn Estimate.of(fees: [F64], response: Response, openness: [F64]) -> Estimate {
  Estimate {
    charges: Charges {
      fees: fees.map(in_parts),
      toll: in_parts(response.toll),
      surcharge: in_parts(response.surcharge),
    },
    openness,
  }
}

pub spec fn Estimate.suits(self, problem: Problem) -> Bool {
  @openness.size == problem.sites.size and @charges.fees.size == problem.weights.size
}

// Aiming at a total that the bound can't come near wastes rounds, so a plan that hasn't settled is
// first improved. It gets enough moves to close all its sites, or to open some hundreds.
fn fair_total(problem: Problem, known: Outcome) -> Int {
  proved require known.is_true(problem)
  claim never panics

  if known.is_settled { return known.total }
  search.descend(problem, known.is_open, max(known.is_open.count(flag => flag), 500)).total
}

// What each client would pay if every site were open.
fn cheapest_bills(problem: Problem) -> List<F64> {
  claim never panics
  claim result.size == problem.weights.size

  var cheapest = problem.outside_prices.map(price => price else barred)
  prove every client, least in cheapest { is_least_so_far(least, problem, client, 0) } by {
    amounts.price_fits(problem, client)
  }

  for site, row in problem.costs {
    for client, cost in row {
      invariant every other, least in cheapest {
        is_least_so_far(least, problem, other, if other < client { site + 1 } else { site })
      }

      proof amounts.cost_fits(problem, site, client)
      cheapest[client] = min(cheapest[client], cost)
    }
  }

  prove every client, least in cheapest { amounts.fits(problem, client, least) }

  List.filled_by(cheapest.size, client => F64(problem.weights[client] * cheapest[client]))
}

// It's a real cost, unless there's no outside price and the first `count` sites are all barred.
spec fn is_least_so_far(least: Int, problem: Problem, client: Int, count: Int) -> Bool {
  require 0 <= client < problem.weights.size, count <= problem.sites.size

  if least != barred { return amounts.fits(problem, client, least) }
  problem.outside_prices[client] is none
    and every site in 0..count { problem.costs[site][client] == barred }
}

// How much of the newest shortfalls to blend into the direction. The share that leaves it shortest
// is best, within bounds that stop it from either freezing or forgetting.
fn blend_share(direction: [F64], shortfalls: [F64], scales: [F64]) -> F64 {
  require direction.size == shortfalls.size, scales.size == shortfalls.size

  var along = 0.0, squared = 0.0
  for client, shortfall in shortfalls {
    change = shortfall - direction[client]
    along -= scales[client] * change * direction[client]
    squared += scales[client] * change * change
  }

  if squared == 0.0 { 0.1 } else { (along / squared).clamp(0.02, 0.2) }
}

// It converts in two halves, since a fee may be too large for an Int. One that's too large even
// for that, or isn't a number, is clamped, which is safe because any fee gives a true bound.
fn in_parts(amount: F64) -> i128 {
  claim never panics

  half = 1 << 50
  scaled = amount * F64(bounds.parts)
  high = (scaled / F64(half)).to_int_clamped()
  low = (scaled - F64(high) * F64(half)).to_int_clamped(-half, half)
  i128(high) * half + low
}
