// Looks for the fees that give the highest lower bound (see bounds.stet). This is Lagrangian
// relaxation, by Barahona and Anbil's volume algorithm: a client's fee rises while no site would
// serve it at that fee, and falls while several would.

import math
import ./amounts
import ./billing { nearest_bill }
import ./bounds { Charges }
import ./problems { Problem, barred }
import ./relaxing { Relaxation, Response }
import ./rules
import ./search { Outcome }

// The step is the share of the gap that a round aims to close. It grows while the bound rises, and
// shrinks after each `patience` rounds in which it doesn't.
const first_step = 1.0
const longest_step = 2.0
const step_growth = 1.2
const step_shrinkage = 0.6
const patience = 10

// An aim is wild if it's this many times the bound's own scale. One that fails cuts the step hard.
const wild_aim = 10.0
const wild_step_shrinkage = 0.3

// The ascent ends at a gap that rounding up will close, or at an aim that's this share of the gap
// or of the bound's scale, whichever is less.
const closed_gap = 0.5
const least_aim = 1e-5

// A direction with less slope than this leads nowhere.
const least_slope = 1e-9

// The share that a round has in the direction stays in this range, which stops the direction from
// either freezing or forgetting.
const least_share = 0.02
const usual_share = 0.1
const most_share = 0.2

// Enough moves to open some hundreds of sites.
const aiming_moves = 500

pub data Estimate {
  charges: Charges,
  openness: List<F64>,  // For each site, its share of the latest rounds in which it opened.
}

pub type Ascent {
  pub readonly problem: read Problem,
  relaxation: Relaxation,
  target: F64,        // The steps are sized by how far the bound is below this total.
  scales: List<F64>,  // One for each client, since a heavy client's fee has further to go.
  fees: List<F64>,    // The best so far.
  best: Response,     // The response to those fees.
  // These blend the latest responses' shortfalls, and their open sites.
  direction: List<F64>,
  openness: List<F64>,
  step: F64 = first_step,
  stale_rounds: Int = 0,  // Those that count against `patience`.
  rounds: Size = 0,       // The most that have been asked for.
}

// The bound after this many rounds, which aim at the total of a known plan.
pub fn lower_bound(problem: Problem, known: Outcome, rounds: Size) -> Int {
  proved require known.is_true(problem)
  claim never panics
  claim rules.is_lower_bound(problem, result)

  target = if rounds > 0 { fair_total(problem, known) } else { known.total }
  var ascent = Ascent.new(problem, target)
  bounds.lower_bound(problem, ascent.estimate_after(rounds).charges)
}

pub fn Ascent.new(problem: Problem, target: Int) -> Ascent {
  from problem

  claim never panics
  claim result.is_sound() and result.problem == problem

  var relaxation = Relaxation.new(problem)
  fees = cheapest_bills(problem)
  best = relaxation.respond(fees)
  Ascent {
    problem,
    relaxation,
    target: F64(target),
    scales: problem.weights.map(weight => F64(max(weight, 1))),
    fees,
    direction: best.shortfalls,
    openness: best.is_open.map(flag => F64(Int(flag))),
    best,
  }
}

// Goes on until it has had this many rounds in all. Stopping on the way changes no later estimate.
pub fn Ascent.estimate_after(edit self, rounds: Size) -> Estimate {
  proved require @is_sound()
  claim never panics
  claim @is_sound() and @problem == old @problem and result.suits(@problem)

  for _ in @rounds..rounds {
    if @has_ended() { break }
    @take_round()
  }

  @rounds = max(@rounds, rounds)
  charges = Charges {
    fees: @fees.map(in_parts),
    toll: in_parts(@best.toll),
    surcharge: in_parts(@best.surcharge),
  }

  Estimate { charges, openness: @openness }
}

fn Ascent.gap(self) -> F64 { @target - @best.bound }

// How far the next round tries to raise the bound.
fn Ascent.aim(self) -> F64 { @step * @gap() }

// A poor plan's total says nothing of this, so an aim is judged by it as well as by the gap.
fn Ascent.bound_scale(self) -> F64 { @best.bound.abs() + 1.0 }

fn Ascent.has_ended(self) -> Bool {
  @gap() < closed_gap or @aim() < least_aim * min(@gap(), @bound_scale())
}

// Tries fees that are one step along the direction, and keeps them if they give a better bound.
fn Ascent.take_round(edit self) {
  proved require @is_sound()
  claim never panics
  claim @is_sound() and @problem == old @problem

  scaled = List.filled_by(@direction.size, client => @scales[client] * @direction[client])
  slope = math.dot(scaled, @direction)

  // Steps that overshoot can blend into no direction at all, well short of the best fees.
  if slope < least_slope {
    @direction = copy @best.shortfalls
    @step *= step_shrinkage
    return
  }

  stride = @aim() / slope
  fees = List.filled_by(scaled.size, client => @fees[client] + stride * scaled[client])
  response = @relaxation.respond(fees)

  // A step that's far too long shows nothing about the direction, and could cancel it out.
  if @aim() > wild_aim * @bound_scale() and response.bound <= @best.bound {
    @step *= wild_step_shrinkage
    return
  }

  share = blend_share(@direction, response.shortfalls, @scales)
  for client, shortfall in response.shortfalls {
    @direction[client] += share * (shortfall - @direction[client])
  }

  for site, flag in response.is_open {
    @openness[site] += share * (F64(Int(flag)) - @openness[site])
  }

  if response.bound > @best.bound {
    is_still_rising = math.dot(scaled, response.shortfalls) >= 0.0
    if is_still_rising { @step = min(@step * step_growth, longest_step) }
    (@best, @fees, @stale_rounds) = (response, fees, 0)
  } else if @stale_rounds < patience - 1 {
    @stale_rounds += 1
  } else {
    @step *= step_shrinkage
    @stale_rounds = 0
  }
}

pub spec fn Ascent.is_sound(self) -> Bool {
  @relaxation.is_sound()
    and @relaxation.problem == @problem
    and @scales.size == @problem.weights.size
    and @fees.size == @scales.size
    and @direction.size == @scales.size
    and @best.shortfalls.size == @scales.size
    and @openness.size == @problem.sites.size
}

pub spec fn Estimate.suits(self, problem: Problem) -> Bool {
  @openness.size == problem.sites.size and @charges.fees.size == problem.weights.size
}

// Aiming at a total that the bound can't come near wastes rounds, so a plan that hasn't settled is
// first improved. It gets enough moves to close all its sites, and at least `aiming_moves`.
pub fn fair_total(problem: Problem, known: Outcome) -> Int {
  proved require known.is_true(problem)
  claim never panics

  if known.is_settled { return known.total }
  search.descend(problem, known.is_open, max(known.is_open.count(flag => flag), aiming_moves)).total
}

// What each client would pay if every site were open.
fn cheapest_bills(problem: Problem) -> List<F64> {
  claim never panics
  claim result.size == problem.weights.size

  var cheapest = problem.outside_prices.map(price => price else barred)
  prove every client, least in cheapest { is_least_so_far(least, problem, client, 0) } by {
    amounts.price_fits(problem, client)
  }

  for site, row in problem.costs {
    for client, cost in row {
      invariant every other, least in cheapest {
        is_least_so_far(least, problem, other, if other < client { site + 1 } else { site })
      }

      proof amounts.cost_fits(problem, site, client)
      cheapest[client] = min(cheapest[client], cost)
    }
  }

  prove every client, least in cheapest { amounts.fits(problem, client, least) }

  List.filled_by(cheapest.size, client => nearest_bill(problem, client, cheapest[client]))
}

// It's a real cost, unless there's no outside price and the first `count` sites are all barred.
spec fn is_least_so_far(least: Int, problem: Problem, client: Int, count: Int) -> Bool {
  require 0 <= client < problem.weights.size, count <= problem.sites.size

  if least != barred { return amounts.fits(problem, client, least) }
  problem.outside_prices[client] is none
    and every site in 0..count { problem.costs[site][client] == barred }
}

// How much of the newest shortfalls to blend into the direction. The share that leaves it shortest
// is best.
fn blend_share(direction: [F64], shortfalls: [F64], scales: [F64]) -> F64 {
  require direction.size == shortfalls.size, scales.size == shortfalls.size

  var along = 0.0, squared = 0.0
  for client, shortfall in shortfalls {
    change = shortfall - direction[client]
    along -= scales[client] * change * direction[client]
    squared += scales[client] * change * change
  }

  if squared == 0.0 { usual_share } else { (along / squared).clamp(least_share, most_share) }
}

// It converts in two halves, since a fee may be too large for an Int. One that's too large even
// for that, or isn't a number, is clamped, which is safe because any fee gives a true bound.
fn in_parts(amount: F64) -> i128 {
  claim never panics

  half = 1 << 50
  scaled = amount * F64(bounds.parts)
  high = (scaled / F64(half)).to_int_clamped()
  low = (scaled - F64(high) * F64(half)).to_int_clamped(-half, half)
  i128(high) * half + low
}
