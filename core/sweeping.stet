// Works out the sites' net costs for relaxing.stet, straight from the table's rows. That's the
// quicker way when many sites can beat each fee, as when costs tie or few sites open.

import math
import ./billing { quick_bill }
import ./problems { Problem, barred }

pub type Sweeper {
  pub readonly problem: read Problem,
  fees: List<F64>,
  weights: List<F64>,
  dearest: List<Int>,  // For each client, the most that a site may cost it.
  margins: List<F64>,  // For each client, what the latest site to be read would gain from it.
  // At these fees, each site's net cost is between its floor and its ceiling.
  pub readonly floors: List<F64>,
  pub readonly ceilings: List<F64>,
}
  where fees.size == problem.weights.size,
    weights.size == fees.size,
    dearest.size == fees.size,
    margins.size == fees.size,
    floors.size == problem.sites.size,
    ceilings.size == floors.size

pub fn Sweeper.new(problem: Problem) -> Sweeper {
  claim result.problem == problem

  count = problem.weights.size
  Sweeper {
    problem,
    fees: List.filled(count, 0.0),
    weights: problem.weights.map(weight => F64(weight)),
    dearest: problem.outside_prices.map(price => price else (barred - 1)),
    margins: List.filled(count, 0.0),
    floors: List.filled(problem.sites.size, -F64.infinity()),
    ceilings: List.filled(problem.sites.size, F64.infinity()),
  }
}

// No site gains more than all the rises in fee, or loses more than all the falls. So after a
// small change, the floors still show that most sites are too dear, and their rows needn't be read.
pub fn Sweeper.set_fees(edit self, fees: [F64]) {
  require fees.size == @fees.size
  claim never panics

  var rises = 0.0, falls = 0.0
  for client, fee in fees {
    rises += max(fee - @fees[client], 0.0)
    falls += max(@fees[client] - fee, 0.0)
    @fees[client] = fee
  }

  for site in 0..@floors.size {
    @floors[site] -= rises
    @ceilings[site] += falls
  }
}

// Makes the floor exact for each fixed site, and for each that may have a net cost up to `cutoff`.
pub fn Sweeper.read_rows(edit self, cutoff: F64) {
  claim never panics

  for site in 0..@floors.size {
    if @floors[site] > cutoff and not @problem.sites[site].is_fixed { continue }
    @find_margins(site)
    net_cost = F64(@problem.sites[site].opening_cost) - math.sum(@margins)
    (@floors[site], @ceilings[site]) = (net_cost, net_cost)
  }
}

// For each client, how many of the open sites can beat its fee.
pub fn Sweeper.count_servers(edit self, is_open: [Bool]) -> List<F64> {
  require is_open.size == @floors.size
  claim never panics
  claim result.size == @problem.weights.size

  var servers = List.filled(@fees.size, 0.0)
  for site, flag in is_open {
    if not flag { continue }
    @find_margins(site)
    for client, margin in @margins { servers[client] += F64(Int(margin > 0.0)) }
  }

  servers
}

// It has no branches, which would be taken at random.
simd fn Sweeper.find_margins(edit self, site: Size) {
  require site < @floors.size
  claim never panics

  for client, cost in @problem.costs[site] {
    margin = @fees[client] - quick_bill(@weights[client], cost)
    @margins[client] = if (cost <= @dearest[client]) & (margin > 0.0) { margin } else { 0.0 }
  }
}
