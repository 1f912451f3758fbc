// A slow, plain version of the spec. It works on the user's own input, and calls none of the
// package's code.

import siting { Assignment, Client, Damage, Limits, Plan, Site }

pub data Case {
  sites: List<Site>,
  clients: List<Client>,
  limits: Limits = Limits {},
  ruled_out: List<Int> = [],
}

// Returns the client's cheapest allowed site, and the lowest-numbered of those that tie.
pub fn best_site(client: Client, open: [Int]) -> Int? {
  allowed = open.filter(
    site => client.costs[site] is some(cost) and cost <= (client.outside_price else cost)
  )
  allowed.min_by(site => (client.costs[site] else panic("it's allowed"), site))
}

// Returns none if the client has no site and no price.
fn bill(client: Client, open: [Int]) -> Int? {
  site = best_site(client, open) else return client.weight * try client.outside_price
  client.weight * try client.costs[site]
}

pub fn Case.unserved(self, open: [Int]) -> List<Int> {
  List
    .filled_by(@clients.size, number => Int(number))
    .filter(number => best_site(@clients[number], open) is none)
}

fn Case.is_over_limit(self, numbers: [Int]) -> Bool {
  @limits.max_unserved_weight is some(limit)
    and numbers.sum(number => i128(@clients[number].weight)) > limit
}

// Returns none if the choice isn't permitted.
pub fn Case.total(self, open: [Int]) -> Int? {
  if open.any(site => @ruled_out.has(site)) { return none }
  if open.size < @limits.min_open { return none }
  if @limits.max_open is some(most) and open.size > most { return none }
  if @is_over_limit(@unserved(open)) { return none }

  var total = 0
  for number, site in @sites {
    if open.has(number) { total += site.opening_cost } else if site.is_fixed { return none }
  }

  for client in @clients { total += try bill(client, open) }
  total
}

pub fn Case.every_choice(self) -> List<List<Int>> {
  var all: List<List<Int>> = [[]]
  for site in 0..@sites.size { all.append(all.map(open => open + [site])) }
  all
}

// Returns none if no choice is permitted.
pub fn Case.optimum(self) -> Int? { @every_choice().filter_map(open => @total(open)).min() }

// The totals after each single permitted opening, closing or swap.
pub fn Case.totals_after_a_move(self, open: [Int]) -> List<Int> {
  var neighbors = open.map(closed => open.filter(site => site != closed))
  for opened in 0..@sites.size {
    if open.has(opened) { continue }
    neighbors.push(open + [opened])
    for closed in open {
      neighbors.push(open.filter(site => site != closed) + [opened])
    }
  }

  neighbors.filter_map(neighbor => @total(neighbor))
}

fn Case.is_settled(self, open: [Int]) -> Bool {
  total = @total(open) else panic("the choice is permitted")
  @totals_after_a_move(open).all(other => other >= total)
}

fn Case.damage(self, open: [Int], lost: Int) -> Damage {
  others = open.filter(site => site != lost)
  var damage = Damage { site: lost }
  for number, client in @clients {
    if best_site(client, open) != lost { continue }
    before = bill(client, open) else panic("it has a site")
    match bill(client, others) {
      some(after) => {
        damage.extra_cost += after - before
        if best_site(client, others) is none { damage.sent_outside.push(number) }
      }
      none => damage.stranded.push(number)
    }
  }

  cut_off = (damage.stranded + damage.sent_outside).map(number => Int(number))
  damage.exceeds_limit = @is_over_limit(cut_off + @unserved(open))
  damage
}

// Checks all that a plan says about its own choice of sites.
pub fn Case.expect_accurate(self, plan: Plan) {
  open: List<Int> = plan.sites.map(site => Int(site))
  expect open == Set.of(open).keys().sorted()
  expect plan.is_open == List.filled_by(@sites.size, site => open.has(site))
  expect plan.total == @total(open)
  expect plan.opening_cost == open.sum(site => @sites[site].opening_cost)
  expect plan.service_cost == plan.total - plan.opening_cost - plan.outside_cost

  unserved = @unserved(open)
  expect plan.unserved.map(number => Int(number)) == unserved
  expect plan.unserved_weight == unserved.sum(number => @clients[number].weight)
  expect plan.outside_cost
    == unserved.sum(number => bill(@clients[number], open) else panic("it has a price"))
  expect plan.is_settled == @is_settled(open)
  expect plan.damages == open.map(site => @damage(open, site))

  expect plan.assignments.size == @clients.size
  for number, client in @clients {
    Assignment { site, backup } = plan.assignments[number]
    expect site.map(picked => Int(picked)) == best_site(client, open)
    expect backup.map(other => Int(other)) == best_site(client, open.filter(other => other != site))
  }
}
