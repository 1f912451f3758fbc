// Finds a permitted choice for the search to start from.

import ./choices
import ./problems { Problem, barred }

// Only a problem that has both barred pairs and a max_open can end in this.
pub type NoPlan = gave_up

NoPlan is Shown {
  fn text(self) -> Text { "found no way to serve every client within max_open" }
}

pub fn first_choice(problem: Problem) -> List<Bool> fails NoPlan {
  var is_open = problem.sites.map(site => site.is_fixed)
  serve_greedily(problem, edit is_open)
  if is_open.count(flag => flag) > problem.max_open { fail :gave_up }
  reach_min_open(problem, edit is_open)
  if choices.fault(problem, is_open) is some(reason) {
    panic("the start isn't permitted: {reason}")
  }

  is_open
}

// Opens the site that serves the most unserved clients, until there are none left.
fn serve_greedily(problem: Problem, edit is_open: [Bool]) {
  var waiting = unserved_clients(problem, is_open)
  var reach = problem.costs.map(row => waiting.count(client => row[client] != barred))
  while not waiting.is_empty() {
    var best = 0
    for site in 1..reach.size {
      if (reach[site], -problem.sites[site].opening_cost)
          > (reach[best], -problem.sites[best].opening_cost) {
        best = site
      }
    }

    is_open[best] = true
    served = waiting.filter(client => problem.costs[best][client] != barred)
    waiting.retain(client => problem.costs[best][client] == barred)
    for site, row in problem.costs { reach[site] -= served.count(client => row[client] != barred) }
  }
}

fn unserved_clients(problem: Problem, is_open: [Bool]) -> List<Int> {
  var waiting = List.filled_by(problem.weights.size, client => client)
  for site in choices.sites_of(is_open) {
    waiting.retain(client => problem.costs[site][client] == barred)
  }

  waiting
}

// Opens the cheapest sites until there are enough.
fn reach_min_open(problem: Problem, edit is_open: [Bool]) {
  missing = problem.min_open - is_open.count(flag => flag)
  if missing <= 0 { return }

  var closed = choices.sites_of(is_open.map(flag => not flag))
  closed.sort_by_int(site => problem.sites[site].opening_cost)
  for site in closed[..missing] { is_open[site] = true }
}
