// A problem with nothing ruled out gets the plan that it got before sites could be. The figures
// here were taken from that version. unpriced.tests has those of problems with no prices.

import siting { Limits }
import ./cases { fingerprint, priced_case, priced_map, problem_of }

test "small problems with prices get the same plans and bounds as before" {
  cases = List.filled_by(300, seed => priced_case(seed, most_sites: 14, most_clients: 30))
  expect fingerprint(cases.map(problem_of)) == -5915582358223467443
}

test "maps with prices get the same plans and bounds as before, whatever limits bind" {
  maps = [
    priced_map(1, 110, Limits { min_open: 40 }),
    priced_map(2, 110, Limits { max_unserved_weight: 300 }),
    priced_map(3, 200, Limits { max_open: 18, max_unserved_weight: 200 }),
  ]

  expect fingerprint(maps) == -7169337235613216759
}
