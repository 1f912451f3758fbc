// A problem with no outside prices gets the plan that it got before there were any. The figures
// here were taken from that version.

import siting { Limits }
import ./cases { fingerprint, priced_map, problem_of, random_case, short_range_map }

test "small problems get the same plans and bounds as before" {
  cases = List.filled_by(300, seed => random_case(seed, most_sites: 14, most_clients: 30))
  expect fingerprint(cases.map(problem_of)) == -987763266730470812
}

test "maps get the same plans and bounds as before, even when max_open is tight" {
  maps = [short_range_map(1, none), short_range_map(2, 22), short_range_map(3, 25)]
  expect fingerprint(maps) == 9114942961485163483
}

test "with no prices, a limit doesn't change the sites or the bound" {
  limited = priced_map(2, none, Limits { max_open: 23, max_unserved_weight: each(0, 100) })
  expect fingerprint([limited]) == fingerprint([short_range_map(2, 23)])
}
