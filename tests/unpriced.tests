import siting { Limits, solve }
import ./cases { short_range_map }

test "with no prices, a limit doesn't change the sites or the bound" {
  limited = solve(short_range_map(2, Limits { max_open: 23, max_unserved_weight: each(0, 100) }))
  plain = solve(short_range_map(2, Limits { max_open: 23 }))
  expect (limited.sites, limited.total, limited.lower_bound)
    == (plain.sites, plain.total, plain.lower_bound)
}
