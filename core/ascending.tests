test "a fee is converted exactly, even if it's too large for an Int" {
  expect in_parts(1.5) == 3 * bounds.parts / 2 and in_parts(-1.5) == -3 * bounds.parts / 2
  expect in_parts(1e18) == i128(1_000_000_000_000_000_000) * bounds.parts
  expect in_parts(-1e18) == i128(-1_000_000_000_000_000_000) * bounds.parts
}

test "a fee that's out of all range is clamped" {
  huge = each(1e30, F64.max_value(), F64.infinity())
  expect in_parts(huge) >= i128(1) << 112 and in_parts(-huge) <= -(i128(1) << 112)
  expect in_parts(0.0 / 0.0) == in_parts(-F64.infinity())
}
