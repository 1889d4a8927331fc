test "an estimate's last digits don't decide the millimetre" {
  estimate = each(4.999_999_999, 5.0, 5.000_000_001)
  expect root_rounded_up(estimate, 74_999_999, 3) == 5
  expect root_rounded_up(estimate, 75_000_000, 3) == 5
  expect root_rounded_up(estimate, 75_000_001, 3) == 5.001
}

expect root_rounded_up(0.0, 0, 1) == 0

test "a wrong estimate is refused" {
  expect root_rounded_up(each(4.998, 5.001, -5.0), 25_000_000, 1) is none
}
