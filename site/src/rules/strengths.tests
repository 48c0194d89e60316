fn shown(first: F64, second: F64, third: F64) -> (Int, Int, Int) {
  strengths = Strengths(first, second, third)
  (strengths.first, strengths.second, strengths.third)
}

expect shown(0.5, 0.3, 0.2) == (50, 30, 20)

// Rounding each to the nearest would give 0.99 in all, and then 1.01.
expect shown(0.503, 0.303, 0.194) == (50, 30, 20)
expect shown(0.506, 0.307, 0.187) == (50, 31, 19)

test "a tie, to within a millionth, goes to the earlier" {
  expect shown(1.0 / 3.0, 1.0 / 3.0, 1.0 / 3.0) == (34, 33, 33)
  expect shown(2.0 / 3.0, 1.0 / 6.0, 1.0 / 6.0) == (67, 17, 16)
  expect shown(0.6049995, 0.3050005, 0.09) == (61, 30, 9)
  expect shown(0.6049994, 0.3050006, 0.09) == (60, 31, 9)
  expect shown(0.6, 0.3049995, 0.0950005) == (60, 31, 9)
  expect shown(0.6, 0.3049994, 0.0950006) == (60, 30, 10)
}

test "a float's last digits change nothing" {
  expect shown(1.0 + 4e-16, -1e-17, -3e-16) == (100, 0, 0)
  expect shown(0.6 - 2e-16, 0.2 - 1e-16, 0.2 - 2e-16) == (60, 20, 20)
}
