test "arithmetic wraps at the ends of the range" {
  expect add(largest, 1) == -largest
  expect subtract(-largest, 1) == largest
  expect times(2, largest) == -1
  expect times(prime, 12_345) == 0
  expect times(-3, 250) == -750
}
