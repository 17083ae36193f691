test "signs and decimal points" {
  expect cause(4797, -4797, []) == :sign_dropped
  expect cause(-4797, 4797, []) == :sign_added
  expect cause(each(624, 62_400, 624_000), 6240, []) == :point_moved
  expect cause(-4700, -4797, []) == :cents_dropped
}

test "slips in the digits" {
  expect cause(each(-7497, -4779, -9747), -4797, []) == :transposed
  expect cause(50, 5, []) == :point_moved
  expect cause(507, 57, []) == :transposed
  expect cause(each(44_797, 47_997, 47_977), 4797, []) == :digit_doubled
  expect cause(each(14_797, 47_197, 47_971), 4797, []) == :digit_added
  expect cause(each(797, 497, 479), 4797, []) == :digit_dropped
  expect cause(each(1797, 4197, 4791), 4797, []) == :digit_misread
}

test "amounts that have little in common" {
  expect cause(-8500, 6240, [100, -8500]) == :wrong_line
  expect cause(-8500, 6240, [100]) == :misread
  expect cause(-2640, 6240, []) == :misread
  expect cause(0, 6240, []) == :misread
}

test "any wrong amount has a cause" (typed: Cents, correct: Cents) {
  if typed != correct { expect not cause(typed, correct, []).explanation.is_empty() }
}
