test "signs and decimal points" {
  expect cause("47.97", -4797, []) == :sign_dropped
  expect cause("-47.97", 4797, []) == :sign_added
  expect cause(each("6.24", "624.00", "6240.00"), 6240, []) == :point_moved
  expect cause("-47.00", -4797, []) == :cents_dropped
}

test "slips in the digits" {
  expect cause(each("-74.97", "-47.79", "-97.47"), -4797, []) == :transposed
  expect cause("0.50", 5, []) == :point_moved
  expect cause("5.07", 57, []) == :transposed
  expect cause(each("447.97", "479.97", "479.77"), 4797, []) == :digit_doubled
  expect cause(each("147.97", "471.97", "479.71"), 4797, []) == :digit_added
  expect cause(each("7.97", "4.97", "4.79"), 4797, []) == :digit_dropped
  expect cause(each("17.97", "41.97", "47.91"), 4797, []) == :digit_misread
}

test "amounts that aren't written in the usual way" {
  expect cause(each("479.7", "4797", "+4,797"), 4797, []) == :point_moved
  expect cause("47", 4797, []) == :cents_dropped
  expect cause("4500", 4500, []) == :point_moved
  expect cause(each("54", "54.0", "054.00"), 4500, []) == :transposed
  expect cause("-1,250.7", -125_075, []) == :digit_dropped
}

test "amounts that have little in common" {
  expect cause("-85.00", 6240, [100, -8500]) == :wrong_line
  expect cause("-85.00", 6240, [100]) == :misread
  expect cause("-26.40", 6240, []) == :misread
  expect cause("0.00", 6240, []) == :misread
}

test "any wrong amount has a cause" (typed: Cents, correct: Cents) {
  if typed != correct {
    expect not cause(amount.text(typed), correct, []).explanation.is_empty()
  }
}
