test "the same number with other signs is a copy of the amount" {
  expect is_copy_of(each("£45", "$45.00", "-€45.0", "£-45", "(45.00)", "45-", "−45", "–45"), -4500)
}

test "a word with one slip in it is a copy of the amount" {
  expect is_copy_of(
    each("l250.75", "1,2S0.75", "-1250,75", "1250/75", "1,25.75", "1,2500.75", "+1250.755"),
    125_075,
  )
  expect is_copy_of(each(".40", "O.40", "04000000000000000"), 40)
}

test "a word that's in doubt isn't a copy" {
  expect not is_copy_of(each("U15", "1G", "A15.00", "$5.00", "£5.00", "1-5", "1S.O0", "#15"), 1500)
  expect not is_copy_of(each("20260312001", "1500/26", ".0", "⚽15.00"), 1500)
}
