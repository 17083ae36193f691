const sums = Totals { lines: 3, plain: 825, weighted: -725, squared: 167_500 }
const sample = Footer { totals: sums }

const named = Footer {
  totals: sums,
  names: Names { plain: 15_652, weighted: 0, squared: -499_999_999_994 },
}

expect text(sample) == "= lines 3  total 8.25  weighted -7.25  squared 1675.00"
expect read(" =Lines 3 TOTAL\t8.25 weighted -7.25 squared 1,675 ") == sample
expect text(named) == "{text(sample)}  names 15652 0 -499999999994"
expect read("{text(sample)} NAMES\t+15652 00 -499999999994 ") == named

test "a footer with a part missing, added or out of place is refused" {
  expect read(
    each(
      "=",
      "lines 3 total 8.25 weighted 7.25 squared 6.75",
      "= lines 3 total 8.25 weighted 7.25",
      "= lines 3 total 8.25 weighted 7.25 squared 6.75 ok",
      "= lines 3 weighted 7.25 total 8.25 squared 6.75",
      "= lines -3 total 8.25 weighted 7.25 squared 6.75",
      "= lines 3 total 8.25 weighted 7.2S squared 6.75",
    )
  ) is none
}

test "malformed names make a footer unreadable" {
  malformed = each(
    "names",
    "names 1 2",
    "names 1 2 3 4",
    "name 1 2 3",
    "1 2 3",
    "0 1 2 3",
    "names 1O 2 3",
    "names 1 2.00 3",
    "names 1 2 3,000",
    "names 1 - 3",
    "names 1 2 499999999995",
    "names -499999999995 2 3",
    "names 1 99999999999999999999 3",
  )

  expect read("{text(sample)}  {malformed}") is none
}

test "a footer reads back as it was written" (footer: Footer) {
  expect read(text(footer)) == footer
}
