const sample = Totals { lines: 3, plain: 825, weighted: -725, squared: 167_500 }

expect text(sample) == "= lines 3  total 8.25  weighted -7.25  squared 1675.00"
expect read(" =Lines 3 TOTAL\t8.25 weighted -7.25 squared 1,675 ") == sample

test "a footer with a part missing, added or out of place is refused" {
  expect read(
    each(
      "=",
      "lines 3 total 8.25 weighted 7.25 squared 6.75",
      "= lines 3 total 8.25 weighted 7.25",
      "= lines 3 total 8.25 weighted 7.25 squared 6.75 ok",
      "= lines 3 weighted 7.25 total 8.25 squared 6.75",
      "= lines -3 total 8.25 weighted 7.25 squared 6.75",
      "= lines 3 total 8.25 weighted 7.2S squared 6.75",
    )
  ) is none
}

test "a footer reads back as it was written" (totals: Totals) {
  expect read(text(totals)) == totals
}
