const original: [Cents; 4] = [4500, -1250, 0, 18_000]

test "a wrong amount is found on any line" {
  at = each(0..original.size)
  var typed = original
  typed[at] = each(1, -4500, modular.largest, -modular.largest)
  expect judge(typed, Totals.of(original)) == :disagrees([:miscopied(at, original[at])], none)
}

test "the largest error is restored, though it wraps around the prime" {
  expect judge([-modular.largest], Totals.of([modular.largest]))
    == :disagrees([:miscopied(0, modular.largest)], none)
}

test "two equal errors aren't blamed on the line between them" {
  expect judge([4600, -1250, 100, 18_000], Totals.of(original)) == :disagrees([], none)
}

test "any two lines that were exchanged are found" {
  (first, second) = each((0, 1), (0, 2), (0, 3), (1, 2), (1, 3), (2, 3))
  var typed = original
  typed.swap(first, second)
  expect judge(typed, Totals.of(original)) == :disagrees([:exchanged(first, second)], none)
}

test "two exchanges can have the same effect on the totals" {
  expect judge([1000, 3000, 0, 0], Totals.of([0, 3000, 0, 1000]))
    == :disagrees([:exchanged(0, 3), :exchanged(1, 2)], none)
}

test "an omitted line is found in any place" {
  at = each(0..original.size)
  expect judge(original[..at] + original[at + 1..], Totals.of(original))
    == :disagrees([:omitted(at, original[at])], none)
}

test "a line that's omitted from a run of equal amounts could be any of them" {
  expect judge([100, 500, 500, 900], Totals.of([100, 500, 500, 500, 900]))
    == :disagrees([:omitted(1, 500), :omitted(2, 500), :omitted(3, 500)], none)
}

test "an omission can fit two places that give different pages" {
  expect judge([100, -200, 100], Totals.of([100, -200, 100, 0]))
    == :disagrees([:omitted(0, 0), :omitted(3, 0)], suspect: :lines)
  expect judge([200, -100, 200], Totals.of([200, -100, 200, 100]))
    == :disagrees([:omitted(0, 100), :omitted(3, 100)], none)
}

// README.md warns of this. Three sums can't tell every pair of slips from every single one.
test "two wrong amounts that cancel can look like an exchange" {
  expect judge([200, 300, 0, 400], Totals.of([100, 300, 0, 500]))
    == :disagrees([:exchanged(1, 2)], none)
}

// README.md warns of this.
test "a line that's typed in the wrong place can pass, where amounts recur" {
  expect judge([1000, 500, 2000, 500], Totals.of([500, 2000, 500, 1000])) == :agrees
}
