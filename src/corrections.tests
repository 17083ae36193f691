// The layout of a corrected amount.
import ./helpers { fixed_line, good }
import ./review { fix }

test "a corrected amount keeps its column, and the rest of its line" {
  (typed, corrected) = each(
    ("Pitch    -225.00", "Pitch      -2.50"),
    ("Pitch       2.50 \r", "Pitch      -2.50 \r"),
    ("Pitch  2", "Pitch -2.50"),
    ("Pitch\t-1,250", "Pitch\t-2.50"),
    ("25", "-2.50"),
  )

  expect fix(good.replace("Pitch -2.50", typed)).ledger
    == good.replace("Pitch -2.50", corrected).bytes
}

test "an amount with only spaces before it may use them all" {
  column = "= lines 3  total 330.00  weighted 505.00  squared 1025.00"
  (typed, corrected, totals) = each(
    ("  2.40\n  5.00\n 85.00", "240.00\n  5.00\n 85.00", "{column}"),
    (" 24.00\n  5.00\n 85.00", "240.00\n  5.00\n 85.00", "{column}  names 15981 38751 104059"),
    ("240.00\n 50.00\n 85.00", "240.00\n  5.00\n 85.00", "{column}"),
    (
      "  2.40\n  5.00",
      "1240.00\n  5.00",
      "= lines 2  total 1245.00  weighted 1250.00  squared 1260.00",
    ),
    (
      "Subs  2.40\nKit   5.00",
      "Subs 240.00\nKit   5.00",
      "= lines 2  total 245.00  weighted 250.00  squared 260.00",
    ),
    (
      "  240.00\n =-58.00",
      "  240.00\n  -85.00",
      "= lines 2  total 155.00  weighted 70.00  squared -100.00",
    ),
  )

  fixed = fix("{typed}\n{totals}\n")
  expect fixed.ledger.utf8_lossy() == "{corrected}\n{totals}\n" and fixed.all_agree
}

test "a column's right edge is kept if the amount was typed with a sign of several bytes" {
  typed = each("Pitch    -£2.50", "Pitch     €2.50", "Pitch     −2.50")
  expect fix(good.replace("Pitch -2.50", typed)).ledger
    == good.replace("Pitch -2.50", "Pitch     -2.50").bytes
}

type Slack = Int where 0 <= it <= 3

test "in a column that has room for both, the right amount ends where the wrong one did" (
  wrong: Cents,
  correct: Cents,
  slack: Slack,
) {
  // It takes a space before the wrong amount to show that there's a column.
  (typed, right) = (amount.text(wrong), amount.text(correct))
  width = max(typed.size + 1, right.size) + slack
  label = each("", "\u{feff}", "Subs ", "  Pitch hire ", "\t ")
  expect fixed_line(label + typed.pad_start(width), right).utf8_lossy()
    == label + right.pad_start(width)
}
