// How the report names a slip in an amount, and quotes a line.
import ./familiar { Cause }
import ./helpers { disagreement, footer_for, good }
import ./review { check, fix }
import ./seal

test "each familiar slip has its own sentence" {
  typed = """
    Ann 5.00
    Pitch 85.00
    = lines 2  total -80.00  weighted -165.00  squared -335.00
    Ann 5.00
    Raffle -62.40
    = lines 2  total 67.40  weighted 129.80  squared 254.60
    Ann 5.00
    Raffle 6.24
    = lines 2  total 67.40  weighted 129.80  squared 254.60
    Ann 5.00
    Raffle 26.40
    = lines 2  total 67.40  weighted 129.80  squared 254.60
    Ann 5.00
    Raffle 662.40
    = lines 2  total 67.40  weighted 129.80  squared 254.60
    Ann 5.00
    Raffle 612.40
    = lines 2  total 67.40  weighted 129.80  squared 254.60
    Ann 5.00
    Kit -17.97
    = lines 2  total -142.97  weighted -290.94  squared -586.88
    Ann 5.00
    Raffle 5.00
    = lines 2  total 67.40  weighted 129.80  squared 254.60
    Ann 5.00
    Raffle 17.35
    = lines 2  total 67.40  weighted 129.80  squared 254.60

    """

  expect check(typed) == disagreement("""
    Page 1: one slip explains the totals.
      The amount on line 2 (Pitch 85.00) should be -85.00. The minus sign was left out.
    Page 2: one slip explains the totals.
      The amount on line 5 (Raffle -62.40) should be 62.40. A minus sign was added.
    Page 3: one slip explains the totals.
      The amount on line 8 (Raffle 6.24) should be 62.40. The decimal point slipped.
    Page 4: one slip explains the totals.
      The amount on line 11 (Raffle 26.40) should be 62.40. Two digits changed places.
    Page 5: one slip explains the totals.
      The amount on line 14 (Raffle 662.40) should be 62.40. A digit was typed twice.
    Page 6: one slip explains the totals.
      The amount on line 17 (Raffle 612.40) should be 62.40. An extra digit crept in.
    Page 7: one slip explains the totals.
      The amount on line 20 (Kit -17.97) should be -147.97. A digit was left out.
    Page 8: one slip explains the totals.
      The amount on line 23 (Raffle 5.00) should be 62.40. The eye slipped to a neighboring line's amount.
    Page 9: one slip explains the totals.
      The amount on line 26 (Raffle 17.35) should be 62.40. The amount was misread.

    """)
}

test "an amount that was taken from the line above or below" {
  expect check(good.replace("-2.50", each("10.00", "0.75"))).report
    .ends_with("should be -2.50. The eye slipped to a neighboring line's amount.\n")
}

test "a slip is named by what was typed, and not by its value" {
  (correct, typed, explanation) = each(
    ("12.05", "12.5", "A digit was left out."),
    ("47.97", "47.9", "A digit was left out."),
    ("40.79", "04.79", "Two digits changed places."),
    ("45", "05", "One digit was misread."),
  )

  page = seal.sealed("Kit {correct}\n", none).replace("Kit {correct}", "Kit {typed}")
  expect check(page).report.ends_with(". {explanation}\n")
}

test "the report says that the amount was left out, unless only its cents were" {
  typed = """
    Ann 5.00
    Cheque 104
    Kit -8.00
    = lines 3  total -48.00  weighted -109.00  squared -247.00
    Ann 5.00
    Raffle 62
    = lines 2  total 67.40  weighted 129.80  squared 254.60
    """

  expect check(typed) == disagreement("""
    Page 1: one slip explains the totals.
      The amount on line 2 (Cheque 104) should be -45.00. It's garbled or was left out.
    Page 2: one slip explains the totals.
      The amount on line 6 (Raffle 62) should be 62.40. The cents were left out.

    """)
}

test "control codes don't reach the report" {
  typed = concat(["a", [0x1b, 0xff], " 1"])
  expect each(check(typed).report, fix(typed).report).contains("line 1 (a\u{fffd}\u{fffd} 1)")
}

type Digit = u8 where '0' <= it <= '9'
type Mistake = drop | double | swap_with_next | change(Digit)

// Returns the amount as it was mistyped, and what that slip is called.
fn mistype(printed: [u8], at: Size, mistake: Mistake) -> (List<u8>, Cause) {
  var typed = copy printed
  match mistake {
    :drop => {
      _ = typed.remove(at)
      (typed, :digit_dropped)
    }
    :double => {
      typed.insert(at, printed[at])
      (typed, :digit_doubled)
    }
    :swap_with_next => {
      if printed.get(at + 1) is some('0'..='9') { typed.swap(at, at + 1) }
      (typed, :transposed)
    }
    :change(digit) => {
      typed[at] = digit
      (typed, :digit_misread)
    }
  }
}

test "a slip in the digits is called what it was" (correct: Cents, position: u8, mistake: Mistake) {
  printed = amount.text(correct)
  digits = List.filled_by(printed.size, at => at).filter(at => printed[at].is_digit())
  (typed, made) = mistype(printed, digits[Int(position) % digits.size], mistake)
  value = amount.read(typed) else return
  if value == correct { return }

  // Two other causes can be just as true, as when 5.00 is typed for 50.00 or for 5.01.
  var causes = List<Cause>()
  causes.push(made)
  if (typed.strip_prefix("-") else typed) == amount.text(value.abs()).bytes {
    if value == 10 * correct or correct == 10 * value { causes.push(:point_moved) }
    if value == correct / 100 * 100 { causes.push(:cents_dropped) }
  }

  report = check(concat([typed, "\n", footer_for("{printed}\n")])).report
  expect causes.any(cause => report.ends_with(". {cause.explanation}\n"))
}
