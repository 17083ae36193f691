// What check and fix make of a footer that was miscopied or typed twice.
import ./helpers { disagreement, good }
import ./review { check, fix }

test "a slip in one figure of the footer is pointed out" {
  (right, wrong) = each(
    ("lines 3", "lines 8"),
    ("total 8.25", "total 8.52"),
    ("weighted 7.25", "weighted -7.25"),
    ("squared 6.75", "squared 67.50"),
  )

  expect check(good.replace(right, wrong)) == disagreement("""
    Page 1: only one of the footer's figures disagrees.
      The footer has "{wrong}", and may be a miscopy of "{right}".

    """)
}

test "a miscounted footer looks just like a last line of 0.00 that was skipped" {
  typed = good.replace("lines 3", "lines 4")
  expect fix(typed).ledger == typed.bytes
  expect check(typed) == disagreement("""
    Page 1: 2 explanations fit, and only the paper can settle which is right.
      The footer has "lines 4", and may be a miscopy of "lines 3".
      A line for 0.00 was skipped at the foot of the page, after line 3 (Raffle 0.75).

    """)
}

test "every slip that fits is shown below a slip in the footer" {
  typed = "a 1\nb -2\nc 1\n= lines 4  total 0.00  weighted 0.00  squared 2.00\n"
  expect fix(typed).ledger == typed.bytes
  expect check(typed) == disagreement("""
    Page 1: 3 explanations fit, and only the paper can settle which is right.
      The footer has "lines 4", and may be a miscopy of "lines 3".
      A line for 0.00 was skipped at the top of the page, before line 1 (a 1).
      A line for 0.00 was skipped at the foot of the page, after line 3 (c 1).

    """)
}

test "a last line of 0.00 that was typed twice looks just like a miscounted footer" {
  typed = "Ann 5\nFines 0\nFines 0\n= lines 2  total 5.00  weighted 5.00  squared 5.00\n"
  expect fix(typed).ledger == typed.bytes
  expect check(typed) == disagreement("""
    Page 1: 2 explanations fit, and only the paper can settle which is right.
      The footer has "lines 2", and may be a miscopy of "lines 3".
      A line was typed twice: line 3 (Fines 0) repeats line 2.

    """)
}

test "a footer that's typed twice looks just like a page whose only line was skipped" {
  ann = "= lines 1  total 5.00  weighted 5.00  squared 5.00  names 6876 6876 6876"
  someone_else = "= lines 1  total 5.00  weighted 5.00  squared 5.00  names 1696 1696 1696"
  typed = """
    Cat 9.00
    = lines 1  total 9.00  weighted 9.00  squared 9.00
    = lines 1  total 9.00  weighted 9.00  squared 9.00
    Ann 5.00
    {ann}
    {ann}
    {someone_else}
    Ann 5.00
    Bob 7.00
    = lines 2  total 12.00  weighted 19.00  squared 33.00
    = lines 2  total 12.00  weighted 19.00  squared 33.00

    """

  fixed = fix(typed)
  expect fixed.ledger.utf8_lossy()
    == typed.replace(someone_else, "(omitted line) 5.00\n{someone_else}")
  expect not fixed.all_agree
  expect fixed.report.contains("A footer was typed twice: line 3 repeats line 2.")
  expect check(typed) == disagreement("""
    Page 1: the totals agree.
    Page 2: 2 explanations fit, and only the paper can settle which is right.
      A footer was typed twice: line 3 repeats line 2.
      A line for 9.00 was skipped, and it was the page's only one.
    Page 3: the totals and names agree.
    Page 4: 2 explanations fit, and only the paper can settle which is right.
      A footer was typed twice: line 6 repeats line 5.
      A line for 5.00 was skipped, and it was the page's only one.
    Page 5: one slip explains the totals.
      A line for 5.00 was skipped, and it was the page's only one.
    Page 6: the totals agree.
    Page 7: no single slip explains the totals.
      The page has 0 figures with a total of 0.00, and its footer says 2 figures with a total of 12.00.

    """)
}

test "a doubled footer is listed below a slip in its count, and above the skipped line" {
  zero = "= lines 1  total 0.00  weighted 0.00  squared 0.00\n"
  expect check("Fines 0\n{zero}\n{zero}") == disagreement("""
    Page 1: the totals agree.
    Page 2: 3 explanations fit, and only the paper can settle which is right.
      The footer has "lines 1", and may be a miscopy of "lines 0".
      A footer was typed twice: line 4 repeats line 2.
      A line for 0.00 was skipped, and it was the page's only one.

    """)
}

test "a footer with names doesn't repeat one without" {
  plain = "= lines 1  total 5.00  weighted 5.00  squared 5.00"
  (first, second) = each(("", "  names 6876 6876 6876"), ("  names 6876 6876 6876", ""))
  expect fix("Ann 5.00\n{plain}{first}\n{plain}{second}\n").ledger.utf8_lossy()
    == "Ann 5.00\n{plain}{first}\n(omitted line) 5.00\n{plain}{second}\n"
}

test "a slip in the footer is listed first, then a doubled footer, and then the page's slips" {
  typed = """
    Ann 5.00
    Bob 7.00
    = lines 2  total 12.00  weighted 91.00  squared 33.00
    Ann 5.00
    Fines 0.00
    Fines 0.00
    = lines 2  total 5.00  weighted 5.00  squared 5.00
    Ann 5.00
    Ann 5.00
    Bob 5.00
    Bob 5.00
    = lines 3  total 15.00  weighted 30.00  squared 70.00
    Fines 0.00
    = lines 1  total 0.00  weighted 0.00  squared 0.00
    # Costs
    = lines 1  total 0.00  weighted 0.00  squared 0.00

    """

  expect check(typed) == disagreement("""
    Page 1: only one of the footer's figures disagrees.
      The footer has "weighted 91.00", and may be a miscopy of "weighted 19.00".
    Page 2: 2 explanations fit, and only the paper can settle which is right.
      The footer has "lines 2", and may be a miscopy of "lines 3".
      A line was typed twice: line 6 (Fines 0.00) repeats line 5.
    Page 3: 2 explanations fit, and only the paper can settle which is right.
      A line was typed twice: line 9 (Ann 5.00) repeats line 8.
      A line was typed twice: line 11 (Bob 5.00) repeats line 10.
    Page 4: the totals agree.
    Page 5: 4 explanations fit, and only the paper can settle which is right.
      The footer has "lines 1", and may be a miscopy of "lines 0".
      A footer was typed twice: line 16 repeats line 14.
      A line for 0.00 was skipped at the top of the page, before line 15 (# Costs).
      A line for 0.00 was skipped at the foot of the page, after line 15 (# Costs).

    """)
}
