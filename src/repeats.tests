// What check and fix make of a line that was typed twice.
import ./helpers { disagreement, good, members_footer }
import ./review { check, fix }

test "a line that was typed twice is pointed out" {
  expect check("Ann 5.00\nBob 7.00\nBob 7.00\nCat 9.00\n{members_footer}Subs 10.00\n{good}")
    == disagreement("""
      Page 1: one slip explains the totals.
        A line was typed twice: line 3 (Bob 7.00) repeats line 2.
      Page 2: one slip explains the totals.
        A line was typed twice: line 7 (Subs 10.00) repeats line 6.

      """)
}

test "the repeat is the last of its run, and needs no description" {
  typed = """
    Referee -35.00
    Referee -35.00
    Raffle 62.40
    Subs 5.00
    Subs 5.00
    Subs 5.00
    = lines 5  total 2.40  weighted 127.20  squared 591.60
    12.50
    12.5
    3.00
    = lines 2  total 15.50  weighted 18.50  squared 24.50
    """

  expect check(typed) == disagreement("""
    Page 1: one slip explains the totals.
      A line was typed twice: line 6 (Subs 5.00) repeats line 5.
    Page 2: one slip explains the totals.
      A line was typed twice: line 9 (12.5) repeats line 8.

    """)
}

test "fix takes out a repeat, and leaves blank lines and headings" {
  above = "Subs       240.00\r\nPitch hire -85.00\r\n\r\n# Away\r\n"
  below = "Referee    -35.00\r\n= lines 3  total 120.00  weighted -35.00  squared -415.00\r\n"
  fixed = fix("{above}Pitch  hire   -85\r\n{below}")
  expect fixed.ledger.utf8_lossy() == above + below and fixed.all_agree
  expect fixed.report == """
    Page 1: one slip explains the totals. The page has been corrected.
      A line was typed twice: line 5 (Pitch hire -85) repeats line 2.

    """
}

test "a repeat takes its own ending with it, but not a byte-order mark" {
  (above, ending) = (each("\n", "\r\n", "\r", "\n\u{feff}"), each("\n", "\r\n", "\r"))
  below = "# May\nCat 9.00\n{members_footer}"
  expect fix("Ann 5.00\nBob 7.00{above} Bob 7 {ending}{below}").ledger.utf8_lossy()
    == "Ann 5.00\nBob 7.00{above}{below}"
}

test "an extra line that isn't a repeat is unexplained" {
  typed = each(
    "Ann 5.00\nBob 7.00\nbob 7.00\nCat 9.00\n",
    "Ann 5.00\nBob 7.00\nCat 9.00\nBob 7.00\n",
    "Ann 5.00\nBob 7.00\n7.00\nCat 9.00\n",
    "Ann 5.00\nAnn 5.00\nCat 9.00\nCat 9.00\n",
  ) + members_footer

  expect fix(typed).ledger == typed.bytes
  expect check(typed) == disagreement("""
    Page 1: no single slip explains the totals.
      The page has 4 figures with a total of 28.00, and its footer says 3 figures with a total of 21.00.

    """)
}

test "a repeat stays if the page has another slip" {
  (lines, headline) = each(
    ("Bob 7.00\nBob 7.00\nBob 7.00\nCat 9.00", "no single slip"),
    ("Bob 7.00\nBob 7.00\nCat 6.00", "no single slip"),
    ("Bob 7.00\nBob 7.00\nCat 9.O0", "some amounts can't be read"),
    ("Bob 7.00\nBob 7.00\nMay\nCat 9.00", "some amounts can't be read"),
    ("Bob 7.00\nMay\nMay\nCat 9.00", "the totals agree, but some lines have no amount"),
  )

  typed = "Ann 5.00\n{lines}\n{members_footer}"
  fixed = fix(typed)
  expect fixed.ledger == typed.bytes and fixed.report.starts_with("Page 1: {headline}")
}

test "lines that are alike stay on a page that passes, or that has a wrong amount" {
  passing =
    "Subs 5.00\nSubs 5.00\nKit -8.00\n= lines 3  total 2.00  weighted -9.00  squared -47.00\n"
  below = "Kit -8.00\n= lines 3  total 4.00  weighted -5.00  squared -39.00\n"
  fixed = fix("{passing}Subs 5.00\nSubs 5.00\n{below}")
  expect fixed.ledger.utf8_lossy() == "{passing}Subs 5.00\nSubs 7.00\n{below}"
  expect fixed.all_agree and fixed.report.contains("should be 7.00")
}

test "when two repeats fit, both are shown and neither is removed" {
  typed = "Ann 5\nAnn 5\nBob 5\nBob 5\n= lines 3  total 15.00  weighted 30.00  squared 70.00\n"
  expect fix(typed).ledger == typed.bytes
  expect check(typed) == disagreement("""
    Page 1: 2 explanations fit, and only the paper can settle which is right.
      A line was typed twice: line 2 (Ann 5) repeats line 1.
      A line was typed twice: line 4 (Bob 5) repeats line 3.

    """)
}

test "a repeat may be on either side of a heading, unless just one figure is above it" {
  typed = """
    # Week 1
    Referee -35.00
    Referee -35.00
    # Week 2
    Referee -35.00
    = lines 2  total -70.00  weighted -105.00  squared -175.00  names 11754 17631 29385
    # Week 3
    Referee -35.00
    # Week 4
    Referee -35.00
    Referee -35.00
    = lines 2  total -70.00  weighted -105.00  squared -175.00
    # Week 5
    Referee -35.00
    # Week 6
    Referee -35.00
    Referee -35.00
    # Week 7
    Referee -35.00
    = lines 3  total -105.00  weighted -210.00  squared -490.00

    """

  fixed = fix(typed)
  expect fixed.ledger.utf8_lossy() == typed.replace("# Week 4\nReferee -35.00\n", "# Week 4\n")
  expect not fixed.all_agree and fixed.report.count("The page is left unchanged.") == 2
  expect check(typed) == disagreement("""
    Page 1: 2 explanations fit, and only the paper can settle which is right.
      A line was typed twice: line 3 (Referee -35.00) repeats line 2.
      A line was typed twice: line 5 (Referee -35.00) repeats line 3.
    Page 2: one slip explains the totals.
      A line was typed twice: line 11 (Referee -35.00) repeats line 10.
    Page 3: 2 explanations fit, and only the paper can settle which is right.
      A line was typed twice: line 17 (Referee -35.00) repeats line 16.
      A line was typed twice: line 19 (Referee -35.00) repeats line 17.

    """)
}
