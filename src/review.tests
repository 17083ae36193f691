// What check and fix make of whole ledgers, and of pages that no slip explains.
import ./helpers { disagreement, good, good_footer }
import ./seal

test "only the amounts and their order matter" {
  expect check("# May\r\nsubs 10\r\n\r\npich   -2.5 \r\n0.75\r\n{good_footer}# The end")
    == Checked { report: "Page 1: the totals agree.\n" }
}

test "each page is checked by itself" {
  expect check(good + good.replace("-2.50", "-5.20") + good) == disagreement("""
    Page 1: the totals agree.
    Page 2: one slip explains the totals.
      The amount on line 6 (Pitch -5.20) should be -2.50. Two digits changed places.
    Page 3: the totals agree.

    """)
}

test "a page that no single slip explains" {
  expect check("Fees 10.00\n" + good) == disagreement("""
    Page 1: no single slip explains the totals.
      The page has 4 figures with a total of 18.25, and its footer says 3 figures with a total of 8.25.

    """)
}

test "what can't be read is named, and later pages are still checked" {
  expect check("a 1O.00\nb 2,50\nc 1\n{good_footer}a 1\n= lines 1\n{good}left 1\nover 2\n")
    == disagreement("""
      Page 1: some amounts can't be read.
        Retype line 1 (a 1O.00).
        Retype line 2 (b 2,50).
      Page 2: the footer can't be read.
        Retype line 6 (= lines 1).
        A footer looks like "= lines 3  total 8.25  weighted 7.25  squared 6.75".
      Page 3: the totals agree.
      Page 4: there is no footer.
        Nothing has been checked from line 11 (left 1) on.

      """)
}

test "a page is reported if it has garbled amounts, an unmarked heading or no footer" {
  typed = """
    Ann S.00
    Bob 7,00
    = lines 2  total 12.00  weighted 19.00  squared 33.00
    March
    Ann 5.00
    Bob 7.00
    = lines 2  total 12.00  weighted 19.00  squared 33.00
    Ann 5.00
    Bob 7.00

    """

  expect check(typed) == disagreement("""
    Page 1: some amounts can't be read.
      Retype line 1 (Ann S.00).
      Retype line 2 (Bob 7,00).
    Page 2: the totals agree, but some lines have no amount.
      If line 4 (March) is a heading, start it with "# ".
    Page 3: there is no footer.
      Nothing has been checked from line 8 (Ann 5.00) on.

    """)
}

test "files that each start with a byte-order mark can be joined" {
  file = "\u{feff}" + each("# May 2026\n{good}", good.replace("Subs ", ""))
  expect check(file + file).all_agree
}

test "a ledger passes once it's sealed, though a marked line has moved to the top" {
  expect check(seal.sealed("=\n\u{feff}# March 2026\na 1\n", none)).all_agree
}

test "a ledger with nothing in it doesn't pass" {
  expect check(each("", "\n", "# May\n")) fails pages.NoPages {}
}

test "fix corrects what's certain, and copies the rest" {
  hopeless = "Subs 11.00\nPitch -2.50\nRaffle 1.75\n" + good_footer
  fixed = fix("{good}{hopeless}{good.replace("0.75", "75")}# The end")
  expect fixed.ledger == "{good}{hopeless}{good}# The end".bytes
  expect not fixed.all_agree
  expect fixed.report == """
    Page 2: no single slip explains the totals. The page is left unchanged.
      The page has 3 figures with a total of 10.25, and its footer says 3 figures with a total of 8.25.
    Page 3: one slip explains the totals. The page has been corrected.
      The amount on line 11 (Raffle 75) should be 0.75. The decimal point slipped.

    """
}

test "fix keeps byte-order marks, line endings and the notes after the last page" {
  above = "\u{feff}# March 2026\rAnn 5.00\r"
  between =
    "Cat 9.00\r= lines 3  total 21.00  weighted 46.00  squared 114.00\r\u{feff}# April 2026\n"
  below = "= lines 1  total 5.00  weighted 5.00  squared 5.00\n\n# The end"
  fixed = fix("{above}{between}Ann 50.00\n{below}")
  expect fixed.ledger.utf8_lossy() == "{above}(omitted line) 7.00\r{between}Ann 5.00\n{below}"
  expect fixed.all_agree
}

test "a line that starts with = is a footer, unless it's one word with a digit and no letter" {
  typed = each("=", "==", "=-.", "= 2.50", "=2 .50", "=2.5O", "=2.5o", "=Pitch -2.50")
  expect check(good.replace("Pitch -2.50", typed)).report
    .starts_with("Page 1: the footer can't be read.\n  Retype line 2 ({typed}).")
}

test "an unreadable amount isn't restored if another is wrong" {
  typed = good.replace("-2.50", "-2.5O").replace("0.75", "0.57")
  expect fix(typed).ledger == typed.bytes
  expect check(typed)
    == disagreement("Page 1: some amounts can't be read.\n  Retype line 2 (Pitch -2.5O).\n")
}

test "an unreadable amount isn't restored if another line can't be read either" {
  typed = each("Subs 1O.00\nMay\nPitch -2.50\n", "Subs 10.00\nPitch\nMay\n")
    + "Raffle 0.75\n{good_footer}"
  fixed = fix(typed)
  expect fixed.ledger == typed.bytes and not fixed.all_agree
  expect fixed.report.starts_with("Page 1: some amounts can't be read.")
  expect fixed.report.count("Retype line") == 2
}

test "a heading that has lost its mark" {
  expect check("May\n" + good) == disagreement("""
    Page 1: the totals agree, but some lines have no amount.
      If line 1 (May) is a heading, start it with "# ".

    """)
}
