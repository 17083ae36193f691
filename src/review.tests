import ./helpers { disagreement, good, good_footer }
import ./seal

test "only the amounts and their order matter" {
  expect check("# May\r\nsubs 10\r\n\r\npich   -2.5 \r\n0.75\r\n{good_footer}# The end")
    == Checked { report: "Page 1: the totals agree.\n" }
}

test "each page is checked by itself" {
  expect check(good + good.replace("-2.50", "-5.20") + good) == disagreement("""
    Page 1: the totals agree.
    Page 2: one slip explains the totals.
      The amount on line 6 (Pitch -5.20) should be -2.50. Two digits changed places.
    Page 3: the totals agree.

    """)
}

test "an amount that was taken from the line above or below" {
  expect check(good.replace("-2.50", each("10.00", "0.75"))).report
    .ends_with("should be -2.50. The eye slipped to a neighboring line's amount.\n")
}

test "a slip is named by what was typed, and not by its value" {
  (correct, typed, explanation) = each(
    ("12.05", "12.5", "A digit was left out."),
    ("47.97", "47.9", "A digit was left out."),
    ("40.79", "04.79", "Two digits changed places."),
    ("45", "05", "One digit was misread."),
  )

  page = seal.sealed("Kit {correct}\n", none).replace("Kit {correct}", "Kit {typed}")
  expect check(page).report.ends_with(". {explanation}\n")
}

test "a page that no single slip explains" {
  expect check("Fees 10.00\n" + good) == disagreement("""
    Page 1: no single slip explains the totals.
      The page has 4 figures with a total of 18.25, and its footer says 3 figures with a total of 8.25.

    """)
}

test "what can't be read is named, and later pages are still checked" {
  expect check("a 1O.00\nb 2,50\nc 1\n{good_footer}a 1\n= lines 1\n{good}left 1\nover 2\n")
    == disagreement("""
      Page 1: some amounts can't be read.
        Retype line 1 (a 1O.00).
        Retype line 2 (b 2,50).
      Page 2: the footer can't be read.
        Retype line 6 (= lines 1).
        A footer looks like "= lines 3  total 8.25  weighted 7.25  squared 6.75".
      Page 3: the totals agree.
      Page 4: there is no footer.
        Nothing has been checked from line 11 (left 1) on.

      """)
}

test "files that each start with a byte-order mark can be joined" {
  file = "\u{feff}" + each("# May 2026\n{good}", good.replace("Subs ", ""))
  expect check(file + file).all_agree
}

test "a ledger passes once it's sealed, though a marked line has moved to the top" {
  expect check(seal.sealed("=\n\u{feff}# March 2026\na 1\n", none)).all_agree
}

test "a ledger with nothing in it doesn't pass" {
  expect check(each("", "\n", "# May\n")) fails pages.NoPages {}
}

test "control codes don't reach the report" {
  typed = concat(["a", [0x1b, 0xff], " 1"])
  expect each(check(typed).report, fix(typed).report).contains("line 1 (a\u{fffd}\u{fffd} 1)")
}

test "fix corrects what's certain, and copies the rest" {
  hopeless = "Subs 11.00\nPitch -2.50\nRaffle 1.75\n" + good_footer
  fixed = fix("{good}{hopeless}{good.replace("0.75", "75")}# The end")
  expect fixed.ledger == "{good}{hopeless}{good}# The end".bytes
  expect not fixed.all_agree
  expect fixed.report == """
    Page 2: no single slip explains the totals. The page is left unchanged.
      The page has 3 figures with a total of 10.25, and its footer says 3 figures with a total of 8.25.
    Page 3: one slip explains the totals. The page has been corrected.
      The amount on line 11 (Raffle 75) should be 0.75. The decimal point slipped.

    """
}

test "a corrected amount keeps its place on the line" {
  (typed, corrected) = each(
    ("Pitch    -225.00", "Pitch      -2.50"),
    ("Pitch       2.50 \r", "Pitch      -2.50 \r"),
    ("Pitch  2", "Pitch -2.50"),
    ("Pitch\t-1,250", "Pitch\t-2.50"),
    ("25", "-2.50"),
  )

  expect fix(good.replace("Pitch -2.50", typed)).ledger
    == good.replace("Pitch -2.50", corrected).bytes
}

test "an amount with only spaces before it may use them all" {
  column = "= lines 3  total 330.00  weighted 505.00  squared 1025.00"
  (typed, corrected, totals) = each(
    ("  2.40\n  5.00\n 85.00", "240.00\n  5.00\n 85.00", "{column}"),
    (" 24.00\n  5.00\n 85.00", "240.00\n  5.00\n 85.00", "{column}  names 15981 38751 104059"),
    ("240.00\n 50.00\n 85.00", "240.00\n  5.00\n 85.00", "{column}"),
    (
      "  2.40\n  5.00",
      "1240.00\n  5.00",
      "= lines 2  total 1245.00  weighted 1250.00  squared 1260.00",
    ),
    (
      "Subs  2.40\nKit   5.00",
      "Subs 240.00\nKit   5.00",
      "= lines 2  total 245.00  weighted 250.00  squared 260.00",
    ),
    (
      "  240.00\n =-58.00",
      "  240.00\n  -85.00",
      "= lines 2  total 155.00  weighted 70.00  squared -100.00",
    ),
  )

  fixed = fix("{typed}\n{totals}\n")
  expect fixed.ledger.utf8_lossy() == "{corrected}\n{totals}\n" and fixed.all_agree
}

test "so does one that was typed with a sign of several bytes" {
  typed = each("Pitch    -£2.50", "Pitch     €2.50", "Pitch     −2.50")
  expect fix(good.replace("Pitch -2.50", typed)).ledger
    == good.replace("Pitch -2.50", "Pitch     -2.50").bytes
}

test "an amount that can't be read is restored" {
  fixed = fix(
    good.replace(
      "-2.50",
      each("-2.5O", "-2,50", "-2.500", "2.50-", "$2.50", "-25000000000000000000", ""),
    )
  )
  expect fixed.ledger.words().list() == good.bytes.words().list()
  expect fixed.all_agree
  expect fixed.report.ends_with("should be -2.50. It's garbled or was left out.\n")
}

test "an amount that's mistyped with a leading = isn't taken for a footer" {
  sealed = """
    -85.00
    240.00
    62.40
    = lines 3  total 217.40  weighted 582.20  squared 1436.60
    240.00
    -85.00
    62.40
    = lines 3  total 217.40  weighted 257.20  squared 461.60  names 12033 28939 78687

    """

  fixed = fix(sealed.replace("-85.00", "=85.00"))
  expect fixed.ledger.utf8_lossy() == sealed and fixed.all_agree
  expect fixed.report == """
    Page 1: one slip explains the totals. The page has been corrected.
      The amount on line 1 (=85.00) should be -85.00. It's garbled or was left out.
    Page 2: one slip explains the totals. The page has been corrected.
      The amount on line 6 (=85.00) should be -85.00. It's garbled or was left out.

    """
}

test "such a word is replaced, however unlike the amount it is" {
  typed = each("=7", "==2,5", "=-52.00 ", "=£2.50", "=2é", "=250000000000000000000")
  expect fix(good.replace("Pitch -2.50", typed)).ledger.words().list()
    == good.replace("Pitch ", "").bytes.words().list()
}

test "any other line that starts with = is a footer" {
  typed = each("=", "==", "=-.", "= 2.50", "=2 .50", "=2.5O", "=2.5o", "=Pitch -2.50")
  expect check(good.replace("Pitch -2.50", typed)).report
    .starts_with("Page 1: the footer can't be read.\n  Retype line 2 ({typed}).")
}

test "restoring an amount doesn't eat the description" {
  expect fix(good.replace("Pitch -2.50", "Pitch-2.50")).ledger
    == good.replace("Pitch -2.50", "Pitch-2.50 -2.50").bytes
}

test "a description that has digits in it is kept too" {
  typed =
    each("Pitch 3G", "Pitch U12", "Pitch 2025/26", "Pitch #104", "Поле-2.50", "球場\u{3000}-2.50")
  expect fix(good.replace("Pitch -2.50", typed)).ledger
    == good.replace("Pitch -2.50", "{typed} -2.50").bytes
}

test "so is one that ends with a small part of the amount" {
  totals = "= lines 3  total 12.00  weighted 11.00  squared -7.00\n"
  fixed = fix("Ann 5.00\nRaffle week 1,\nKit -8.00\n{totals}")
  expect fixed.ledger.utf8_lossy() == "Ann 5.00\nRaffle week 1, 15.00\nKit -8.00\n{totals}"
  expect fixed.all_agree and fixed.report.contains("has been corrected")
}

test "a number that ends a description is kept when the amount is left off" {
  (typed, corrected, totals) = each(
    (
      "Ann 5.00\nCheque 104\nKit -8.00\n",
      "Ann 5.00\nCheque 104 -45.00\nKit -8.00\n",
      "= lines 3  total -48.00  weighted -109.00  squared -247.00\n",
    ),
    (
      "Raffle week 3\nKit -8.5\n",
      "Raffle week 3 62.40\nKit -8.5\n",
      "= lines 2  total 53.90  weighted 45.40  squared 28.40\n",
    ),
    (
      "Ann 5.00\nSubs 46\n",
      "Ann 5.00\nSubs 46 45.00\n",
      "= lines 2  total 50.00  weighted 95.00  squared 185.00\n",
    ),
  )

  fixed = fix(typed + totals)
  expect fixed.ledger.utf8_lossy() == corrected + totals
  expect fixed.all_agree and fixed.report.contains("has been corrected")
}

test "the report says that the amount was left out, unless only its cents were" {
  typed = """
    Ann 5.00
    Cheque 104
    Kit -8.00
    = lines 3  total -48.00  weighted -109.00  squared -247.00
    Ann 5.00
    Raffle 62
    = lines 2  total 67.40  weighted 129.80  squared 254.60
    """

  expect check(typed) == disagreement("""
    Page 1: one slip explains the totals.
      The amount on line 2 (Cheque 104) should be -45.00. It's garbled or was left out.
    Page 2: one slip explains the totals.
      The amount on line 6 (Raffle 62) should be 62.40. The cents were left out.

    """)
}

test "any other wrong number is replaced" {
  (above, typed, corrected) = each(
    ("Ann 5.00\n", "Raffle 6240", "Raffle 62.40"),
    ("Ann 5.00\n", "Pitch 85", "Pitch -85.50"),
    ("Ann 5.00\n", "Pitch -58", "Pitch -85.00"),
    ("Ann 5\nBob 7.50\n", "Subs 46", "Subs 45.00"),
    ("5.00\n", "46", "45.00"),
    ("", "Subs 46", "Subs 45.00"),
    ("Ann 5.00\n", "Fines 040", "Fines 0.40"),
    ("Ann 5.00\n", "Fines 0", "Fines 0.40"),
    ("Ann 5.00\n", "Ground 499999999994", "Ground 4999999999.94"),
    ("Ann 5.00\n", "Subs +46", "Subs 45.00"),
    ("Ann 5.00\n", "Subs 1,046", "Subs 45.00"),
    ("A. Lee 5\n", "Subs 46", "Subs 45.00"),
    ("5.00\n", "\u{feff}\t46", "\u{feff}\t45.00"),
  )

  sealed = seal.sealed("{above}{corrected}\n", none)
  fixed = fix(sealed.replace("{corrected}\n=", "{typed}\n="))
  expect fixed.ledger == sealed
  expect fixed.all_agree and fixed.report.contains("has been corrected")
}

test "a number that's too long to be an amount is kept too, though it starts like the right one" {
  sealed = seal.sealed("Ann 5.00\nInvoice 450012345678 45.00\n", none)
  expect fix(sealed.replace("678 45.00", "678")).ledger == sealed
}

test "a garbled zero is a slip like any other" {
  zero = "= lines 1 total 0 weighted 0 squared 0"
  expect fix("Fines O.00\n{zero}").ledger == "Fines 0.00\n{zero}".bytes
}

test "an amount isn't filled in if another is wrong too" {
  typed = good.replace("-2.50", "-2.5O").replace("0.75", "0.57")
  expect fix(typed).ledger == typed.bytes
  expect check(typed)
    == disagreement("Page 1: some amounts can't be read.\n  Retype line 2 (Pitch -2.5O).\n")
}

test "an amount isn't filled in if another line can't be read either" {
  typed = each("Subs 1O.00\nMay\nPitch -2.50\n", "Subs 10.00\nPitch\nMay\n")
    + "Raffle 0.75\n{good_footer}"
  fixed = fix(typed)
  expect fixed.ledger == typed.bytes and not fixed.all_agree
  expect fixed.report.starts_with("Page 1: some amounts can't be read.")
  expect fixed.report.count("Retype line") == 2
}

test "a heading that has lost its mark" {
  expect check("May\n" + good) == disagreement("""
    Page 1: the totals agree, but some lines have no amount.
      If line 1 (May) is a heading, start it with "# ".

    """)
}
