import ./helpers { disagreement, expect_unchanged, good, good_footer, members_footer }
import ./seal

test "only the amounts and their order matter" {
  expect check("# May\r\nsubs 10\r\n\r\npich   -2.5 \r\n0.75\r\n{good_footer}# The end")
    == Checked { report: "Page 1: the totals agree.\n" }
}

test "each page is checked by itself" {
  expect check(good + good.replace("-2.50", "-5.20") + good) == disagreement("""
    Page 1: the totals agree.
    Page 2: one slip explains the totals.
      The amount on line 6 (Pitch -5.20) should be -2.50. Two digits changed places.
    Page 3: the totals agree.

    """)
}

test "an amount that was taken from the line above or below" {
  expect check(good.replace("-2.50", each("10.00", "0.75"))).report
    .ends_with("should be -2.50. The eye slipped to a neighboring line's amount.\n")
}

test "a slip is named by what was typed, and not by its value" {
  (correct, typed, explanation) = each(
    ("12.05", "12.5", "A digit was left out."),
    ("47.97", "47.9", "A digit was left out."),
    ("40.79", "04.79", "Two digits changed places."),
    ("45", "05", "One digit was misread."),
  )

  page = seal.sealed("Kit {correct}\n", none).replace("Kit {correct}", "Kit {typed}")
  expect check(page).report.ends_with(". {explanation}\n")
}

test "a page that no single slip explains" {
  expect check("Fees 10.00\n" + good) == disagreement("""
    Page 1: no single slip explains the totals.
      The page has 4 figures with a total of 18.25, and its footer says 3 figures with a total of 8.25.

    """)
}

test "what can't be read is named, and later pages are still checked" {
  expect check("a 1O.00\nb 2,50\nc 1\n{good_footer}a 1\n= lines 1\n{good}left 1\nover 2\n")
    == disagreement("""
      Page 1: some amounts can't be read.
        Retype line 1 (a 1O.00).
        Retype line 2 (b 2,50).
      Page 2: the footer can't be read.
        Retype line 6 (= lines 1).
        A footer looks like "= lines 3  total 8.25  weighted 7.25  squared 6.75".
      Page 3: the totals agree.
      Page 4: there is no footer.
        Nothing has been checked from line 11 (left 1) on.

      """)
}

test "files that each start with a byte-order mark can be joined" {
  file = "\u{feff}" + each("# May 2026\n{good}", good.replace("Subs ", ""))
  expect check(file + file).all_agree
}

test "a ledger passes once it's sealed, though a marked line has moved to the top" {
  expect check(seal.sealed("=\n\u{feff}# March 2026\na 1\n", none)).all_agree
}

test "an exchange leaves byte-order marks where they are" {
  expect fix("Subs -2.50\n\u{feff}\u{feff}Subs 10.00\nRaffle 0.75\n{good_footer}").ledger
    == good.replace("Pitch", "\u{feff}\u{feff}Subs").bytes
}

test "a ledger with nothing in it doesn't pass" {
  expect check(each("", "\n", "# May\n")) fails pages.NoPages {}
}

test "control codes don't reach the report" {
  typed = concat(["a", [0x1b, 0xff], " 1"])
  expect each(check(typed).report, fix(typed).report).contains("line 1 (a\u{fffd}\u{fffd} 1)")
}

test "fix corrects what's certain, and copies the rest" {
  hopeless = "Subs 11.00\nPitch -2.50\nRaffle 1.75\n" + good_footer
  fixed = fix("{good}{hopeless}{good.replace("0.75", "75")}# The end")
  expect fixed.ledger == "{good}{hopeless}{good}# The end".bytes
  expect not fixed.all_agree
  expect fixed.report == """
    Page 2: no single slip explains the totals. The page is left unchanged.
      The page has 3 figures with a total of 10.25, and its footer says 3 figures with a total of 8.25.
    Page 3: one slip explains the totals. The page has been corrected.
      The amount on line 11 (Raffle 75) should be 0.75. The decimal point slipped.

    """
}

test "a corrected amount keeps its place on the line" {
  (typed, corrected) = each(
    ("Pitch    -225.00", "Pitch      -2.50"),
    ("Pitch       2.50 \r", "Pitch      -2.50 \r"),
    ("Pitch  2", "Pitch -2.50"),
    ("Pitch\t-1,250", "Pitch\t-2.50"),
    ("25", "-2.50"),
  )

  expect fix(good.replace("Pitch -2.50", typed)).ledger
    == good.replace("Pitch -2.50", corrected).bytes
}

test "an amount with only spaces before it may use them all" {
  column = "= lines 3  total 330.00  weighted 505.00  squared 1025.00"
  (typed, corrected, totals) = each(
    ("  2.40\n  5.00\n 85.00", "240.00\n  5.00\n 85.00", "{column}"),
    (" 24.00\n  5.00\n 85.00", "240.00\n  5.00\n 85.00", "{column}  names 15981 38751 104059"),
    ("240.00\n 50.00\n 85.00", "240.00\n  5.00\n 85.00", "{column}"),
    (
      "  2.40\n  5.00",
      "1240.00\n  5.00",
      "= lines 2  total 1245.00  weighted 1250.00  squared 1260.00",
    ),
    (
      "Subs  2.40\nKit   5.00",
      "Subs 240.00\nKit   5.00",
      "= lines 2  total 245.00  weighted 250.00  squared 260.00",
    ),
    (
      "  240.00\n =-58.00",
      "  240.00\n  -85.00",
      "= lines 2  total 155.00  weighted 70.00  squared -100.00",
    ),
  )

  fixed = fix("{typed}\n{totals}\n")
  expect fixed.ledger.utf8_lossy() == "{corrected}\n{totals}\n" and fixed.all_agree
}

test "so does one that was typed with a sign of several bytes" {
  typed = each("Pitch    -£2.50", "Pitch     €2.50", "Pitch     −2.50")
  expect fix(good.replace("Pitch -2.50", typed)).ledger
    == good.replace("Pitch -2.50", "Pitch     -2.50").bytes
}

test "exchanged lines go back, and what's between them stays" {
  fixed = fix("Subs 0.75\r\n# May\nPitch -2.50\n  Subs   10.00\n" + good_footer)
  expect fixed.ledger == ("  Subs   10.00\r\n# May\nPitch -2.50\nSubs 0.75\n" + good_footer).bytes
  expect fixed.report == """
    Page 1: one slip explains the totals. The page has been corrected.
      Two lines changed places: line 1 (Subs 0.75) and line 4 (Subs 10.00).

    """
}

test "when two exchanges fit, both are shown and neither is made" {
  typed = "a 20\nb 40\nc 10\nd 10\n= lines 4  total 80.00  weighted 200.00  squared 580.00\n"
  fixed = fix(typed)
  expect fixed.ledger == typed.bytes and not fixed.all_agree
  expect fixed.report == """
    Page 1: 4 explanations fit, and only the paper can settle which is right. The page is left unchanged.
      Two lines changed places: line 1 (a 20) and line 4 (d 10).
      Only the amounts changed places: line 1 (a 20) should be 10.00, and line 4 (d 10) should be 20.00.
      Two neighboring lines changed places: line 2 (b 40) and line 3 (c 10).
      Only the amounts changed places: line 2 (b 40) should be 10.00, and line 3 (c 10) should be 40.00.

    """
}

test "an exchange may have left the descriptions behind, so both readings are shown" {
  expect check("Ann 7.00\nBob 5.00\nCat 9.00\n{members_footer}") == disagreement("""
    Page 1: 2 explanations fit, and only the paper can settle which is right.
      Two neighboring lines changed places: line 1 (Ann 7.00) and line 2 (Bob 5.00).
      Only the amounts changed places: line 1 (Ann 7.00) should be 5.00, and line 2 (Bob 5.00) should be 7.00.

    """)
}

test "fix doesn't guess whose amounts they are, and still corrects other pages" {
  doubtful = "Ann 7.00\nBob 5.00\nCat 9.00\n{members_footer}"
    + "Cat 9.00\nBob 7.00\nAnn 5.00\n{members_footer}"
    + "subs 7.00\nSubs 5.00\n= lines 2  total 12.00  weighted 19.00  squared 33.00\n"
  fixed = fix("{doubtful}Ann 5.00\nBob 1.00\nCat 9.00\n{members_footer}")
  expect fixed.ledger.utf8_lossy() == "{doubtful}Ann 5.00\nBob 7.00\nCat 9.00\n{members_footer}"
  expect not fixed.all_agree
  expect fixed.report.count("2 explanations fit") == 3
}

test "descriptions are compared by their bytes, a word at a time" {
  (upper, lower): ([u8], [u8]) = each(
    ("Ann".bytes, "".bytes),
    ("Ann Lee".bytes, "Ann".bytes),
    ("Ann Lee".bytes, "AnnLee".bytes),
    ("Ann Lee".bytes, "Lee Ann".bytes),
    ([0xe9], [0xeb]),  // The report shows both as the same character.
  )

  typed = concat([upper, " 7.00\n", lower, " 5.00\nCat 9.00\n", members_footer])
  expect_unchanged(typed)
}

test "an exchange is corrected if the descriptions are the same, or there are none" {
  pitch = "= lines 3  total -62.60  weighted -80.20  squared -195.40\n"
  fixed = fix(
    "Pitch  hire   -40.00\nRaffle 62.40\nPitch hire -85.00\n{pitch}7.00\n5.00\n9.00\n{members_footer}"
  )
  expect fixed.ledger.utf8_lossy()
    == "Pitch hire -85.00\nRaffle 62.40\nPitch  hire   -40.00\n{pitch}5.00\n7.00\n9.00\n{members_footer}"
  expect fixed.all_agree
  expect fixed.report.count("has been corrected") == 2
}

test "each exchange that fits counts once or twice, by its own descriptions" {
  typed = """
    Subs 5.00
    Ann 5.00
    Bob 20.00
    Subs 10.00
    = lines 4  total 40.00  weighted 100.00  squared 290.00
    Subs 7.00
    Subs 5.00
    = lines 2  total 12.00  weighted 19.00  squared 33.00
    """

  expect check(typed) == disagreement("""
    Page 1: 3 explanations fit, and only the paper can settle which is right.
      Two lines changed places: line 1 (Subs 5.00) and line 4 (Subs 10.00).
      Two neighboring lines changed places: line 2 (Ann 5.00) and line 3 (Bob 20.00).
      Only the amounts changed places: line 2 (Ann 5.00) should be 20.00, and line 3 (Bob 20.00) should be 5.00.
    Page 2: one slip explains the totals.
      Two neighboring lines changed places: line 6 (Subs 7.00) and line 7 (Subs 5.00).

    """)
}

test "an omitted line is put back, without its description" {
  (line, place) = each(
    ("Subs 10.00", "at the top of the page, before line 1 (Pitch -2.50)"),
    ("Pitch -2.50", "between line 1 (Subs 10.00) and line 2 (Raffle 0.75)"),
    ("Raffle 0.75", "at the foot of the page, after line 2 (Pitch -2.50)"),
  )

  figure = line.split(' ').last() else panic("each line has an amount")
  fixed = fix(good.replace("{line}\n", ""))
  expect fixed.ledger == good.replace(line, "(omitted line) {figure}").bytes
  expect fixed.report.ends_with("  A line for {figure} was skipped {place}.\n")
}

test "each side of a heading is a place for a skipped line, unless it's the ledger's title" {
  sums = "= lines 3  total -73.00  weighted -236.00  squared -732.00"
  typed = """

    # March
    Bob 7.00
    Pitch -85.00
    {sums}
    Ann 5.00
    # Costs
    Pitch -85.00
    {sums}
    # Income
    Bob 7.00
    Pitch -85.00
    {sums}  names 14565 25020 51462
    Ann 5.00
    Bob 7.00

    # Away
    # Costs
    {sums}

    """

  fixed = fix(typed)
  expect fixed.ledger.utf8_lossy() == typed.replace("# March\n", "# March\n(omitted line) 5.00\n")
  expect not fixed.all_agree and fixed.report.count("The page is left unchanged.") == 3
  expect check(typed) == disagreement("""
    Page 1: one slip explains the totals.
      A line for 5.00 was skipped at the top of the page, before line 3 (Bob 7.00).
    Page 2: 2 explanations fit, and only the paper can settle which is right.
      A line for 7.00 was skipped between line 6 (Ann 5.00) and line 7 (# Costs).
      A line for 7.00 was skipped between line 7 (# Costs) and line 8 (Pitch -85.00).
    Page 3: 2 explanations fit, and only the paper can settle which is right.
      A line for 5.00 was skipped at the top of the page, before line 10 (# Income).
      A line for 5.00 was skipped between line 10 (# Income) and line 11 (Bob 7.00).
    Page 4: 3 explanations fit, and only the paper can settle which is right.
      A line for -85.00 was skipped between line 15 (Bob 7.00) and line 17 (# Away).
      A line for -85.00 was skipped between line 17 (# Away) and line 18 (# Costs).
      A line for -85.00 was skipped at the foot of the page, after line 18 (# Costs).

    """)
}

test "only the first of the headings that open a ledger is its title" {
  expect check("\u{feff} \n# May\n# Income\nPitch -2.50\nRaffle 0.75\n{good_footer}")
    == disagreement("""
      Page 1: 2 explanations fit, and only the paper can settle which is right.
        A line for 10.00 was skipped at the top of the page, before line 3 (# Income).
        A line for 10.00 was skipped between line 3 (# Income) and line 4 (Pitch -2.50).

      """)
}

// README.md warns of this.
test "a first line that's skipped above a heading comes back below it" {
  rest = "Pitch -2.50\nRaffle 0.75\n{good_footer}"
  expect fix("# Costs\n{rest}").ledger.utf8_lossy() == "# Costs\n(omitted line) 10.00\n{rest}"
}

test "a line that's put back ends as the line below it does" {
  (usual, below) = each(("\n", "\r\n"), ("\r\n", "\r"), ("\r", "\n"))
  expect fix("Subs 10.00{usual}Raffle 0.75{below}{good_footer}").ledger
    == "Subs 10.00{usual}(omitted line) -2.50{below}Raffle 0.75{below}{good_footer}".bytes
}

test "a page's only line is put back" {
  typed = "= lines 1 total 5 weighted 5 squared 5"
  expect fix("#\r\n" + typed).ledger == "#\r\n(omitted line) 5.00\r\n{typed}".bytes
}

test "an amount that can't be read is restored" {
  fixed = fix(
    good.replace(
      "-2.50",
      each("-2.5O", "-2,50", "-2.500", "2.50-", "$2.50", "-25000000000000000000", ""),
    )
  )
  expect fixed.ledger.words().list() == good.bytes.words().list()
  expect fixed.all_agree
  expect fixed.report.ends_with("should be -2.50. It's garbled or was left out.\n")
}

test "an amount that's mistyped with a leading = isn't taken for a footer" {
  sealed = """
    -85.00
    240.00
    62.40
    = lines 3  total 217.40  weighted 582.20  squared 1436.60
    240.00
    -85.00
    62.40
    = lines 3  total 217.40  weighted 257.20  squared 461.60  names 12033 28939 78687

    """

  fixed = fix(sealed.replace("-85.00", "=85.00"))
  expect fixed.ledger.utf8_lossy() == sealed and fixed.all_agree
  expect fixed.report == """
    Page 1: one slip explains the totals. The page has been corrected.
      The amount on line 1 (=85.00) should be -85.00. It's garbled or was left out.
    Page 2: one slip explains the totals. The page has been corrected.
      The amount on line 6 (=85.00) should be -85.00. It's garbled or was left out.

    """
}

test "such a word is replaced, however unlike the amount it is" {
  typed = each("=7", "==2,5", "=-52.00 ", "=£2.50", "=2é", "=250000000000000000000")
  expect fix(good.replace("Pitch -2.50", typed)).ledger.words().list()
    == good.replace("Pitch ", "").bytes.words().list()
}

test "any other line that starts with = is a footer" {
  typed = each("=", "==", "=-.", "= 2.50", "=2 .50", "=2.5O", "=2.5o", "=Pitch -2.50")
  expect check(good.replace("Pitch -2.50", typed)).report
    .starts_with("Page 1: the footer can't be read.\n  Retype line 2 ({typed}).")
}

test "restoring an amount doesn't eat the description" {
  expect fix(good.replace("Pitch -2.50", "Pitch-2.50")).ledger
    == good.replace("Pitch -2.50", "Pitch-2.50 -2.50").bytes
}

test "a description that has digits in it is kept too" {
  typed =
    each("Pitch 3G", "Pitch U12", "Pitch 2025/26", "Pitch #104", "Поле-2.50", "球場\u{3000}-2.50")
  expect fix(good.replace("Pitch -2.50", typed)).ledger
    == good.replace("Pitch -2.50", "{typed} -2.50").bytes
}

test "so is one that ends with a small part of the amount" {
  totals = "= lines 3  total 12.00  weighted 11.00  squared -7.00\n"
  fixed = fix("Ann 5.00\nRaffle week 1,\nKit -8.00\n{totals}")
  expect fixed.ledger.utf8_lossy() == "Ann 5.00\nRaffle week 1, 15.00\nKit -8.00\n{totals}"
  expect fixed.all_agree and fixed.report.contains("has been corrected")
}

test "a number that ends a description is kept when the amount is left off" {
  (typed, corrected, totals) = each(
    (
      "Ann 5.00\nCheque 104\nKit -8.00\n",
      "Ann 5.00\nCheque 104 -45.00\nKit -8.00\n",
      "= lines 3  total -48.00  weighted -109.00  squared -247.00\n",
    ),
    (
      "Raffle week 3\nKit -8.5\n",
      "Raffle week 3 62.40\nKit -8.5\n",
      "= lines 2  total 53.90  weighted 45.40  squared 28.40\n",
    ),
    (
      "Ann 5.00\nSubs 46\n",
      "Ann 5.00\nSubs 46 45.00\n",
      "= lines 2  total 50.00  weighted 95.00  squared 185.00\n",
    ),
  )

  fixed = fix(typed + totals)
  expect fixed.ledger.utf8_lossy() == corrected + totals
  expect fixed.all_agree and fixed.report.contains("has been corrected")
}

test "the report says that the amount was left out, unless only its cents were" {
  typed = """
    Ann 5.00
    Cheque 104
    Kit -8.00
    = lines 3  total -48.00  weighted -109.00  squared -247.00
    Ann 5.00
    Raffle 62
    = lines 2  total 67.40  weighted 129.80  squared 254.60
    """

  expect check(typed) == disagreement("""
    Page 1: one slip explains the totals.
      The amount on line 2 (Cheque 104) should be -45.00. It's garbled or was left out.
    Page 2: one slip explains the totals.
      The amount on line 6 (Raffle 62) should be 62.40. The cents were left out.

    """)
}

test "any other wrong number is replaced" {
  (above, typed, corrected) = each(
    ("Ann 5.00\n", "Raffle 6240", "Raffle 62.40"),
    ("Ann 5.00\n", "Pitch 85", "Pitch -85.50"),
    ("Ann 5.00\n", "Pitch -58", "Pitch -85.00"),
    ("Ann 5\nBob 7.50\n", "Subs 46", "Subs 45.00"),
    ("5.00\n", "46", "45.00"),
    ("", "Subs 46", "Subs 45.00"),
    ("Ann 5.00\n", "Fines 040", "Fines 0.40"),
    ("Ann 5.00\n", "Fines 0", "Fines 0.40"),
    ("Ann 5.00\n", "Ground 499999999994", "Ground 4999999999.94"),
    ("Ann 5.00\n", "Subs +46", "Subs 45.00"),
    ("Ann 5.00\n", "Subs 1,046", "Subs 45.00"),
    ("A. Lee 5\n", "Subs 46", "Subs 45.00"),
    ("5.00\n", "\u{feff}\t46", "\u{feff}\t45.00"),
  )

  sealed = seal.sealed("{above}{corrected}\n", none)
  fixed = fix(sealed.replace("{corrected}\n=", "{typed}\n="))
  expect fixed.ledger == sealed
  expect fixed.all_agree and fixed.report.contains("has been corrected")
}

test "a number that's too long to be an amount is kept too, though it starts like the right one" {
  sealed = seal.sealed("Ann 5.00\nInvoice 450012345678 45.00\n", none)
  expect fix(sealed.replace("678 45.00", "678")).ledger == sealed
}

test "a garbled zero is a slip like any other" {
  zero = "= lines 1 total 0 weighted 0 squared 0"
  expect fix("Fines O.00\n{zero}").ledger == "Fines 0.00\n{zero}".bytes
}

test "an amount isn't filled in if another is wrong too" {
  typed = good.replace("-2.50", "-2.5O").replace("0.75", "0.57")
  expect fix(typed).ledger == typed.bytes
  expect check(typed)
    == disagreement("Page 1: some amounts can't be read.\n  Retype line 2 (Pitch -2.5O).\n")
}

test "an amount isn't filled in if another line can't be read either" {
  typed = each("Subs 1O.00\nMay\nPitch -2.50\n", "Subs 10.00\nPitch\nMay\n")
    + "Raffle 0.75\n{good_footer}"
  fixed = fix(typed)
  expect fixed.ledger == typed.bytes and not fixed.all_agree
  expect fixed.report.starts_with("Page 1: some amounts can't be read.")
  expect fixed.report.count("Retype line") == 2
}

test "a heading that has lost its mark" {
  expect check("May\n" + good) == disagreement("""
    Page 1: the totals agree, but some lines have no amount.
      If line 1 (May) is a heading, start it with "# ".

    """)
}

test "a slip in one figure of the footer is pointed out" {
  (right, wrong) = each(
    ("lines 3", "lines 8"),
    ("total 8.25", "total 8.52"),
    ("weighted 7.25", "weighted -7.25"),
    ("squared 6.75", "squared 67.50"),
  )

  expect check(good.replace(right, wrong)) == disagreement("""
    Page 1: only one of the footer's figures disagrees.
      The footer has "{wrong}", and may be a miscopy of "{right}".

    """)
}

test "a miscounted footer looks just like a last line of 0.00 that was skipped" {
  typed = good.replace("lines 3", "lines 4")
  expect fix(typed).ledger == typed.bytes
  expect check(typed) == disagreement("""
    Page 1: 2 explanations fit, and only the paper can settle which is right.
      The footer has "lines 4", and may be a miscopy of "lines 3".
      A line for 0.00 was skipped at the foot of the page, after line 3 (Raffle 0.75).

    """)
}

test "every rival to a slip in the footer is shown" {
  typed = "a 1\nb -2\nc 1\n= lines 4  total 0.00  weighted 0.00  squared 2.00\n"
  expect fix(typed).ledger == typed.bytes
  expect check(typed) == disagreement("""
    Page 1: 3 explanations fit, and only the paper can settle which is right.
      The footer has "lines 4", and may be a miscopy of "lines 3".
      A line for 0.00 was skipped at the top of the page, before line 1 (a 1).
      A line for 0.00 was skipped at the foot of the page, after line 3 (c 1).

    """)
}

test "a line that was typed twice is pointed out" {
  expect check("Ann 5.00\nBob 7.00\nBob 7.00\nCat 9.00\n{members_footer}Subs 10.00\n{good}")
    == disagreement("""
      Page 1: one slip explains the totals.
        A line was typed twice: line 3 (Bob 7.00) repeats line 2.
      Page 2: one slip explains the totals.
        A line was typed twice: line 7 (Subs 10.00) repeats line 6.

      """)
}

test "the repeat is the last of its run, and needs no description" {
  typed = """
    Referee -35.00
    Referee -35.00
    Raffle 62.40
    Subs 5.00
    Subs 5.00
    Subs 5.00
    = lines 5  total 2.40  weighted 127.20  squared 591.60
    12.50
    12.5
    3.00
    = lines 2  total 15.50  weighted 18.50  squared 24.50
    """

  expect check(typed) == disagreement("""
    Page 1: one slip explains the totals.
      A line was typed twice: line 6 (Subs 5.00) repeats line 5.
    Page 2: one slip explains the totals.
      A line was typed twice: line 9 (12.5) repeats line 8.

    """)
}

test "fix takes out a repeat, and leaves blank lines and headings" {
  above = "Subs       240.00\r\nPitch hire -85.00\r\n\r\n# Away\r\n"
  below = "Referee    -35.00\r\n= lines 3  total 120.00  weighted -35.00  squared -415.00\r\n"
  fixed = fix("{above}Pitch  hire   -85\r\n{below}")
  expect fixed.ledger.utf8_lossy() == above + below and fixed.all_agree
  expect fixed.report == """
    Page 1: one slip explains the totals. The page has been corrected.
      A line was typed twice: line 5 (Pitch hire -85) repeats line 2.

    """
}

test "a repeat takes its own ending with it, but not a byte-order mark" {
  (above, ending) = (each("\n", "\r\n", "\r", "\n\u{feff}"), each("\n", "\r\n", "\r"))
  below = "# May\nCat 9.00\n{members_footer}"
  expect fix("Ann 5.00\nBob 7.00{above} Bob 7 {ending}{below}").ledger.utf8_lossy()
    == "Ann 5.00\nBob 7.00{above}{below}"
}

test "any other extra line is unexplained" {
  typed = each(
    "Ann 5.00\nBob 7.00\nbob 7.00\nCat 9.00\n",
    "Ann 5.00\nBob 7.00\nCat 9.00\nBob 7.00\n",
    "Ann 5.00\nBob 7.00\n7.00\nCat 9.00\n",
    "Ann 5.00\nAnn 5.00\nCat 9.00\nCat 9.00\n",
  ) + members_footer

  expect fix(typed).ledger == typed.bytes
  expect check(typed) == disagreement("""
    Page 1: no single slip explains the totals.
      The page has 4 figures with a total of 28.00, and its footer says 3 figures with a total of 21.00.

    """)
}

test "a repeat stays if the page has another slip" {
  (lines, headline) = each(
    ("Bob 7.00\nBob 7.00\nBob 7.00\nCat 9.00", "no single slip"),
    ("Bob 7.00\nBob 7.00\nCat 6.00", "no single slip"),
    ("Bob 7.00\nBob 7.00\nCat 9.O0", "some amounts can't be read"),
    ("Bob 7.00\nBob 7.00\nMay\nCat 9.00", "some amounts can't be read"),
    ("Bob 7.00\nMay\nMay\nCat 9.00", "the totals agree, but some lines have no amount"),
  )

  typed = "Ann 5.00\n{lines}\n{members_footer}"
  fixed = fix(typed)
  expect fixed.ledger == typed.bytes and fixed.report.starts_with("Page 1: {headline}")
}

test "lines that are alike stay on a page that passes, or that has a wrong amount" {
  passing =
    "Subs 5.00\nSubs 5.00\nKit -8.00\n= lines 3  total 2.00  weighted -9.00  squared -47.00\n"
  below = "Kit -8.00\n= lines 3  total 4.00  weighted -5.00  squared -39.00\n"
  fixed = fix("{passing}Subs 5.00\nSubs 5.00\n{below}")
  expect fixed.ledger.utf8_lossy() == "{passing}Subs 5.00\nSubs 7.00\n{below}"
  expect fixed.all_agree and fixed.report.contains("should be 7.00")
}

test "when two repeats fit, both are shown and neither is removed" {
  typed = "Ann 5\nAnn 5\nBob 5\nBob 5\n= lines 3  total 15.00  weighted 30.00  squared 70.00\n"
  expect fix(typed).ledger == typed.bytes
  expect check(typed) == disagreement("""
    Page 1: 2 explanations fit, and only the paper can settle which is right.
      A line was typed twice: line 2 (Ann 5) repeats line 1.
      A line was typed twice: line 4 (Bob 5) repeats line 3.

    """)
}

test "a repeat may be on either side of a heading, unless just one figure is above it" {
  typed = """
    # Week 1
    Referee -35.00
    Referee -35.00
    # Week 2
    Referee -35.00
    = lines 2  total -70.00  weighted -105.00  squared -175.00  names 11754 17631 29385
    # Week 3
    Referee -35.00
    # Week 4
    Referee -35.00
    Referee -35.00
    = lines 2  total -70.00  weighted -105.00  squared -175.00
    # Week 5
    Referee -35.00
    # Week 6
    Referee -35.00
    Referee -35.00
    # Week 7
    Referee -35.00
    = lines 3  total -105.00  weighted -210.00  squared -490.00

    """

  fixed = fix(typed)
  expect fixed.ledger.utf8_lossy() == typed.replace("# Week 4\nReferee -35.00\n", "# Week 4\n")
  expect not fixed.all_agree and fixed.report.count("The page is left unchanged.") == 2
  expect check(typed) == disagreement("""
    Page 1: 2 explanations fit, and only the paper can settle which is right.
      A line was typed twice: line 3 (Referee -35.00) repeats line 2.
      A line was typed twice: line 5 (Referee -35.00) repeats line 3.
    Page 2: one slip explains the totals.
      A line was typed twice: line 11 (Referee -35.00) repeats line 10.
    Page 3: 2 explanations fit, and only the paper can settle which is right.
      A line was typed twice: line 17 (Referee -35.00) repeats line 16.
      A line was typed twice: line 19 (Referee -35.00) repeats line 17.

    """)
}

test "a last line of 0.00 that was typed twice looks just like a miscounted footer" {
  typed = "Ann 5\nFines 0\nFines 0\n= lines 2  total 5.00  weighted 5.00  squared 5.00\n"
  expect fix(typed).ledger == typed.bytes
  expect check(typed) == disagreement("""
    Page 1: 2 explanations fit, and only the paper can settle which is right.
      The footer has "lines 2", and may be a miscopy of "lines 3".
      A line was typed twice: line 3 (Fines 0) repeats line 2.

    """)
}

test "a footer that's typed twice looks just like a page whose only line was skipped" {
  ann = "= lines 1  total 5.00  weighted 5.00  squared 5.00  names 6876 6876 6876"
  someone_else = "= lines 1  total 5.00  weighted 5.00  squared 5.00  names 1696 1696 1696"
  typed = """
    Cat 9.00
    = lines 1  total 9.00  weighted 9.00  squared 9.00
    = lines 1  total 9.00  weighted 9.00  squared 9.00
    Ann 5.00
    {ann}
    {ann}
    {someone_else}
    Ann 5.00
    Bob 7.00
    = lines 2  total 12.00  weighted 19.00  squared 33.00
    = lines 2  total 12.00  weighted 19.00  squared 33.00

    """

  fixed = fix(typed)
  expect fixed.ledger.utf8_lossy()
    == typed.replace(someone_else, "(omitted line) 5.00\n{someone_else}")
  expect not fixed.all_agree
  expect fixed.report.contains("A footer was typed twice: line 3 repeats line 2.")
  expect check(typed) == disagreement("""
    Page 1: the totals agree.
    Page 2: 2 explanations fit, and only the paper can settle which is right.
      A footer was typed twice: line 3 repeats line 2.
      A line for 9.00 was skipped, and it was the page's only one.
    Page 3: the totals and names agree.
    Page 4: 2 explanations fit, and only the paper can settle which is right.
      A footer was typed twice: line 6 repeats line 5.
      A line for 5.00 was skipped, and it was the page's only one.
    Page 5: one slip explains the totals.
      A line for 5.00 was skipped, and it was the page's only one.
    Page 6: the totals agree.
    Page 7: no single slip explains the totals.
      The page has 0 figures with a total of 0.00, and its footer says 2 figures with a total of 12.00.

    """)
}

test "a doubled footer is listed below a slip in its count, and above the skipped line" {
  zero = "= lines 1  total 0.00  weighted 0.00  squared 0.00\n"
  expect check("Fines 0\n{zero}\n{zero}") == disagreement("""
    Page 1: the totals agree.
    Page 2: 3 explanations fit, and only the paper can settle which is right.
      The footer has "lines 1", and may be a miscopy of "lines 0".
      A footer was typed twice: line 4 repeats line 2.
      A line for 0.00 was skipped, and it was the page's only one.

    """)
}

test "a footer with names doesn't repeat one without" {
  plain = "= lines 1  total 5.00  weighted 5.00  squared 5.00"
  (first, second) = each(("", "  names 6876 6876 6876"), ("  names 6876 6876 6876", ""))
  expect fix("Ann 5.00\n{plain}{first}\n{plain}{second}\n").ledger.utf8_lossy()
    == "Ann 5.00\n{plain}{first}\n(omitted line) 5.00\n{plain}{second}\n"
}
