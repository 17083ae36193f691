// What check and fix make of two lines or amounts that changed places.
import ./helpers { disagreement, expect_unchanged, good, good_footer, members_footer }
import ./review { check, fix }

test "exchanged lines go back, and what's between them stays" {
  fixed = fix("Subs 0.75\r\n# May\nPitch -2.50\n  Subs   10.00\n" + good_footer)
  expect fixed.ledger == ("  Subs   10.00\r\n# May\nPitch -2.50\nSubs 0.75\n" + good_footer).bytes
  expect fixed.report == """
    Page 1: one slip explains the totals. The page has been corrected.
      Two lines changed places: line 1 (Subs 0.75) and line 4 (Subs 10.00).

    """
}

test "an exchange leaves byte-order marks where they are" {
  expect fix("Subs -2.50\n\u{feff}\u{feff}Subs 10.00\nRaffle 0.75\n{good_footer}").ledger
    == good.replace("Pitch", "\u{feff}\u{feff}Subs").bytes
}

test "when two exchanges fit, both are shown and neither is made" {
  typed = "a 20\nb 40\nc 10\nd 10\n= lines 4  total 80.00  weighted 200.00  squared 580.00\n"
  fixed = fix(typed)
  expect fixed.ledger == typed.bytes and not fixed.all_agree
  expect fixed.report == """
    Page 1: 4 explanations fit, and only the paper can settle which is right. The page is left unchanged.
      Two lines changed places: line 1 (a 20) and line 4 (d 10).
      Only the amounts changed places: line 1 (a 20) should be 10.00, and line 4 (d 10) should be 20.00.
      Two neighboring lines changed places: line 2 (b 40) and line 3 (c 10).
      Only the amounts changed places: line 2 (b 40) should be 10.00, and line 3 (c 10) should be 40.00.

    """
}

test "an exchange may have left the descriptions behind, so both explanations are shown" {
  expect check("Ann 7.00\nBob 5.00\nCat 9.00\n{members_footer}") == disagreement("""
    Page 1: 2 explanations fit, and only the paper can settle which is right.
      Two neighboring lines changed places: line 1 (Ann 7.00) and line 2 (Bob 5.00).
      Only the amounts changed places: line 1 (Ann 7.00) should be 5.00, and line 2 (Bob 5.00) should be 7.00.

    """)
}

test "fix doesn't guess whose the exchanged amounts are, and still corrects other pages" {
  doubtful = "Ann 7.00\nBob 5.00\nCat 9.00\n{members_footer}"
    + "Cat 9.00\nBob 7.00\nAnn 5.00\n{members_footer}"
    + "subs 7.00\nSubs 5.00\n= lines 2  total 12.00  weighted 19.00  squared 33.00\n"
  fixed = fix("{doubtful}Ann 5.00\nBob 1.00\nCat 9.00\n{members_footer}")
  expect fixed.ledger.utf8_lossy() == "{doubtful}Ann 5.00\nBob 7.00\nCat 9.00\n{members_footer}"
  expect not fixed.all_agree
  expect fixed.report.count("2 explanations fit") == 3
}

test "descriptions are compared by their bytes, a word at a time" {
  (upper, lower): ([u8], [u8]) = each(
    ("Ann".bytes, "".bytes),
    ("Ann Lee".bytes, "Ann".bytes),
    ("Ann Lee".bytes, "AnnLee".bytes),
    ("Ann Lee".bytes, "Lee Ann".bytes),
    ([0xe9], [0xeb]),  // The report shows both as the same character.
  )

  typed = concat([upper, " 7.00\n", lower, " 5.00\nCat 9.00\n", members_footer])
  expect_unchanged(typed)
}

test "an exchange is corrected if the descriptions are the same, or there are none" {
  pitch = "= lines 3  total -62.60  weighted -80.20  squared -195.40\n"
  fixed = fix(
    "Pitch  hire   -40.00\nRaffle 62.40\nPitch hire -85.00\n{pitch}7.00\n5.00\n9.00\n{members_footer}"
  )
  expect fixed.ledger.utf8_lossy()
    == "Pitch hire -85.00\nRaffle 62.40\nPitch  hire   -40.00\n{pitch}5.00\n7.00\n9.00\n{members_footer}"
  expect fixed.all_agree
  expect fixed.report.count("has been corrected") == 2
}

test "each exchange that fits counts once or twice, by its own descriptions" {
  typed = """
    Subs 5.00
    Ann 5.00
    Bob 20.00
    Subs 10.00
    = lines 4  total 40.00  weighted 100.00  squared 290.00
    Subs 7.00
    Subs 5.00
    = lines 2  total 12.00  weighted 19.00  squared 33.00
    """

  expect check(typed) == disagreement("""
    Page 1: 3 explanations fit, and only the paper can settle which is right.
      Two lines changed places: line 1 (Subs 5.00) and line 4 (Subs 10.00).
      Two neighboring lines changed places: line 2 (Ann 5.00) and line 3 (Bob 20.00).
      Only the amounts changed places: line 2 (Ann 5.00) should be 20.00, and line 3 (Bob 20.00) should be 5.00.
    Page 2: one slip explains the totals.
      Two neighboring lines changed places: line 6 (Subs 7.00) and line 7 (Subs 5.00).

    """)
}
