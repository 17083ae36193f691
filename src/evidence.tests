// What check and fix make of pages with names.
import ./helpers {
  disagreement, expect_unchanged, footer_for, members_footer, members_named_footer,
}
import ./review { Checked, check, fix }

const kit_footer =
  "= lines 4  total 7.00  weighted -2.00  squared -58.00  names 18808 44279 128905\n"

const whole_page = "  Compare the descriptions, and the footer's names, with the paper.\n"

test "a ledger may have pages with names and without" {
  typed = """
    ANN   5
    bob 7.0
    Cat +9.00
    = LINES 3 TOTAL 21.00 WEIGHTED 46.00 SQUARED 114.00 NAMES 15652 28281 61245
    Ann 5.00
    Rob 7.00
    Cat 9.00
    {members_footer}
    """

  expect check(typed)
    == Checked { report: "Page 1: the totals and names agree.\nPage 2: the totals agree.\n" }
  expect fix(typed) == review.Fixed { ledger: typed.bytes }
}

test "a wrong description is pointed out, and never rewritten" {
  typed = "Ann 5.00\nBib 7.00\nCat 9.00\n{members_named_footer}"
  expect_unchanged(typed)
  expect check(typed) == disagreement("""
    Page 1: the totals agree, but the names don't.
      The description on line 2 (Bib 7.00) differs from the paper.

    """)
}

test "no line is blamed for two wrong descriptions, or for a slip in the names" {
  typed = each(
    "Anne 5.00\nBib 7.00\nCat 9.00\n{members_named_footer}",
    "Ann 5.00\nBob 7.00\nCat 9.00\n{members_named_footer.replace("28281", "28282")}",
  )

  expect_unchanged(typed)
  expect check(typed)
    == disagreement("Page 1: the totals agree, but the names don't.\n{whole_page}")
}

test "a line is blamed only if a code could mend it" {
  (code, is_code) = each((-1, false), (0, true), (9999, true), (10_000, false))
  typed = "Ann 5\n= lines 1 total 5 weighted 5 squared 5 names {code} {code} {code}"
  expect check(typed).report.contains("The description on line 1") == is_code
}

test "a page that the totals can't explain is reported as if it had no names" {
  page = each(
    "Ann 6.00\nBob 8.00\nCat 9.00\n",
    "May\nAnn 5.00\nBib 7.00\nCat 9.00\n",
    "Ann S.00\nBob\nCat 9.00\n",
  )

  expect_unchanged(page + members_named_footer)
  expect check(page + members_named_footer) == check(page + members_footer.trim_end())
}

test "two lines with equal amounts that changed places go back" {
  typed = "Bob 5.00\nAnn 5.00\nCat 5.00\nKit -8.00\n{kit_footer}"
  expect check(typed) == disagreement("""
    Page 1: the totals agree, but the names don't.
      Two neighboring lines changed places: line 1 (Bob 5.00) and line 2 (Ann 5.00).

    """)

  fixed = fix(each(typed, "Cat 5.00\nBob 5.00\nAnn 5.00\nKit -8.00\n{kit_footer}"))
  expect fixed.ledger == "Ann 5.00\nBob 5.00\nCat 5.00\nKit -8.00\n{kit_footer}".bytes
  expect fixed.all_agree and fixed.report.contains("has been corrected.")
}

// The outer lines' codes differ by a third of what the inner lines' do.
test "if two exchanges of equal amounts would mend the names, both are shown and neither is made" {
  typed =
    "Cat 5\nKim 5\nTom 5\nEve 5\n" + footer_for("Eve 5\nKim 5\nTom 5\nCat 5\n", with_names: true)
  expect_unchanged(typed)
  expect check(typed) == disagreement("""
    Page 1: the totals agree, but the names don't.
      Two lines changed places: line 1 (Cat 5) and line 4 (Eve 5).
      Two neighboring lines changed places: line 2 (Kim 5) and line 3 (Tom 5).

    """)
}

test "an exchange that mends the names isn't suggested if it would spoil the totals" {
  typed = "Bob 7.00\nAnn 5.00\n= lines 2 total 12 weighted 17 squared 27 names 11799 16722 26568"
  expect footer_for("Ann 5.00\nBob 7.00\n", with_names: true).ends_with("names 11799 16722 26568\n")
  expect_unchanged(typed)
  expect check(typed)
    == disagreement("Page 1: the totals agree, but the names don't.\n{whole_page}")
}

test "the names say whether an amount replaces the last word, or follows it" {
  (paper, typed, reason) = each(
    ("Cheque 104 -45.00", "Cheque 104", "It's garbled or was left out."),
    ("Cheque 104 -104.50", "Cheque 104", "It's garbled or was left out."),
    ("Fuel 4.5 45.00", "Fuel 4.5", "It's garbled or was left out."),
    ("Room 4S.00 45.00", "Room 4S.00", "It's garbled or was left out."),
    ("Subs 45.00", "Subs 46", "One digit was misread."),
    ("Subs 45.00", "Subs 450000000000", "It's garbled or was left out."),
    ("Subs 10.00", "Subs 10.OO", "It's garbled or was left out."),
    ("Subs    10.00", "Subs      ten", "It's garbled or was left out."),
    ("10.00", "ten", "It's garbled or was left out."),
  )

  footer = footer_for("Ann 5.00\n{paper}\n", with_names: true)
  fixed = fix("Ann 5.00\n{typed}\n{footer}")
  expect fixed.ledger.utf8_lossy() == "Ann 5.00\n{paper}\n{footer}" and fixed.all_agree
  expect fixed.report == """
    Page 1: one slip explains the totals. The page has been corrected.
      The amount on line 2 ({typed.words().list().join(" ")}) should be {paper.cut_last(' ').1 else paper}. {reason}

    """
}

test "if the names agree with a last word and without it, the page's other amounts decide" {
  expect line_codes.code("Cheque 4014", 500) == line_codes.code("Cheque", 500)

  (above, corrected) = each(("Ann 5.00\n", "Cheque 4014 5.00\n"), ("Ann 5\n", "Cheque 5.00\n"))
  footer = footer_for("Ann 5\nCheque 5\n", with_names: true)
  fixed = fix("{above}Cheque 4014\n{footer}")
  expect fixed.ledger.utf8_lossy() == above + corrected + footer and fixed.all_agree
}

test "a word that starts with = is replaced, even if the names would keep it" {
  code = line_codes.code("=85.00", -8500)
  footer = "= lines 1 total -85 weighted -85 squared -85 names {code} {code} {code}\n"
  fixed = fix("=85.00\n{footer}")
  expect fixed.ledger.utf8_lossy() == "-85.00\n{footer}" and not fixed.all_agree
  expect fixed.report.ends_with("The description on line 1 (=85.00) differs from the paper.\n")
}

test "an amount is restored though a description is wrong, and the report says what's left" {
  fixed = fix("Ann 5.00\nBib 7.00\nCat 6.00\n{members_named_footer}")
  expect fixed.ledger == "Ann 5.00\nBib 7.00\nCat 9.00\n{members_named_footer}".bytes
    and not fixed.all_agree
  expect fixed.report == """
    Page 1: one slip explains the totals. The page has been corrected, but doesn't pass yet.
      The amount on line 3 (Cat 6.00) should be 9.00. One digit was misread.
      The description on line 2 (Bib 7.00) differs from the paper.

    """
}

test "the pointer is about the page with its amount restored, and quotes the line as typed" {
  (typed, corrected, pointer) = each(
    ("Bob 7.00\nKat 9.O0", "Bob 7.00\nKat 9.00", "line 3 (Kat 9.O0) differs from the paper.\n"),
    ("Bob 7.00\nKat", "Bob 7.00\nKat 9.00", "line 3 (Kat) differs from the paper.\n"),
    ("Bib 7.00\nKat 6.00", "Bib 7.00\nKat 9.00", whole_page),
    ("Bib 7.00\nCat 6", "Bib 7.00\nCat 6 9.00", whole_page),
  )

  fixed = fix("Ann 5.00\n{typed}\n{members_named_footer}")
  expect fixed.ledger.utf8_lossy() == "Ann 5.00\n{corrected}\n{members_named_footer}"
    and not fixed.all_agree
  expect fixed.report.ends_with(pointer)
}

test "the names choose among the explanations" {
  typed = """
    Bob 7.00
    Ann 5.00
    Cat 9.00
    {members_named_footer}Ann 7.00
    Bob 5.00
    Cat 9.00
    {members_named_footer}Ann 5.00
    Cat 5.00
    Kit -8.00
    {kit_footer}Cheque 104
    Ann 5
    = lines 2  total -40.00  weighted -35.00  squared -25.00  names 8999 15875 29627
    Ann 5.00
    Subs 46
    = lines 2  total 50.00  weighted 95.00  squared 185.00  names 14109 21342 35808
    """

  expect check(typed) == disagreement("""
    Page 1: one slip explains the totals.
      Two neighboring lines changed places: line 1 (Bob 7.00) and line 2 (Ann 5.00).
    Page 2: one slip explains the totals.
      Only the amounts changed places: line 5 (Ann 7.00) should be 5.00, and line 6 (Bob 5.00) should be 7.00.
    Page 3: one slip explains the totals.
      A line for 5.00 was skipped between line 9 (Ann 5.00) and line 10 (Cat 5.00).
    Page 4: one slip explains the totals.
      The amount on line 13 (Cheque 104) should be -45.00. It's garbled or was left out.
    Page 5: one slip explains the totals.
      The amount on line 17 (Subs 46) should be 45.00. One digit was misread.

    """)
}

test "fix moves the lines or only their amounts, whichever the names confirm" {
  (paper, typed) = each(
    ("Ann 5.00\nBob 7.00\nCat 9.00\n", "Bob 7.00\nAnn 5.00\nCat 9.00\n"),
    ("Subs       240.00\nPitch       -5.00\n", "Subs        -5.00\nPitch      240.00\n"),
    ("Ann 5.00\r\n# May\nBob 1250.00 \n", "Ann 1,250\r\n# May\nBob 5 \n"),
    ("Subs 5\nSubs 7\n", "Subs 7\nSubs 5\n"),
  )

  fixed = fix(typed + footer_for(paper, with_names: true))
  expect fixed.ledger.utf8_lossy() == paper + footer_for(paper, with_names: true)
    and fixed.all_agree
  expect fixed.report.contains("has been corrected.")
}

test "a skipped line is put back, and its description is left to type in" {
  fixed = fix("Ann 5.00\nCat 5.00\nKit -8.00\n{kit_footer}")
  expect fixed.ledger == "Ann 5.00\n(omitted line) 5.00\nCat 5.00\nKit -8.00\n{kit_footer}".bytes
  expect not fixed.all_agree
  expect fixed.report == """
    Page 1: one slip explains the totals. The page has been corrected, but doesn't pass yet.
      A line for 5.00 was skipped between line 1 (Ann 5.00) and line 2 (Cat 5.00).
      Type its description from the paper, in place of "(omitted line)".

    """
}

test "a skipped line leaves nothing to type in if the paper has the placeholder too" {
  paper = "Ann 5.00\n(omitted line) 7.00\n"
  fixed = fix("Ann 5.00\n" + footer_for(paper, with_names: true))
  expect fixed.ledger.utf8_lossy() == paper + footer_for(paper, with_names: true)
    and fixed.all_agree
  expect not fixed.report.contains("Type its")
}

test "a skipped line is confirmed only if a code could stand in its place" {
  (code, is_code) = each((-1, false), (0, true), (9999, true), (10_000, false))
  typed = "= lines 1 total 5 weighted 5 squared 5 names {code} {code} {code}"
  expect fix(typed).ledger.starts_with("(omitted line)") == is_code
}

test "if several explanations are confirmed, only those are shown, and none is undone" {
  (paper, typed) = each(
    ("Ann 5\nBob 5\nBob 5\nCat 5\n", "Ann 5\nBob 5\nCat 5\n"),
    ("Subs 5\nsubs 7\n", "subs 7\nSubs 5\n"),
  )

  expect_unchanged(typed + footer_for(paper, with_names: true))
  report = check(typed + footer_for(paper, with_names: true)).report
  expect report.starts_with("Page 1: 2 explanations fit") and report.lines().size == 3
}

test "if no explanation is confirmed, all are shown, and then a pointer" {
  typed = """
    Ann 5.00
    Bib 7.00
    Cat 6.00
    {members_named_footer}Ann 5.00
    Bob 9.00
    {members_named_footer}Bob 7.00
    Ann 5.00
    Kat 9.00
    {members_named_footer}Ann 6.00
    Bob 8.00
    Cat 9.00
    {members_named_footer}Ann 5.00
    Bob 7.00
    Cat 9.00
    {members_footer.trim_end()}  names 15652 28281
    """

  expect check(typed) == disagreement("""
    Page 1: one slip explains the totals.
      The amount on line 3 (Cat 6.00) should be 9.00. One digit was misread.
      The description on line 2 (Bib 7.00) differs from the paper.
    Page 2: one slip explains the totals.
      A line for 7.00 was skipped between line 5 (Ann 5.00) and line 6 (Bob 9.00).
      Compare the descriptions, and the footer's names, with the paper.
    Page 3: 2 explanations fit, and only the paper can settle which is right.
      Two neighboring lines changed places: line 8 (Bob 7.00) and line 9 (Ann 5.00).
      Only the amounts changed places: line 8 (Bob 7.00) should be 5.00, and line 9 (Ann 5.00) should be 7.00.
      Compare the descriptions, and the footer's names, with the paper.
    Page 4: no single slip explains the totals.
      The page has 3 figures with a total of 23.00, and its footer says 3 figures with a total of 21.00.
    Page 5: the footer can't be read.
      Retype line 19 (= lines 3 total 21.00 weighted 46.00 squared 114.00 names 15652 28281).
      A footer looks like "= lines 3  total 8.25  weighted 7.25  squared 6.75".

    """)
}

test "no exchange is undone, and no line is put back, unless the names confirm it" {
  expect_unchanged(
    each(
      "Ann 5.00\nBob 9.00\n{members_named_footer}",  // An amount slid up past a skipped one.
      "Bob 7.00\nAnn 5.00\nKat 9.00\n{members_named_footer}",
      "Subs 7\nSubs 5\nKat 9\n" + footer_for("Subs 5\nSubs 7\nCat 9\n", with_names: true),
      "Ann 10.00\nBob 5.00\nCat 20.00\nDan 10.00\n"
        + "= lines 4  total 45.00  weighted 105.00  squared 295.00  names 13541 46100 165508\n",
    )
  )
}

test "a slip in the footer's totals is confirmed if the names agree, and is never corrected" {
  (name, pointer) = each(("Bob", ""), ("Bib", whole_page))
  typed = "Ann 5.00\n{name} 7.00\nCat 9.00\n{members_named_footer.replace("46.00", "64.00")}"
  expect_unchanged(typed)
  expect check(typed) == disagreement("""
    Page 1: only one of the footer's figures disagrees.
      The footer has "weighted 64.00", and may be a miscopy of "weighted 46.00".
    {pointer}
    """)
}

test "the names can rule out a miscounted footer, but not a last line whose code is 0" {
  body = "Ann 5.00\nBob 7.00\nCat 9.00\n"
  footer = footer_for("{body}Dan 0\n", with_names: true)
  expect fix(body + footer).ledger.utf8_lossy() == "{body}(omitted line) 0.00\n{footer}"

  miscounted = body + members_named_footer.replace("lines 3", "lines 4")
  expect_unchanged(miscounted)
  expect check(miscounted) == check(body + members_footer.trim_end().replace("lines 3", "lines 4"))
}

test "a repeat is taken out if the names then agree" {
  fixed = fix("Ann 5.00\nBob 7.00\nCat 9.00\nCat 9.00\n{members_named_footer}")
  expect fixed.ledger == "Ann 5.00\nBob 7.00\nCat 9.00\n{members_named_footer}".bytes
    and fixed.all_agree
  expect fixed.report == """
    Page 1: one slip explains the totals. The page has been corrected.
      A line was typed twice: line 4 (Cat 9.00) repeats line 3.

    """
}

test "a repeat that the names don't confirm is left in, with a pointer to the whole page" {
  typed = "Ann 5.00\nAnn 5.00\nBib 7.00\nCat 9.00\n{members_named_footer}"
  expect_unchanged(typed)
  details = "  A line was typed twice: line 2 (Ann 5.00) repeats line 1.\n{whole_page}"
  expect check(typed) == disagreement("Page 1: one slip explains the totals.\n{details}")
  expect fix(typed).report
    == "Page 1: one slip explains the totals. The page is left unchanged.\n{details}"
}

test "the names choose between two repeats, and rule out a miscounted footer" {
  (paper, typed) = each(
    ("Ann 5\nBob 5\nBob 5\n", "Ann 5\nAnn 5\nBob 5\nBob 5\n"),
    ("Ann 5\nAnn 5\nBob 5\n", "Ann 5\nAnn 5\nBob 5\nBob 5\n"),
    ("Ann 5\nFines 0\n", "Ann 5\nFines 0\nFines 0\n"),
  )

  fixed = fix(typed + footer_for(paper, with_names: true))
  expect fixed.ledger.utf8_lossy() == paper + footer_for(paper, with_names: true)
    and fixed.all_agree
  expect fixed.report.lines().size == 2
}

test "the names keep a last line of 0.00 if it's the footer that was miscounted" {
  paper = "Ann 5\nFines 0\nFines 0\n"
  typed = paper + footer_for(paper, with_names: true).replace("lines 3", "lines 2")
  expect_unchanged(typed)
  expect check(typed) == disagreement("""
    Page 1: only one of the footer's figures disagrees.
      The footer has "lines 2", and may be a miscopy of "lines 3".

    """)
}

test "the names can't choose between repeats that differ only in their capitals" {
  typed =
    "Subs 5\nSubs 5\nsubs 5\nsubs 5\n" + footer_for("Subs 5\nSubs 5\nsubs 5\n", with_names: true)
  expect_unchanged(typed)
  report = check(typed).report
  expect report.starts_with("Page 1: 2 explanations fit") and report.count("typed twice") == 2
}

test "an extra line that isn't a repeat stays, though the names would agree without it" {
  typed = "Ann 5.00\nBob 7.00\nbob 7.00\nCat 9.00\n"
  expect_unchanged(typed + members_named_footer)
  expect check(typed + members_named_footer) == check(typed + members_footer.trim_end())
}
