// What check and fix make of pages with names.
import ./review { Checked, check, fix }
import ./seal

const totals = "= lines 3  total 21.00  weighted 46.00  squared 114.00"
const members = "{totals}  names 15652 28281 61245\n"
const kit = "= lines 4  total 7.00  weighted -2.00  squared -58.00  names 18808 44279 128905\n"
const whole_page = "  Compare the descriptions, and the footer's names, with the paper.\n"

fn disagreement(report: Str) -> Checked { Checked { report, all_agree: false } }

fn footer_for(paper: Str) -> Text { seal.sealed(paper, none, true)[paper.size..].utf8_lossy() }

fn expect_unchanged(typed: Str) {
  fixed = fix(typed)
  expect fixed.ledger.utf8_lossy() == typed and not fixed.all_agree
}

test "a ledger may have pages with names and without" {
  typed = """
    ANN   5
    bob 7.0
    Cat +9.00
    = LINES 3 TOTAL 21.00 WEIGHTED 46.00 SQUARED 114.00 NAMES 15652 28281 61245
    Ann 5.00
    Rob 7.00
    Cat 9.00
    {totals}

    """

  expect check(typed)
    == Checked { report: "Page 1: the totals and names agree.\nPage 2: the totals agree.\n" }
  expect fix(typed) == review.Fixed { ledger: typed.bytes }
}

test "a wrong description is pointed out, and never rewritten" {
  typed = "Ann 5.00\nBib 7.00\nCat 9.00\n{members}"
  expect_unchanged(typed)
  expect check(typed) == disagreement("""
    Page 1: the totals agree, but the names don't.
      The description on line 2 (Bib 7.00) differs from the paper.

    """)
}

test "no line is blamed for two wrong descriptions, or for a slip in the names" {
  typed = each(
    "Anne 5.00\nBib 7.00\nCat 9.00\n{members}",
    "Ann 5.00\nBob 7.00\nCat 9.00\n{members.replace("28281", "28282")}",
  )

  expect_unchanged(typed)
  expect check(typed)
    == disagreement("Page 1: the totals agree, but the names don't.\n{whole_page}")
}

test "a line is blamed only if a code could mend it" {
  (code, is_code) = each((-1, false), (0, true), (9999, true), (10_000, false))
  typed = "Ann 5\n= lines 1 total 5 weighted 5 squared 5 names {code} {code} {code}"
  expect check(typed).report.contains("The description on line 1") == is_code
}

test "a page that the totals can't explain is reported as if it had no names" {
  page = each(
    "Ann 6.00\nBob 8.00\nCat 9.00\n",
    "May\nAnn 5.00\nBib 7.00\nCat 9.00\n",
    "Ann S.00\nBob\nCat 9.00\n",
  )

  expect_unchanged(page + members)
  expect check(page + members) == check(page + totals)
}

test "two lines with equal amounts that changed places go back" {
  typed = "Bob 5.00\nAnn 5.00\nCat 5.00\nKit -8.00\n{kit}"
  expect check(typed) == disagreement("""
    Page 1: the totals agree, but the names don't.
      Two neighboring lines changed places: line 1 (Bob 5.00) and line 2 (Ann 5.00).

    """)

  fixed = fix(each(typed, "Cat 5.00\nBob 5.00\nAnn 5.00\nKit -8.00\n{kit}"))
  expect fixed.ledger == "Ann 5.00\nBob 5.00\nCat 5.00\nKit -8.00\n{kit}".bytes
  expect fixed.all_agree and fixed.report.contains("has been corrected.")
}

// The outer lines' codes differ by a third of what the inner lines' do.
test "if two such exchanges fit, both are shown and neither is made" {
  typed = "Cat 5\nKim 5\nTom 5\nEve 5\n" + footer_for("Eve 5\nKim 5\nTom 5\nCat 5\n")
  expect_unchanged(typed)
  expect check(typed) == disagreement("""
    Page 1: the totals agree, but the names don't.
      Two lines changed places: line 1 (Cat 5) and line 4 (Eve 5).
      Two neighboring lines changed places: line 2 (Kim 5) and line 3 (Tom 5).

    """)
}

test "an exchange that mends the names isn't suggested if it would spoil the totals" {
  typed = "Bob 7.00\nAnn 5.00\n= lines 2 total 12 weighted 17 squared 27 names 11799 16722 26568"
  expect footer_for("Ann 5.00\nBob 7.00\n").ends_with("names 11799 16722 26568\n")
  expect_unchanged(typed)
  expect check(typed)
    == disagreement("Page 1: the totals agree, but the names don't.\n{whole_page}")
}
