# Notes

## Open questions
- A doubled footer has "the same totals and names (or none)" as the one before it. That's read as:
  both have the same names, or neither has any. Should a footer that's typed again without its names
  count too? Today it doesn't, so after a page of one figure `fix` adds a line for it.

## Rules that must always hold
1. A page passes only if its amounts give every total in its footer, and its lines give any names
   there. A faithful copy passes.
2. With a correct footer, any single wrong amount is located and restored to the cent, whatever the
   descriptions say.
3. Every suggested correction makes all the totals agree.
4. When several explanations fit, all are shown and the page is left unchanged. If the names confirm
   any, only those count as fitting.
5. Two wrong amounts never pass, and are never blamed on a single wrong amount.
6. Nothing that was typed is changed, apart from the lines that a correction names. `fix` never
   rewrites a description or a footer.
7. Checking a page takes time in proportion to its length, whatever the descriptions say.
8. `fix` never settles an exchange by guessing whether the descriptions moved. Without names, both
   readings are shown, and the page is left unchanged. With the same descriptions, there's only one
   reading.
9. If any of `fix`'s output or report is lost, it doesn't exit with 0.
10. On a page with names, `fix` never undoes an exchange, inserts a line or removes one unless they
    confirm it.
11. `fix` exits with 0 only if all that it printed passes. Otherwise its report says what's left to
    do.
12. `fix` removes no line but a repeat, and only if the page then passes.
13. A page that passes is never changed, however many of its lines are alike.
14. Typing a footer twice never makes `fix` add a line, and no footer is ever removed.
15. If a skipped line or a repeat fits on both sides of any heading but the title, the page is left
    unchanged.

## Other rules
- `seal` refuses a ledger that already has a footer, since sealing a copy would hide its slips. It
  prints nothing unless it can seal everything, and gives no footer to a page with no figures.
- A line such as `#104 cheque 45.00` is a figure, and not a heading.
- Pages are numbered as they come in the file. Line numbers are the file's.
- A page with no footer, or an unreadable one, is reported and left unchanged. A ledger with no
  figures and no footers is refused. Spacing and capitals in a footer don't matter.
- If just one figure of a footer disagrees, a slip in the footer counts as an explanation. Footers are
  never corrected. So an omitted last line of 0.00 is reported, but is put back only if the names
  confirm it and rule out the footer's slip.
- An omitted line comes back as `(omitted line) 12.50`, just above the next figure or the footer.
- A doubled footer is listed below a slip in that footer's count. Blank lines and headings may come
  between the two footers.
- If one amount on a page can't be read, it's restored from the footer. It replaces the line's last
  word only if that's plainly a copy of it: the same number with other signs (`£45`, `(85.00)`), with
  one character wrong, missing or extra (`4S.00`), or with digits run on. Otherwise it's added after
  that word, so a description such as `Subs U12` or `Subs 2025/26` is kept.
- That rule and the next give way if the names confirm just one of the two places for the amount.
  But a figure that starts with `=` is replaced whatever they say.
- README.md's rule for a number that ends a description comes first, even if the number is too long
  to be an amount. So among amounts with decimals, `Invoice 450012345678` is kept on a line for 45.00.
- A page whose totals agree only without its unreadable lines doesn't pass, and is left unchanged.
- A figure is a repeat if the one before it has the same amount and words, and either the one after
  it hasn't or a heading comes first. Any other extra line is unexplained, and the report gives both
  counts.
- Rule 4 holds for repeats. If taking out either of two would do, or the footer's count may be the
  slip, as when a last line of 0.00 is repeated, all are shown and none is removed, unless the names
  confirm just one.
- A repeat goes with its own line ending, and every other byte stays. So if that leaves a CR just
  before a blank line's LF, the two then read as one ending.
- A corrected amount has two decimals and no commas. In a column, it keeps its right edge as far as
  there's room. It's in a column if it has two or more spaces before it, of which one stays. If it
  has nothing but spaces before it, one is enough, and none need stay.
- Lines may end with LF, CR LF or CR. Those endings and descriptions that aren't UTF-8 pass through
  unchanged. So does a byte-order mark at the start of any line, which isn't part of that line.
- A footer's names are the word `names` and three whole numbers, each with an optional sign, no
  commas, and at most half the prime. Anything else after the totals makes the footer unreadable.
- 0 is a code like any other. So if a footer's count is one too high, the names confirm both that
  slip and a skipped last line of 0.00, and both are shown.
- Codes ignore capitals, so the names confirm both readings of an exchange between `Subs` and `subs`.
- After an amount is restored, the pointer is about the page as `fix` prints it, though it quotes the
  line as typed.
- If a page still doesn't pass after a correction, `fix` says "The page has been corrected, but
  doesn't pass yet", and ends with the pointer or asks for the skipped line's description.
