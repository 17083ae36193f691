# Notes

## Rules that must always hold
1. A page passes only if its amounts give every total in its footer, and its lines give any names
   there. A faithful copy passes.
2. With a correct footer, any single wrong amount is located and restored to the cent, whatever the
   descriptions say.
3. Every suggested correction makes all the totals agree.
4. When several explanations fit, all are shown and the page is left unchanged. If the names confirm
   any, only those count as fitting. So `fix` never guesses:
   - whether two different descriptions changed places along with their amounts
   - which side of a heading, the title aside, a skipped line or a repeat belongs on
   - which of two repeats to take out
   - whether the slip is in the page or in one figure of its footer
   - whether a page's only line was skipped or the footer above it was typed twice
5. On a page with names, `fix` never undoes an exchange, inserts a line or removes one unless they
   confirm it.
6. Two wrong amounts never pass, and are never blamed on a single wrong amount.
7. `fix` changes no byte outside the lines that a correction names, and never changes a page that
   passes. It never rewrites a description, and never rewrites or removes a footer. It removes no
   line but a repeat, and that only if the page then passes.
8. `fix` exits with 0 only if all that it printed passes, and none of its output or report was lost.
   If a page doesn't pass, the report says what's left to do.
9. Checking a page takes time in proportion to its length, whatever the descriptions say.

## Other rules
Reading a ledger:
- Lines may end with LF, CR LF or CR, and descriptions needn't be UTF-8. A byte-order mark at the
  start of any line isn't part of that line.
- Spacing and capitals in a footer don't matter. Its names are the word `names` and three whole
  numbers, each with an optional sign, no commas, and at most half the prime. Anything else after
  the totals makes the footer unreadable.
- `seal` prints nothing unless it can seal everything, and gives no footer to a page with no
  figures.

Explaining a page:
- Pages are numbered as they come in the file.
- A page is reported and left unchanged if it has no footer or an unreadable one, or if its totals
  agree only without its unreadable lines.
- If no slip explains a page, the report gives its count and its total beside the footer's.
- Blank lines and headings may come between a footer and its double.
- 0 is a code like any other. So if a footer's count is one too high, the names confirm both that
  slip and a skipped last line of 0.00.
- Codes ignore capitals, so the names confirm both explanations of an exchange between `Subs` and
  `subs`.
- After an amount is restored, the pointer is about the page as `fix` prints it, though it quotes
  the line as typed.
- If a page still doesn't pass after a correction, `fix` says "The page has been corrected, but
  doesn't pass yet", and ends with the pointer or asks for the skipped line's description.

Correcting a page:
- An amount that can't be read is replaced only if it's plainly a copy of the right one: the same
  number with other signs (`£45`, `(85.00)`), with one character wrong, missing or extra (`4S.00`),
  or with digits run on. Otherwise the right one is added after it, so a description such as
  `Subs U12` or `Subs 2025/26` is kept.
- README.md's rule for a number that ends a description comes before that one, even if the number is
  too long to be an amount. So among amounts with decimals, `Invoice 450012345678` is kept on a line
  for 45.00.
- A figure that starts with `=` is replaced whatever the names say.
- A corrected amount has two decimals and no commas. In a column, it keeps its right edge as far as
  there's room. It's in a column if it has two or more spaces before it, of which one stays. If it
  has nothing but spaces before it, one is enough, and none need stay.
- A skipped line is put back just above the next figure or the footer.
- A repeat goes with its own line ending. If that leaves a CR just before a blank line's LF, the two
  then read as one ending.
