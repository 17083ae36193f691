# Notes

## Rules that must always hold
1. A page passes only if its amounts give every total in its footer, and a faithful copy passes.
2. With a correct footer, any single wrong amount is located and restored to the cent.
3. Every suggested correction makes all the totals agree.
4. When several explanations fit, all are shown and the page is left unchanged.
5. Two wrong amounts never pass, and are never blamed on a single wrong amount.
6. Nothing that was typed is changed, apart from the lines that a correction names.
7. Checking a page takes time in proportion to its length.
8. `fix` never settles an exchange by guessing whether the descriptions moved. Both readings are
   shown, and the page is left unchanged. With the same descriptions, there's only one reading.
9. If any of `fix`'s output or report is lost, it doesn't exit with 0.

## Other rules
- `seal` refuses a ledger that already has a footer, since sealing a copy would hide its slips. It
  prints nothing unless it can seal everything, and gives no footer to a page with no figures.
- A line such as `#104 cheque 45.00` is a figure, and not a heading.
- Pages are numbered as they come in the file. Line numbers are the file's.
- A page with no footer, or an unreadable one, is reported and left unchanged. A ledger with no
  figures and no footers is refused. Spacing and capitals in a footer don't matter.
- If just one figure of a footer disagrees, a slip in the footer counts as an explanation. Footers are
  never corrected. So an omitted last line of 0.00 is reported, but isn't put back.
- An omitted line comes back as `(omitted line) 12.50`, just above the next figure or the footer.
- If one amount on a page can't be read, it's restored from the footer. It replaces the line's last
  word only if that's plainly a copy of it: the same number with other signs (`£45`, `(85.00)`), with
  one character wrong, missing or extra (`4S.00`), or with digits run on. Otherwise it's added after
  that word, so a description such as `Subs U12` or `Subs 2025/26` is kept.
- README.md's rule for a number that ends a description comes first, even if the number is too long
  to be an amount. So among amounts with decimals, `Invoice 450012345678` is kept on a line for 45.00.
- A page whose totals agree only without its unreadable lines doesn't pass, and is left unchanged.
- A line that was typed twice isn't one of the slips that are looked for. The report gives both counts.
- A corrected amount has two decimals and no commas. In a column, it keeps its right edge.
- Lines may end with LF, CR LF or CR. Those endings and descriptions that aren't UTF-8 pass through
  unchanged. So does a byte-order mark at the start of any line, which isn't part of that line.
