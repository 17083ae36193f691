# Notes

## Open questions
- **Should a footer have a stronger check?** On a page of a few recurring amounts, such as
  subscriptions, a line that's typed in the wrong place can pass (5, 20, 5, 10 typed as 10, 5, 20, 5)
  or be taken for an exchange. A hash of the amounts would catch that, but is more to retype, can't
  be checked by hand, and would change the footer.
- **Should a slip across a page's end be looked for?** If one page's last line changes places with the
  next page's first, each page has one wrong amount. `fix` corrects both and exits with 0, which leaves
  each amount beside the other's description.
- **Should amounts have to have two decimals?** Any last word that's a number is the amount. So `seal`
  counts `March 2026` as 2026.00. Requiring decimals would stop that, but would refuse `45`.
- **Should `seal` refuse an amount that may have a space in it?** It takes `Sponsor 1 250.00` for
  250.00 and `Pitch - 85.00` for 85.00, so the 1 and the minus aren't protected. Refusing them would
  also refuse `Week 1 250.00`, and a dash that's only a separator.
- **Is a line that's omitted from a run of equal amounts one explanation, or several?** The figures
  come out the same wherever it goes, but it matters whose payment is missing. So each place counts
  as an explanation, and the page is left unchanged.

## Rules that must always hold
1. A page passes only if its amounts give every total in its footer, and a faithful copy passes.
2. With a correct footer, any single wrong amount is located and restored to the cent.
3. Every suggested correction makes all the totals agree.
4. When several explanations fit, all are shown and the page is left unchanged.
5. Two wrong amounts never pass, and are never blamed on a single wrong amount.
6. Nothing that was typed is changed, apart from the lines that a correction names.
7. Checking a page takes time in proportion to its length.
8. `fix` never settles an exchange by guessing whether the descriptions moved. Both readings are
   shown, and the page is left unchanged.
9. If any of `fix`'s output or report is lost, it doesn't exit with 0.

## Other rules
- `seal` refuses a ledger that already has a footer, since sealing a copy would hide its slips. It
  prints nothing unless it can seal everything, and gives no footer to a page with no figures.
- A line's last word is its amount, so a heading such as `March 2026` needs its `# `. A line such as
  `#104 cheque 45.00` is a figure.
- Pages are checked independently, and numbered as they come in the file. Line numbers are the file's.
- A page with no footer, or an unreadable one, is reported and left unchanged. A ledger with no
  figures and no footers is refused. Spacing and capitals in a footer don't matter.
- If just one figure of a footer disagrees, a slip in the footer counts as an explanation. Footers are
  never corrected. So an omitted last line of 0.00 is reported, but isn't put back.
- An omitted line comes back as `(omitted line) 12.50`, just above the next figure or the footer.
- If one amount on a page can't be read, it's restored from the footer. It replaces the line's last
  word only if that's plainly a copy of it: the same number with other signs (`£45`, `(85.00)`), with
  one character wrong, missing or extra (`4S.00`), or with digits run on. Otherwise it's added after
  that word, so a description such as `Subs U12` or `Subs 2025/26` is kept.
- README.md's rule for a number that ends a description comes first, even if the number is too long
  to be an amount. So among amounts with decimals, `Invoice 450012345678` is kept on a line for 45.00.
- A page whose totals agree only without its unreadable lines doesn't pass, and is left unchanged.
- A line that was typed twice isn't one of the slips that are looked for. The report gives both counts.
- A corrected amount has two decimals and no commas. In a column, it keeps its right edge.
- Lines may end with LF, CR LF or CR. Those endings and descriptions that aren't UTF-8 pass through
  unchanged. So does a byte-order mark at the start of any line, which isn't part of that line.
