# Reviews

## 2027-01-07, after "Take out a line that was typed twice"

### What was tried
All of it was on the built program.
- 150,000 short pages with up to three slips, with names and without, against a brute-force model
  written for this review. Many had ties, zeros or the largest amounts. The footers, the kinds and
  order of the explanations, and `fix`'s output all matched.
- 6,000 ledgers with damaged bytes. None crashed, and `check` always agreed with `fix`'s exit code.
- Garbled amounts, lines that resemble headings and footers, slips at a page's end, a file cut at
  every byte, links, closed and full outputs, and the program piped into itself.
- A million lines in long pages and short, and lines of megabytes. No run took over 1.3 s.

### Bugs
One, which is minor, since the exit code is 1.

**1. An amount with no description isn't restored if it's mistyped with a leading `=`.** That key is
next to the minus sign.

    $ printf '%s\n' -85.00 240.00 62.40 | footing seal | sed 1s/-/=/ | footing fix

The right answer is that line 1 should be -85.00, in a page that still has three figures. The footer
is correct and just one amount is wrong, so SPEC.md and rule 2 in NOTES.md apply. `_85.00` is
restored, and so is `Pitch =85.00`.

The program reports two pages. It says that the first one's footer can't be read ("Retype line 1
(=85.00)"), and "corrects" the second by adding `(omitted line) -85.00`. Someone who then retypes
line 1, as they're told to, has the payment twice, and gets "no single slip explains the totals".
With the slip on the page's second line, nothing is added, but the amount isn't found either.

### For the owner to decide
Each of these was seen, and could hurt a user. They follow from rules or limits that are written
down, so they aren't counted as bugs. Unless it says otherwise, `fix` exits with 0.

1. **A footer that's typed twice can invent a payment.** If its page has one figure, as the last
   often does with `--lines`, the second footer is taken for a page whose only line was skipped.
   `printf 'Cat 9.00\n' | footing seal | sed '$p' | footing fix` prints `Cat 9.00` and
   `(omitted line) 9.00`. With names the line is added too, but the exit code is 1.
2. **The repeat that's removed can be a real payment under the next heading,** even with names. Seal
   `# Week 1`, `Referee -35.00`, `# Week 2`, `Referee -35.00`, and type week 1's fee twice. `fix`
   leaves two fees in week 1 and none in week 2. The ticket asks for the last one to go.
3. **Without names, a real payment can be removed in place of a stray line.** If `Ann 5.00`,
   `Ann 5.00` is typed with `Dan 5.00` after it, `fix` removes one of Ann's and keeps Dan's.
4. **Whole pages can be lost or doubled unnoticed,** even with names. A file that's cut off after
   any footer passes, and so does one with a page pasted twice.
5. **Without names, lines exchanged across a page's end get each other's amounts.** `Bob 7.00` and
   `Cat 9.00` come back as `Cat 7.00` and `Bob 9.00`. And if a page's last line is typed below its
   footer, `fix` adds it above as well, though it then exits with 1.
6. **`seal` takes some amounts wrongly, with no warning.** `Pitch - 85.00` is sealed as income,
   `Grant 1 250.00` as 250.00, and `March 2026` as a payment. `# 104 cheque -45.00` is a heading, so
   any slip in it passes.
7. **Without names, a description's last number can be deleted** when the amount is left off.
   `Match 14.03` becomes `Match -35.00`. `Cheque 104` becomes `Cheque -45.00` if it's the page's only
   figure, or another has no decimals. Going the other way, `1 250.00` typed for `1,250.00` comes
   back as `1 1250.00`.
8. **Without names, a line in the wrong place can be corrected into another wrong order.** `Subs`
   lines of 5, 20, 5, 10, typed as 20, 5, 10, 5, come back as 10, 5, 20, 5, which passes.
9. **An omitted line can come back under the wrong heading.** The last line of `# Income` is put
   back under `# Costs`. Headings aren't covered at all, so one that's left out passes, even with
   names.
10. **A footer that's typed without its names passes any description.** Only the wording of `check`'s
    report shows it, and `fix` says nothing.
