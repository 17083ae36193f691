# Reviews

## 2027-01-07, after "Take out a line that was typed twice"

### What was tried
All of it was on the built program.
- 150,000 short pages with up to three slips, with names and without, against a brute-force model
  written for this review. Many had ties, zeros or the largest amounts. The footers, the kinds and
  order of the explanations, and `fix`'s output all matched.
- 6,000 ledgers with damaged bytes. None crashed, and `check` always agreed with `fix`'s exit code.
- Garbled amounts, lines that resemble headings and footers, slips at a page's end, a file cut at
  every byte, links, closed and full outputs, and the program piped into itself.
- A million lines in long pages and short, and lines of megabytes. No run took over 1.3 s.

### Bugs
One, which is minor, since the exit code is 1.

**1. An amount with no description isn't restored if it's mistyped with a leading `=`.** That key is
next to the minus sign.

    $ printf '%s\n' -85.00 240.00 62.40 | footing seal | sed 1s/-/=/ | footing fix

The right answer is that line 1 should be -85.00, in a page that still has three figures. The footer
is correct and just one amount is wrong, so SPEC.md and rule 2 in NOTES.md apply. `_85.00` is
restored, and so is `Pitch =85.00`.

The program reports two pages. It says that the first one's footer can't be read ("Retype line 1
(=85.00)"), and "corrects" the second by adding `(omitted line) -85.00`. Someone who then retypes
line 1, as they're told to, has the payment twice, and gets "no single slip explains the totals".
With the slip on the page's second line, nothing is added, but the amount isn't found either.

### For the owner to decide
Each of these was seen, and could hurt a user. They follow from rules or limits that are written
down, so they aren't counted as bugs. Unless it says otherwise, `fix` exits with 0.

1. **A footer that's typed twice can invent a payment.** If its page has one figure, as the last
   often does with `--lines`, the second footer is taken for a page whose only line was skipped.
   `printf 'Cat 9.00\n' | footing seal | sed '$p' | footing fix` prints `Cat 9.00` and
   `(omitted line) 9.00`. With names the line is added too, but the exit code is 1.
2. **The repeat that's removed can be a real payment under the next heading,** even with names. Seal
   `# Week 1`, `Referee -35.00`, `# Week 2`, `Referee -35.00`, and type week 1's fee twice. `fix`
   leaves two fees in week 1 and none in week 2. The ticket asks for the last one to go.
3. **Without names, a real payment can be removed in place of a stray line.** If `Ann 5.00`,
   `Ann 5.00` is typed with `Dan 5.00` after it, `fix` removes one of Ann's and keeps Dan's.
4. **Whole pages can be lost or doubled unnoticed,** even with names. A file that's cut off after
   any footer passes, and so does one with a page pasted twice.
5. **Without names, lines exchanged across a page's end get each other's amounts.** `Bob 7.00` and
   `Cat 9.00` come back as `Cat 7.00` and `Bob 9.00`. And if a page's last line is typed below its
   footer, `fix` adds it above as well, though it then exits with 1.
6. **`seal` takes some amounts wrongly, with no warning.** `Pitch - 85.00` is sealed as income,
   `Grant 1 250.00` as 250.00, and `March 2026` as a payment. `# 104 cheque -45.00` is a heading, so
   any slip in it passes.
7. **Without names, a description's last number can be deleted** when the amount is left off.
   `Match 14.03` becomes `Match -35.00`. `Cheque 104` becomes `Cheque -45.00` if it's the page's only
   figure, or another has no decimals. Going the other way, `1 250.00` typed for `1,250.00` comes
   back as `1 1250.00`.
8. **Without names, a line in the wrong place can be corrected into another wrong order.** `Subs`
   lines of 5, 20, 5, 10, typed as 20, 5, 10, 5, come back as 10, 5, 20, 5, which passes.
9. **An omitted line can come back under the wrong heading.** The last line of `# Income` is put
   back under `# Costs`. Headings aren't covered at all, so one that's left out passes, even with
   names.
10. **A footer that's typed without its names passes any description.** Only the wording of `check`'s
    report shows it, and `fix` says nothing.

## 2027-01-07, a second look at the same code

### What was tried
This looked where the review above didn't, on the ordinary build and the released one. Its bug and
its gaps still stand.
- 24,000 slips of one keystroke, at every position of two ledgers, with names and without. None
  crashed or gave wrong amounts with exit code 0, and a second `fix` never changed anything.
- The kind of slip that's named, for 85,000 mistyped amounts, and the layout of corrections.
- Every move of one line on short pages with names, where two or three lines recur. And 480,000
  wrong descriptions, of which 52 passed, as README.md predicts.
- Lines that are joined or run together by the eye, lost footers, UTF-16, unusual spaces and control
  codes.
- Odd options and file names, non-blocking and slow pipes, a terminal, signals and `>>` on the input.
- Last words of a million odd characters, and ten million lines. No run took a second.

### Bugs
One, which only affects the layout.

**1. In a column with no descriptions, a corrected amount that fills the column is pushed out of it.**

    $ printf '%6s\n' 240.00 5.00 85.00 | footing seal | sed '1s/240.00/  2.40/' | footing fix

Line 1 should come back as `240.00` with nothing before it. NOTES.md says that a corrected amount in
a column keeps its right edge, and there's room. The program puts a space before it, so it ends one
place to the right of the others. The amount itself is right.

### For the owner to decide
These were seen too, and follow from written rules or limits. The numbers go on from the list above.
In 11 to 15, the exit code is 0.

11. **Without names, an eye that slips by a line credits the wrong person.** If `Bob 7.00`, `Cat 9.00`
    is typed as the one line `Bob 9.00`, `fix` gives `(omitted line) 7.00`, `Bob 9.00`. If `Ann 5.00`
    is typed again in place of `Bob 7.00`, it gives `Ann 7.00`, and says that a digit was misread.
    Rule 8 forbids such a guess for an exchange, but not here. Names catch both.
12. **A skipped footer can make `fix` remove a real payment,** even with names. Its page has to have
    one figure, which is like the next page's first. This prints one fee, where the paper has two:
    `printf 'Referee -35.00\n=\nReferee -35.00\nRaffle 62.40\n' | footing seal --names | sed 2d | footing fix`
13. **Gap 8 holds with names too, where just two lines recur.** With S for `Subs 5` and R for
    `Ref -35`, S R R S S S R typed as R R S S S R S comes back as R S S S R R S. On ten such lines, it
    happens to about one move in 80. README.md doesn't list this among the names' limits.
14. **Without names, a missed space or line ending spoils a description.** `Week 12 45.00` typed as
    `Week 1245.00` comes back as `Week 45.00`. (With names the 12 is deleted too, but the exit code is
    1.) `Bob 7.00 Cat 9.00` on one line gets `(omitted line) 7.00` above it, so 7.00 appears twice.
15. **`seal` covers the wrong number if another follows the amount,** with no warning. That happens
    with a running balance (`Pitch -85.00 155.00`) or a remark (`Pitch -85.00 # cheque 104`). Without
    names, any slip in the -85.00 then passes. And `# March 2026` is sealed as a payment if its first
    space is a no-break one.
16. **`fix`'s report has the line numbers of its input.** Below a line that it added or removed, a
    pointer is one line off in the file that the user goes on to edit.
17. **README.md's figure for memory holds only for longer lines.** It says that one page needs a
    little over four times the file's size. Ten million lines of `Ann 5.00` took seven times, and of
    `5`, 25 times (500 MB).
