# Notes

## Open questions
- **When two amounts have changed places, did their descriptions move too?** The totals cover only
  the amounts, so they can't tell. SPEC.md speaks of exchanged lines, so whole lines are moved back,
  which never parts an amount from the description that it was typed with. The report asks the
  reader to compare both lines with the paper.
- **Is a line that's omitted from a run of equal amounts one explanation, or several?** The figures
  come out the same wherever it goes, but it matters whose payment is missing. So each place counts
  as an explanation, and the page is left unchanged.

## Rules that must always hold
1. A page passes only if its amounts give every total in its footer, and a faithful copy passes.
2. With a correct footer, any single wrong amount is located and restored to the cent.
3. Every suggested correction makes all the totals agree.
4. When several explanations fit, all are shown and the page is left unchanged.
5. Two wrong amounts never pass, and are never blamed on a single wrong amount.
6. Nothing that was typed is changed, apart from the lines that a correction names.
7. Checking a page takes time in proportion to its length.
