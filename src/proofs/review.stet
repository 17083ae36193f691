// Why the pages that fix prints don't run into one another.
part of review

proof fn keeps_its_footer(repair: Repair, ledger: [u8]) {
  spec page = repair.page

  require repair.is_right(ledger)

  claim page.last.next == ledger.size or ends_between_pages(repair.output(ledger))

  if page.last.next < ledger.size {
    prove ledger[page.last.next - 1] is '\n' | '\r'
    if repair.correction is not none {
      if repair.edits is [first, second] { prove repair.edits[1..] == [second] }
    }

    prove repair.output(ledger).last() == ledger[page.last.next - 1]
  }
}

proof fn passes_without_names(repair: Repair, ledger: [u8]) {
  require repair.is_right(ledger)

  spec after = items(repair.output(ledger))
  claim if repair.correction is not none { not after.is_empty() }
  claim if repair.correction is not none and repair.page.names() is none { all_pages_agree(after) }

  if repair.correction is some(explanation) and repair.page.names() is none {
    explanations.mends_the_totals(explanation, repair.page, ledger)
  }
}

proof fn removes_only_a_repeat(repair: Repair, ledger: [u8]) {
  spec page = repair.page
  spec said = items(page.text(ledger))

  require repair.is_right(ledger), if all_pages_agree(said) { repair.correction is none }

  claim repair.loses_nothing(ledger)

  if repair.correction is some(:repeated_line(at)) {
    explanation = Explanation.repeated_line(at)
    prove reading.explains(:repeated(at), said)
    explanations.mends_the_totals(explanation, page, ledger)
    reading.one_page(explanation.undone(page, ledger))
  }
}
