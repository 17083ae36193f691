// Why the pages that fix prints don't run into one another.
part of review

proof fn keeps_its_footer(repair: Repair, ledger: [u8]) {
  spec page = repair.page

  require repair.is_right(ledger)

  claim page.last.next == ledger.size or ends_between_pages(repair.output(ledger))

  if page.last.next < ledger.size {
    prove ledger[page.last.next - 1] is '\n' | '\r'
    if repair.finding.correction() is some(slip) {
      prove reading.explains(slip, items(page.text(ledger)))
      if repair.edits is [first, second] { prove repair.edits[1..] == [second] }
    }

    prove repair.output(ledger).last() == ledger[page.last.next - 1]
  }
}
