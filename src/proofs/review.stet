// Why the pages that fix prints don't run into one another, and why none is harmed.
part of review

proof fn keeps_its_footer(repair: Repair, ledger: [u8]) {
  spec page = repair.page

  require repair.is_right(ledger)

  claim page.last.next == ledger.size or ends_between_pages(repair.output(ledger))

  if page.last.next < ledger.size {
    prove ledger[page.last.next - 1] is '\n' | '\r'
    if repair.correction is not none {
      if repair.edits is [first, second] { prove repair.edits[1..] == [second] }
    }

    prove repair.output(ledger).last() == ledger[page.last.next - 1]
  }
}

proof fn passes_without_names(repair: Repair, ledger: [u8]) {
  require repair.is_right(ledger)

  spec after = items(repair.output(ledger))
  claim if repair.correction is not none { not after.is_empty() }
  claim if repair.correction is not none and repair.page.names() is none { all_pages_agree(after) }

  if repair.correction is some(explanation)
      and explanation.slip() is some(slip)
      and repair.page.names() is none {
    explanations.mends_the_totals(explanation, slip, repair.page, ledger)
  }
}

proof fn removes_only_a_repeat(repair: Repair, ledger: [u8]) {
  spec page = repair.page
  spec said = items(page.text(ledger))

  require repair.is_right(ledger), if all_pages_agree(said) { repair.correction is none }

  claim repair.loses_nothing(ledger)

  if repair.correction is some(:repeated_line(at)) {
    explanation = Explanation.repeated_line(at)
    prove reading.explains(:repeated(at), said)
    explanations.mends_the_totals(explanation, :repeated(at), page, ledger)
    reading.one_page(explanation.undone(page, ledger))
  }
}

proof fn follows_the_footer_above(repair: Repair, ledger: [u8]) {
  spec page = repair.page

  require repair.is_right(ledger), reading.ends_a_page(page.previous, ledger)

  claim repair.invents_nothing(ledger)
  claim page.last.next == ledger.size or reading.ends_a_page(page.last, ledger)

  prove ledger[..page.last.next] == ledger[..page.start] + page.text(ledger)
  reading.split_before_line(ledger[..page.start], page.text(ledger))
  pages.when_it_agrees(page, ledger)
}

proof fn crosses_no_heading(repair: Repair, ledger: [u8]) {
  spec page = repair.page
  spec said = items(page.text(ledger))

  require repair.is_right(ledger)

  claim repair.moves_nothing(ledger)

  if repair.correction is some(made) {
    prove every explanation: Explanation {
      if explanation.fits(page, ledger)
          and explanation is :skipped_line(_, _, _) | :repeated_line(_)
          and (page.names() is none or is_confirmed(explanation, page, ledger)) {
        explanation == made
      }
    } by {
      pages.when_it_agrees(page, ledger)
      if explanation.slip() is some(slip) { findings.when_a_slip_explains(slip, page, ledger) }
    }

    if made is :repeated_line(at) and said[at] == said[at + 1] {
      last = last_alike(at, said)
      prove said[..last] + said[last + 1..] == said[..at] + said[at + 1..]
      prove explanations.slip_fits(:repeated(last), page, ledger)
      prove Explanation.repeated_line(last).undone(page, ledger) == made.undone(page, ledger)
      prove page.names() is none or is_confirmed(made, page, ledger)
      prove page.names() is none or is_confirmed(:repeated_line(last), page, ledger)
    }
  }
}

spec fn last_alike(at: Int, said: [Item]) -> Int {
  require 0 <= at < said.size
  decreases said.size - at
  claim at <= result < said.size, said.get(result + 1) != said[at]
  claim every i in at..=result { said[i] == said[at] }

  if said.get(at + 1) == said[at] { last_alike(at + 1, said) } else { at }
}
