// Why the pages that fix prints don't run into one another, and why none is harmed.
part of review

proof fn keeps_its_footer(repair: Repair, ledger: [u8]) {
  spec page = repair.page

  require repair.is_right(ledger)

  claim page.last.next == ledger.size or ends_between_pages(repair.output(ledger))

  if page.last.next < ledger.size {
    prove ledger[page.last.next - 1] is '\n' | '\r'
    if repair.correction is not none {
      if repair.edits is [first, second] { prove repair.edits[1..] == [second] }
    }

    prove repair.output(ledger).last() == ledger[page.last.next - 1]
  }
}

proof fn passes_without_names(repair: Repair, ledger: [u8]) {
  require repair.is_right(ledger)

  spec after = items(repair.output(ledger))
  claim if repair.correction is not none { not after.is_empty() }
  claim if repair.correction is not none and repair.page.names() is none { all_pages_agree(after) }

  if repair.correction is some(explanation)
      and explanation.slip() is some(slip)
      and repair.page.names() is none {
    explanations.mends_the_totals(explanation, slip, repair.page, ledger)
  }
}

proof fn removes_only_a_repeat(repair: Repair, ledger: [u8]) {
  spec page = repair.page
  spec said = items(page.text(ledger))

  require repair.is_right(ledger), if all_pages_agree(said) { repair.correction is none }

  claim repair.loses_nothing(ledger)

  if repair.correction is some(:repeated_line(at)) {
    explanation = Explanation.repeated_line(at)
    prove reading.explains(:repeated(at), said)
    explanations.mends_the_totals(explanation, :repeated(at), page, ledger)
    reading.one_page(explanation.undone(page, ledger))
  }
}

// A page is corrected only if nothing else fits that any names confirm.
proof fn is_the_only_one(other: Explanation, repair: Repair, ledger: [u8]) {
  spec page = repair.page

  require repair.is_right(ledger)

  claim if repair.correction is some(made)
      and other.fits(page, ledger)
      and (page.names() is none or is_confirmed(other, page, ledger)) {
    made.slip() == other.slip() and (made is :wrong_amount(_, _, _) or made == other)
  }

  pages.when_it_agrees(page, ledger)
  if other.slip() is some(slip) { findings.when_a_slip_explains(slip, page, ledger) }
}

proof fn follows_the_footer_above(repair: Repair, ledger: [u8]) {
  spec page = repair.page

  require repair.is_right(ledger), reading.ends_a_page(page.previous, ledger)

  claim repair.invents_nothing(ledger)
  claim page.last.next == ledger.size or reading.ends_a_page(page.last, ledger)

  prove ledger[..page.last.next] == ledger[..page.start] + page.text(ledger)
  reading.split_before_line(ledger[..page.start], page.text(ledger))
  pages.when_it_agrees(page, ledger)
  if repair.correction is some(:skipped_line(0, missing, _)) {
    is_the_only_one(:doubled_footer(missing), repair, ledger)
  }
}

proof fn crosses_no_heading(repair: Repair, ledger: [u8]) {
  spec page = repair.page
  spec said = items(page.text(ledger))

  require repair.is_right(ledger)

  claim repair.moves_nothing(ledger)

  if repair.correction is some(made) {
    prove every explanation: Explanation {
      if explanation is :skipped_line(at, missing, _)
          and reading.explains(:omitted(at, missing), said)
          and (page.names() is none or is_confirmed(explanation, page, ledger)) {
        page.heading_count(at, ledger) <= 0
      }
    } by {
      // The line would fit on both sides of the first heading.
      if explanation is :skipped_line(at, missing, _) {
        is_the_only_one(:skipped_line(at, missing, 0), repair, ledger)
        is_the_only_one(:skipped_line(at, missing, 1), repair, ledger)
      }
    }

    prove every explanation: Explanation {
      if explanation is :repeated_line(at)
          and reading.explains(:repeated(at), said)
          and (page.names() is none or is_confirmed(explanation, page, ledger))
          and said.get(at) == said.get(at + 1) {
        page.heading_count(at + 1, ledger) <= 0
      }
    } by {
      // Taking out the last of those alike would leave the same figures.
      if explanation is :repeated_line(at) and reading.explains(:repeated(at), said) {
        last = last_alike(at, said)
        prove said[..last] + said[last + 1..] == said[..at] + said[at + 1..]
        prove explanations.slip_fits(:repeated(last), page, ledger)
        prove Explanation.repeated_line(last).undone(page, ledger)
          == explanation.undone(page, ledger)
        prove is_confirmed(:repeated_line(last), page, ledger)
          == is_confirmed(explanation, page, ledger)
        is_the_only_one(explanation, repair, ledger)
        is_the_only_one(:repeated_line(last), repair, ledger)
      }
    }
  }
}

spec fn last_alike(at: Int, said: [Item]) -> Int {
  require 0 <= at < said.size
  decreases said.size - at
  claim at <= result < said.size, said.get(result + 1) != said[at]
  claim every i in at..=result { said[i] == said[at] }

  if said.get(at + 1) == said[at] { last_alike(at + 1, said) } else { at }
}
