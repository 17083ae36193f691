// Ties the sums that are tried to the page's text.
part of evidence

spec fn Trial.is_sound(self) -> Bool {
  @typed.are_sums_of(@codes) and every at in 0..=@codes.size {
    @gaps.has(at) == any code: Code { @expected.are_sums_of(slips.inserted(@codes, at, code)) }
  }
}

spec fn Trial.has_tried(self, at: Size) -> Bool {
  @spares.has(at) == (at < @codes.size and @expected.are_sums_of(slips.removed(@codes, at)))
}

proof fn codes_after_exchanging(first: Size, second: Size, page: Page, ledger: [u8]) {
  spec explanation = Explanation.lines_exchanged(first, second)

  require page.is_in(ledger), explanation.is_on(page)

  spec typed = reading.codes(items(page.text(ledger)))
  claim reading.codes(explanation.undone(page, ledger))
    == typed.with_item_at(first, typed[second]).with_item_at(second, typed[first])
}

// Whatever explains the totals names lines that are there.
proof fn on_the_page(page: Page, ledger: [u8]) {
  require page.is_in(ledger)

  spec said = items(page.text(ledger))
  claim every explanation: Explanation {
    if explanation.fits(page, ledger) or is_candidate(explanation, page, ledger) {
      explanation.is_on(page)
        and if explanation is :repeated_line(at) {
          repeats.has_one_too_many(page) and repeats.is_repeat(at, page, ledger)
        }
    }
  }

  pages.when_it_agrees(page, ledger)
  prove every explanation: Explanation {
    if explanation.slip() is some(slip) and reading.explains(slip, said) {
      explanation.is_on(page)
        and if explanation is :repeated_line(_) { repeats.has_one_too_many(page) }
    }
  } by {
    if explanation.slip() is some(slip) { findings.when_a_slip_explains(slip, page, ledger) }
  }
}

spec fn is_between_equals(explanation: Explanation, page: Page) -> Bool {
  explanation is :lines_exchanged(first, second)
    and page.amounts.get(first) == page.amounts.get(second)
}

// If the names disagree, an exchange that mends them is one that the search of the codes finds.
proof fn when_the_totals_agree(
  explanation: Explanation,
  expected: Names,
  page: Page,
  ledger: [u8],
) {
  spec said = items(page.text(ledger))
  spec codes = reading.codes(said)

  require page.is_in(ledger),
    page.names() == expected,
    totals_agree(said),
    not reading.names_agree(said)

  claim (is_candidate(explanation, page, ledger) and is_confirmed(explanation, page, ledger))
    == (explanation.slip() is some(slip)
      and slips.explains(slip, codes, expected.as_totals(page.figures.size))
      and is_between_equals(explanation, page))

  pages.when_it_agrees(page, ledger)
  if explanation is :lines_exchanged(first, second) and first < second < page.figures.size {
    codes_after_exchanging(first, second, page, ledger)
    prove if codes[first] == codes[second] {
      reading.codes(explanation.undone(page, ledger)) == codes
    }
  }
}
