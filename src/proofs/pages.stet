// Ties a page's fields to its text.
part of pages

pub proof fn when_it_agrees(page: Page, ledger: [u8]) {
  require page.is_in(ledger)

  spec said = items(page.text(ledger))
  claim totals_agree(said)
    == (page.expected is some(expected)
      and page.unreadable.is_empty()
      and totals.all_agree(page.amounts, expected.totals))

  reading.with_amounts(said, page.amounts)
}

// The ledger from the page on agrees just if the page does, and what's below it does too.
pub proof fn page_and_rest(page: Page, ledger: [u8]) {
  require page.is_in(ledger), page.footer is not none or page.last.next == ledger.size

  spec said = items(page.text(ledger))
  spec below = ledger[page.last.next..]
  claim items(ledger[page.start..]) == said + items(below)
  claim all_pages_agree(said + items(below))
    == (all_pages_agree(said) and all_pages_agree(items(below)))
  claim if said.is_empty() { items(below).is_empty() and all_pages_agree(said) }

  if not below.is_empty() { reading.split_before_line(page.text(ledger), below) }
}
