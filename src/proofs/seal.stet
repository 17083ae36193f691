// Why the pages that seal prints agree.
part of seal

// It's whole pages that agree, and then this page's figures, which have no footer yet.
spec fn has_open_page(said: [Item], page: OpenPage) -> Bool {
  start = said.size - page.amounts.size
  start >= 0
    and (start == 0 or said[start - 1] is :footer(_))
    and all_pages_agree(said[..start])
    and (every item in said {
      if item is :footer(some(last)) { (last.names is not none) == page.with_names }
    })
    and (every at, cents in page.amounts { said[start + at].amount() == cents })
    and page.codes.size == (if page.with_names { page.amounts.size } else { 0 })
    and every at, code in page.codes {
      code == line_codes.code_of(said[start + at].words(), page.amounts[at])
    }
}

proof fn one_more_figure(said: [Item], before: OpenPage, figure: Item, after: OpenPage) {
  require has_open_page(said, before), after.with_names == before.with_names
  require figure is :figure(some(cents), words)
    and after.amounts == before.amounts + [cents]
    and if before.with_names {
      after.codes.size == before.codes.size + 1
        and after.codes[..before.codes.size] == before.codes
        and after.codes[before.codes.size] == line_codes.code_of(words, cents)
    } else {
      after.codes == before.codes
    }

  claim has_open_page(said + [figure], after)
}

proof fn with_footer(above: [u8], page: OpenPage, sums: Footer, line: [u8], ending: [u8]) {
  require leads_to_line(above),
    has_open_page(items(above), page),
    all_agree(page.amounts, sums.totals)
  require if sums.names is some(given) {
    page.with_names and given.are_sums_of(page.codes)
  } else {
    not page.with_names
  }

  require footer.footer_in(line) == sums,
    line.starts_with("="),
    not line.has('\n'),
    not line.has('\r')
  require ending.size > 0, every byte in ending { is_break(byte) }

  spec said = items(above + line + ending)
  claim said == items(above) + [Item.footer(sums)],
    has_open_page(said, OpenPage { with_names: page.with_names })

  prove line.word_start(0) == 0
  reading.split_around_line(above, line, ending)
  reading.endings_say_nothing(ending)
  start = items(above).size - page.amounts.size
  reading.one_page(said[start..])
  reading.with_amounts(said[start..], page.amounts)
  prove if page.with_names { reading.codes(said[start..]) == page.codes }
  reading.page_by_page(said[..start], said[start..])
}

proof fn is_in_the_ledger(ledger: [u8], end: Int) {
  require 0 <= end <= ledger.size, end == ledger.size or leads_to_line(ledger[..end])
  claim items(ledger) == items(ledger[..end]) + items(ledger[end..])

  if end < ledger.size { reading.split_before_line(ledger[..end], ledger[end..]) }
}

proof fn a_page_mark_has_no_totals(line: [u8]) {
  require line.trim() == "="
  claim footer.footer_in(line) is none
}
