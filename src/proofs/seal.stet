// Why the pages that seal prints agree.
part of seal

// It's whole pages that agree, and then these amounts, which have no footer yet.
spec fn has_open_page(said: [Item], amounts: [Cents]) -> Bool {
  start = said.size - amounts.size
  start >= 0
    and (start == 0 or said[start - 1] is :footer(_))
    and all_pages_agree(said[..start])
    and every at, cents in amounts { said[start + at] == :figure(cents) }
}

proof fn one_more_figure(said: [Item], amounts: [Cents], cents: Cents) {
  require has_open_page(said, amounts)
  claim has_open_page(said + [Item.figure(cents)], amounts + [cents])
}

proof fn with_footer(above: [u8], amounts: [Cents], totals: Totals, line: [u8], ending: [u8]) {
  require leads_to_line(above), has_open_page(items(above), amounts), all_agree(amounts, totals)
  require footer.totals_in(line) == totals,
    line.starts_with("="),
    not line.has('\n'),
    not line.has('\r')
  require ending.size > 0, every byte in ending { is_break(byte) }

  spec said = items(above + line + ending)
  claim said == items(above) + [Item.footer(totals)], has_open_page(said, [])

  prove line.word_start(0) == 0
  reading.split_around_line(above, line, ending)
  reading.endings_say_nothing(ending)
  start = items(above).size - amounts.size
  reading.one_page(said[start..], amounts)
  reading.page_by_page(said[..start], said[start..])
}

proof fn is_in_the_ledger(ledger: [u8], end: Int) {
  require 0 <= end <= ledger.size, end == ledger.size or leads_to_line(ledger[..end])
  claim items(ledger) == items(ledger[..end]) + items(ledger[end..])

  if end < ledger.size { reading.split_before_line(ledger[..end], ledger[end..]) }
}

proof fn a_page_mark_has_no_totals(line: [u8]) {
  require line.trim() == "="
  claim footer.totals_in(line) is none
}
