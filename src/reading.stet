// What a ledger's text says, and what it means for it to agree. The claims about text are stated in
// these terms. Nothing here runs, and none of it calls the code that it judges.
import ./amount
import ./footer { Footer }
import ./line_codes { Names }
import ./lines { Kind, Line }
import ./slips { Slip }
import ./totals { Cents, all_agree }

part proofs/reading

// A line that counts. It holds none if it can't be read.
pub spec type Item = figure(Cents?, description: List<List<u8>>) | footer(Footer?)

pub spec fn Item.amount(self) -> Cents? {
  if self is :figure(cents, _) { cents } else { none }
}

pub spec fn Item.words(self) -> List<List<u8>> {
  if self is :figure(_, words) { words } else { [] }
}

pub const mark: [u8] = [0xef, 0xbb, 0xbf]

pub spec fn is_break(byte: u8) -> Bool { byte == '\n' or byte == '\r' }

// Blank lines don't count, so it does no harm to take CR LF for two endings.
pub spec fn items(text: [u8]) -> [Item] {
  opaque

  decreases text.size

  if text.starts_with(mark) { return items(text[mark.size..]) }
  end = text.find_where(byte => is_break(byte)) else return items_on(text)
  items_on(text[..end]) + items(text[end + 1..])
}

pub spec fn items_on(line: [u8]) -> [Item] {
  match kind_of(line) {
    :note => []
    :figure => [:figure(amount.value_of(last_word(line)), description(line))]
    :footer => [:footer(footer.footer_in(line))]
  }
}

pub spec fn kind_of(line: [u8]) -> Kind {
  opaque

  start = line.word_start(0)
  if start == line.size { return :note }
  if line[start] == '=' {
    // One word with a digit and no letter is an amount that was mistyped.
    is_amount = line.word_end(start) == last_word_end(line)
      and (any byte in line { byte.is_digit() })
      and every byte in line { not byte.is_letter() }
    return if is_amount { :figure } else { :footer }
  }

  // A heading's first word is nothing but # signs.
  if every at in start..line.word_end(start) { line[at] == '#' } { :note } else { :figure }
}

pub spec fn starts_with_equals(line: [u8]) -> Bool { line.get(line.word_start(0)) == '=' }

// How many headings come before the text's first figure or footer.
pub spec fn leading_headings(text: [u8]) -> Int {
  opaque

  decreases text.size
  claim result >= 0

  if text.starts_with(mark) { return leading_headings(text[mark.size..]) }
  end = text.find_where(byte => is_break(byte)) else text.size
  if kind_of(text[..end]) is not :note { return 0 }
  Int(text[..end].has('#')) + if end < text.size { leading_headings(text[end + 1..]) } else { 0 }
}

// Where a line ends, apart from any spaces.
pub spec fn last_word_end(line: [u8]) -> Int {
  (line.find_last_where(byte => not byte.is_space()) else -1) + 1
}

pub spec fn last_word_start(line: [u8]) -> Int {
  (line[..last_word_end(line)].find_last_where(byte => byte.is_space()) else -1) + 1
}

pub spec fn last_word(line: [u8]) -> [u8] {
  opaque

  line[last_word_start(line)..last_word_end(line)]
}

// The words before a figure's amount, which say whose it is.
pub spec fn description(line: [u8]) -> List<List<u8>> {
  opaque

  line[..last_word_start(line)].word_list()
}

// Every figure has a footer below it, and each page agrees with its totals and with any names.
pub spec fn all_pages_agree(ledger: [Item]) -> Bool {
  opaque

  decreases ledger.size

  end = ledger.find_where(item => item is :footer(_)) else return ledger.is_empty()
  totals_agree(ledger[..end + 1])
    and names_agree(ledger[..end + 1])
    and all_pages_agree(ledger[end + 1..])
}

// Everything on the page can be read, and its amounts give every total in its footer.
pub spec fn totals_agree(page: [Item]) -> Bool {
  opaque

  page.last() is some(:footer(some(expected)))
    and (every at in 0..page.size - 1 { page[at] is :figure(some(_), _) })
    and all_agree(page[..page.size - 1].map(item => cents_in(item)), expected.totals)
}

pub spec fn cents_in(item: Item) -> Cents { item.amount() else 0 }

pub spec fn names_in(page: [Item]) -> Names? {
  if page.last() is some(:footer(some(expected))) { expected.names } else { none }
}

// The codes of the lines above the page's last, which is its footer.
pub spec fn codes(page: [Item]) -> [Int] {
  opaque

  claim result.size == max(page.size - 1, 0)
  claim every at, code in result {
    code == line_codes.code_of(page[at].words(), cents_in(page[at]))
  }

  page[..max(page.size - 1, 0)].map(item => line_codes.code_of(item.words(), cents_in(item)))
}

pub spec fn names_agree(page: [Item]) -> Bool {
  if names_in(page) is some(expected) { expected.are_sums_of(codes(page)) }
}

// The page with the amounts that it had before the slip. One that can't be read counts as
// miscopied.
pub spec fn undone(slip: Slip, page: [Item]) -> [Item] {
  if not is_possible(slip, page) { return page }
  match slip {
    :miscopied(at, correct) => page.with_item_at(at, :figure(correct, page[at].words()))
    :exchanged(first, second) =>
      page.with_item_at(first, page[second]).with_item_at(second, page[first])
    :omitted(at, missing) => page[..at] + [Item.figure(missing, placeholder())] + page[at..]
    :repeated(at) => page[..at] + page[at + 1..]
  }
}

// The description of a line that's put back.
pub spec fn placeholder() -> List<List<u8>> {
  opaque

  "(omitted line)".bytes.word_list()
}

// The slip names lines above the page's last, which is its footer, and it changed their amounts.
pub spec fn is_possible(slip: Slip, page: [Item]) -> Bool {
  match slip {
    :miscopied(at, correct) => at < page.size - 1 and page[at].amount() != correct
    :exchanged(first, second) =>
      first < second < page.size - 1 and page[first].amount() != page[second].amount()
    :omitted(at, _) => at < page.size
    :repeated(at) => is_like_the_one_above(at, page)
  }
}

// The figure has the amount and the words of the one before it.
pub spec fn is_like_the_one_above(at: Int, page: [Item]) -> Bool {
  0 < at < page.size - 1 and page[at] is :figure(some(_), _) and page[at] == page[at - 1]
}

pub spec fn explains(slip: Slip, page: [Item]) -> Bool {
  is_possible(slip, page) and totals_agree(undone(slip, page))
}

// Whether it's all of one line's text.
pub spec fn is_line(text: [u8]) -> Bool {
  not text.starts_with(mark) and every byte in text { not is_break(byte) }
}

// Whether a line would start just after this text.
pub spec fn leads_to_line(text: [u8]) -> Bool {
  decreases text.size

  last = text.last() else return true
  is_break(last) or (text.ends_with(mark) and leads_to_line(text[..text.size - mark.size]))
}
