// How a ledger's meaning is made up of the meanings of its parts.
part of reading

pub proof fn no_items() { claim items([]) == [] }

proof fn split_at_break(above: [u8], byte: u8, below: [u8]) {
  require is_break(byte)
  decreases above.size
  claim items(above + [byte] + below) == items(above) + items(below)

  text = above + [byte] + below
  if above.starts_with(mark) {
    split_at_break(above[3..], byte, below)
  } else {
    prove not text.starts_with(mark)
    if above.find_where(each => is_break(each)) is some(end) {
      prove text.find_where(each => is_break(each)) == some(end)
      split_at_break(above[end + 1..], byte, below)
    }
  }
}

pub proof fn split_after_line(above: [u8], below: [u8]) {
  require below.is_empty() or is_break(below[0])
  claim items(above + below) == items(above) + items(below)

  if not below.is_empty() { split_at_break(above, below[0], below[1..]) }
}

pub proof fn split_before_line(above: [u8], below: [u8]) {
  require leads_to_line(above)
  decreases above.size
  claim items(above + below) == items(above) + items(below)

  if above.last() is some(last) {
    if is_break(last) {
      rest = above[..above.size - 1]
      split_at_break(rest, last, below)
      split_at_break(rest, last, [])
    } else {
      rest = above[..above.size - 3]
      split_before_line(rest, mark + below)
      split_before_line(rest, mark)
    }
  }
}

pub proof fn split_around_line(above: [u8], line: [u8], below: [u8]) {
  require leads_to_line(above), is_line(line), below.is_empty() or is_break(below[0])
  claim items(above + line + below) == items(above) + items_on(line) + items(below)

  split_after_line(above + line, below)
  split_before_line(above, line)
}

pub proof fn endings_say_nothing(ending: [u8]) {
  require every byte in ending { is_break(byte) }
  decreases ending.size
  claim items(ending) == []

  if not ending.is_empty() { endings_say_nothing(ending[1..]) }
}

pub proof fn still_leads_to_line(above: [u8], below: [u8]) {
  require leads_to_line(above), leads_to_line(below)
  decreases below.size
  claim leads_to_line(above + below)

  if below.last() is some(last) and not is_break(last) {
    still_leads_to_line(above, below[..below.size - 3])
  }
}

pub proof fn mark_says_nothing(above: [u8]) {
  require leads_to_line(above)
  claim leads_to_line(above + mark), items(above + mark) == items(above)

  split_before_line(above, mark)
}

// What one more line adds to the text from `start` to `from`.
pub proof fn one_more_line(ledger: [u8], start: Int, from: Int, line: Line) {
  require 0 <= start <= from <= line.start, line.is_in(ledger), leads_to_line(ledger[start..from])
  require leads_to_line(ledger[from..line.start]), items(ledger[from..line.start]) == []

  spec above = ledger[start..line.start]
  spec text = ledger[line.start..line.end]
  claim leads_to_line(above), items(above) == items(ledger[start..from])
  claim items(ledger[start..line.next]) == items(above) + items_on(text)
  claim line.next == ledger.size or leads_to_line(ledger[start..line.next])

  ending = ledger[line.end..line.next]
  split_before_line(ledger[start..from], ledger[from..line.start])
  still_leads_to_line(ledger[start..from], ledger[from..line.start])
  split_around_line(above, text, ending)
  endings_say_nothing(ending)
}

pub proof fn one_page(page: [Item]) {
  require every at in 0..page.size - 1 { page[at] is :figure(_, _) }
  claim all_pages_agree(page) == (page.is_empty() or (totals_agree(page) and names_agree(page)))
}

pub proof fn with_amounts(page: [Item], amounts: [Int]) {
  spec n = page.size - 1
  claim if totals_agree(page) {
    n >= 0 and page[n] is :footer(some(_)) and every at in 0..n { page[at] is :figure(some(_), _) }
  }

  claim if amounts.size == n
      and (every at in 0..n { page[at] is :figure(some(cents), _) and cents == amounts[at] })
      and page[n] is :footer(some(expected)) {
    totals_agree(page) == all_agree(amounts, expected.totals)
  }
}

pub proof fn page_by_page(above: [Item], below: [Item]) {
  require above.is_empty() or below.is_empty() or above[above.size - 1] is :footer(_)
  decreases above.size
  claim all_pages_agree(above + below) == (all_pages_agree(above) and all_pages_agree(below))

  if not below.is_empty() and above.find_where(item => item is :footer(_)) is some(end) {
    page_by_page(above[end + 1..], below)
  }
}

// What's added to this text starts on a new line, and on a new page.
pub spec fn ends_between_pages(text: [u8]) -> Bool {
  leads_to_line(text) and items(text).last() is none | some(:footer(_))
}

// The line is a footer, or nothing counts as far as its end.
pub spec fn ends_a_page(line: Line, ledger: [u8]) -> Bool {
  above = ledger.slice(0, line.next) else return false
  leads_to_line(above)
    and if items(above).last() is some(last) {
      last == :footer(footer.footer_in(ledger.slice(line.start, line.end) else []))
    }
}

pub proof fn one_more_page(above: [u8], page: [u8]) {
  require ends_between_pages(above)
  claim items(above + page) == items(above) + items(page)
  claim all_pages_agree(items(above + page))
    == (all_pages_agree(items(above)) and all_pages_agree(items(page)))
  claim if ends_between_pages(page) { ends_between_pages(above + page) }

  split_before_line(above, page)
  page_by_page(items(above), items(page))
  if leads_to_line(page) { still_leads_to_line(above, page) }
}

pub proof fn spaces_add_no_words(text: [u8], spaces: [u8]) {
  require every byte in spaces { byte.is_space() }
  decreases text.size
  claim (text + spaces).word_list() == text.word_list()

  start = text.word_start(0)
  if start < text.size {
    end = text.word_end(start + 1)
    spaces_add_no_words(text[end..], spaces)
  }
}

// What one line adds to the headings below it.
pub proof fn headings_from_line(line: Line, ledger: [u8]) {
  require line.is_in(ledger)

  spec text = ledger[line.start..line.end]
  claim leading_headings(ledger[line.start..])
    == if line.kind is :note {
      Int(text.has('#')) + leading_headings(ledger[line.next..])
    } else {
      0
    }

  rest = ledger[line.start..]
  prove (rest.find_where(byte => is_break(byte)) else rest.size) == text.size
  if line.end < line.next { endings_are_no_headings(ledger, line.end + 1, line.next) }
}

proof fn endings_are_no_headings(ledger: [u8], from: Int, to: Int) {
  require 0 <= from <= to <= ledger.size, every at in from..to { is_break(ledger[at]) }
  decreases to - from
  claim leading_headings(ledger[from..]) == leading_headings(ledger[to..])

  if from < to { endings_are_no_headings(ledger, from + 1, to) }
}
