// What each kind of edit does to the meaning of a line, and of its page.
part of corrections

proof fn about_the_last_word(line: [u8]) {
  require reading.kind_of(line) is :figure

  spec start = last_word_start(line)
  spec end = last_word_end(line)
  claim 0 <= start < end <= line.size, line.word_start(0) <= start
  claim last_word_end(line[..end]) == end, last_word_start(line[..end]) == start
  claim reading.last_word(line) == line[start..end],
    reading.last_word(line[..end]) == line[start..end]
}

proof fn ends_with_word(before: [u8], word: [u8], after: [u8]) {
  require before.is_empty() or before[before.size - 1].is_space()
  require amount.is_one_word(word), every byte in after { byte.is_space() }
  claim reading.last_word(before + word + after) == word
  claim reading.description(before + word + after) == before.word_list()

  prove last_word_start(before + word + after) == before.size
}

// The words that are left before a new amount.
proof fn kept_words(line: [u8], kept: Int) {
  require 0 <= kept <= line.size
  claim if kept == last_word_end(line) { line[..kept].word_list() == line.word_list() }
  claim if kept <= last_word_start(line)
      and every at in kept..last_word_start(line) { line[at] == ' ' } {
    line[..kept].word_list() == reading.description(line)
  }

  if kept == last_word_end(line) { reading.spaces_add_no_words(line[..kept], line[kept..]) }
  if kept <= last_word_start(line) and every at in kept..last_word_start(line) { line[at] == ' ' } {
    reading.spaces_add_no_words(line[..kept], line[kept..last_word_start(line)])
  }
}

// The line keeps its first `kept` bytes, and any spaces at its end.
proof fn with_new_amount(line: [u8], kept: Int, spaces: Int, word: [u8]) {
  require is_line(line), reading.kind_of(line) is :figure, amount.is_one_word(word)
  require 0 <= kept <= last_word_end(line)
  require kept == 0 or line[kept - 1].is_space() or (kept == last_word_end(line) and spaces > 0)
  require kept <= last_word_start(line) or not reading.starts_with_equals(line)

  spec changed = line[..kept] + (repeated_byte(' ', spaces) + word) + line[last_word_end(line)..]
  claim is_line(changed),
    items_on(changed) == [Item.figure(amount.value_of(word), line[..kept].word_list())]

  before = line[..kept] + repeated_byte(' ', spaces)
  after = line[last_word_end(line)..]
  ends_with_word(before, word, after)
  reading.spaces_add_no_words(line[..kept], repeated_byte(' ', spaces))
  prove changed[before.size] == word[0]
  prove changed[kept] < 128
  start = line.word_start(0)
  if start < kept {
    prove kept == line.size or line[kept - 1].is_space() or line[kept].is_space()
    prove line.word_end(start) <= kept
  }
}

proof fn omitted_line_reads_back(word: [u8], ending: [u8]) {
  require amount.is_one_word(word), ending.size > 0, every byte in ending { is_break(byte) }

  spec line = "(omitted line) " + word
  claim items(line + ending) == [Item.figure(amount.value_of(word), reading.placeholder())],
    leads_to_line(line + ending)

  ends_with_word("(omitted line) ", word, [])
  reading.spaces_add_no_words("(omitted line)", " ")
  prove reading.kind_of(line) is :figure
  reading.split_after_line(line, ending)
  reading.endings_say_nothing(ending)
}

spec fn changed_line(change: Edit, line: Line, ledger: [u8]) -> [u8] {
  require line.start <= change.start <= change.end <= line.end <= ledger.size

  ledger[line.start..change.start] + change.text + ledger[change.end..line.end]
}

spec fn with_amount(line: Line, cents: Cents, placement: Placement, ledger: [u8]) -> Item {
  text = ledger.slice(line.start, line.end) else []
  :figure(cents, if placement is :instead { reading.description(text) } else { text.word_list() })
}

// The edit stays within the line, which then says this.
spec fn leaves_line(change: Edit, line: Line, item: Item, ledger: [u8]) -> Bool {
  line.start <= change.start <= change.end <= line.end <= ledger.size
    and is_line(changed_line(change, line, ledger))
    and items_on(changed_line(change, line, ledger)) == [item]
}

proof fn with_one_edit(ledger: [u8], from: Int, to: Int, change: Edit) {
  require 0 <= from <= change.start <= change.end <= to <= ledger.size
  claim are_in_order([change], from, to)
  claim edited(ledger, from, to, [change])
    == ledger[from..change.start] + change.text + ledger[change.end..to]
}

proof fn after_rewriting(page: Page, ledger: [u8], at: Size, change: Edit, item: Item) {
  require page.is_in(ledger),
    at < page.figures.size,
    leaves_line(change, page.figures[at], item, ledger)
  claim are_in_order([change], page.start, page.last.next)
  claim items(edited(ledger, page.start, page.last.next, [change]))
    == items(page.text(ledger)).with_item_at(at, item)

  line = page.figures[at]
  (above, below) = (ledger[page.start..line.start], ledger[line.end..page.last.next])
  with_one_edit(ledger, page.start, page.last.next, change)
  prove page.text(ledger) == above + ledger[line.start..line.end] + below
  reading.split_around_line(above, ledger[line.start..line.end], below)
  reading.split_around_line(above, changed_line(change, line, ledger), below)
}

proof fn after_inserting(
  page: Page,
  ledger: [u8],
  at: Size,
  line: Line,
  change: Edit,
  cents: Cents,
) {
  require page.is_in(ledger),
    pages.has_figures_above(line, at, page.start, ledger),
    line.next <= page.last.next
  require change.start == change.end == line.start
  require items(change.text) == [Item.figure(cents, reading.placeholder())],
    leads_to_line(change.text)

  spec said = items(page.text(ledger))
  claim are_in_order([change], page.start, page.last.next), at <= said.size
  claim items(edited(ledger, page.start, page.last.next, [change]))
    == said[..at] + [Item.figure(cents, reading.placeholder())] + said[at..]

  (above, below) = (ledger[page.start..line.start], ledger[line.start..page.last.next])
  reading.split_before_line(above, below)
  reading.split_before_line(above, change.text + below)
}

proof fn after_removing(page: Page, ledger: [u8], at: Size, change: Edit) {
  require page.is_in(ledger), at < page.figures.size, change.text.is_empty()
  require change.start == page.figures[at].start, change.end == page.figures[at].next

  spec said = items(page.text(ledger))
  claim are_in_order([change], page.start, page.last.next)
  claim items(edited(ledger, page.start, page.last.next, [change])) == said[..at] + said[at + 1..]

  line = page.figures[at]
  (above, below) = (ledger[page.start..line.start], ledger[line.next..page.last.next])
  (text, ending) = (ledger[line.start..line.end], ledger[line.end..line.next])
  with_one_edit(ledger, page.start, page.last.next, change)
  prove page.text(ledger) == above + text + (ending + below)
  reading.split_around_line(above, text, ending + below)
  reading.split_before_line(ending, below)
  reading.endings_say_nothing(ending)
  reading.split_before_line(above, below)
}

proof fn after_rewriting_two(
  page: Page,
  ledger: [u8],
  first: Size,
  second: Size,
  up: Edit,
  down: Edit,
  above_item: Item,
  below_item: Item,
) {
  require page.is_in(ledger), first < second < page.figures.size
  require leaves_line(up, page.figures[first], above_item, ledger),
    leaves_line(down, page.figures[second], below_item, ledger)

  spec said = items(page.text(ledger))
  claim are_in_order([up, down], page.start, page.last.next)
  claim items(edited(ledger, page.start, page.last.next, [up, down]))
    == said.with_item_at(first, above_item).with_item_at(second, below_item)

  (upper, lower) = (page.figures[first], page.figures[second])
  (old_upper, old_lower) = (ledger[upper.start..upper.end], ledger[lower.start..lower.end])
  (new_upper, new_lower) = (changed_line(up, upper, ledger), changed_line(down, lower, ledger))
  figures_are_in_order(page, ledger, first, second)
  above = ledger[page.start..upper.start]
  between = ledger[upper.end..lower.start]
  below = ledger[lower.end..page.last.next]
  prove ledger[page.start..lower.start] == above + old_upper + between
  prove page.text(ledger) == above + old_upper + between + old_lower + below
  with_one_edit(ledger, up.end, page.last.next, down)
  prove edited(ledger, page.start, page.last.next, [up, down])
    == above + new_upper + between + new_lower + below
  only_the_last_line_leads(above + old_upper, above + new_upper, between)
  two_lines(above, old_upper, between, old_lower, below)
  two_lines(above, new_upper, between, new_lower, below)
}

proof fn figures_are_in_order(page: Page, ledger: [u8], first: Size, second: Size) {
  require page.is_in(ledger), first < second < page.figures.size
  decreases second
  claim page.figures[first].end < page.figures[second].start

  if first < second - 1 { figures_are_in_order(page, ledger, first, second - 1) }
}

proof fn only_the_last_line_leads(above: [u8], other: [u8], below: [u8]) {
  require below.size > 0, is_break(below[0]), leads_to_line(above + below)
  decreases below.size
  claim leads_to_line(other + below)

  if not is_break(below[below.size - 1]) {
    rest = below[..below.size - 3]
    only_the_last_line_leads(above, other, rest)
  }
}

proof fn two_lines(above: [u8], upper: [u8], between: [u8], lower: [u8], below: [u8]) {
  require leads_to_line(above), is_line(upper), between.size > 0, is_break(between[0])
  require leads_to_line(above + upper + between),
    is_line(lower),
    below.is_empty() or is_break(below[0])
  claim items(above + upper + between) == items(above) + items_on(upper) + items(between)
  claim items(above + upper + between + lower + below)
    == items(above) + items_on(upper) + items(between) + items_on(lower) + items(below)

  reading.split_around_line(above, upper, between)
}
