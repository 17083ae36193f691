// Splits a ledger into lines. It works on bytes, so descriptions can be in any encoding that
// extends ASCII.
import ./reading { is_break, is_line, items, leading_headings, leads_to_line }

const byte_order_mark: [u8] = [0xef, 0xbb, 0xbf]
const line_breaks = ascii_set("\r\n")

pub type Kind =
  | note    // a blank line, or a heading or remark that starts with "# "
  | footer  // a line that starts with "=", unless it's a mistyped amount
  | figure  // any other, which should end with an amount

// The offsets are into the whole ledger. The line's ending runs from `end` to `next`.
pub data Line { number: Size, start: Size, end: Size, next: Size, kind: Kind }

pub fn Line.text(self, ledger: [u8]) -> [u8] { ledger[@start..@end] }

pub spec fn Line.is_in(self, ledger: [u8]) -> Bool {
  @start <= @end <= @next <= ledger.size
    and (@end < @next or @end == ledger.size)
    and (every at in @end..@next { is_break(ledger[at]) })
    and is_line(ledger[@start..@end])
    and @kind == reading.kind_of(ledger[@start..@end])
}

// This comes before a ledger's first line.
pub const top = Line { number: 0, start: 0, end: 0, next: 0, kind: :note }

// Returns the line below this one. Lines end with LF, CR LF or CR.
pub inline fn Line.following(self, ledger: [u8]) -> Line {
  require @next < ledger.size
  claim result.is_in(ledger), @next <= result.start, @next < result.next

  // Nothing that counts is passed over.
  claim leads_to_line(ledger[@next..result.start]), items(ledger[@next..result.start]) == []
  claim leading_headings(ledger[@next..]) == leading_headings(ledger[result.start..])

  start = skip_marks(ledger, @next)
  end = start + (ledger[start..].find_in(line_breaks) else ledger.size - start)
  next = end + ending_size(ledger[end..])
  Line { number: @number + 1, start, end, next, kind: kind_of(ledger[start..end]) }
}

// Returns the headings between this line and the next figure or footer. If that's known to start at
// `end`, it isn't read again.
pub fn Line.headings_below(self, end: Size?, ledger: [u8]) -> List<Line> {
  spec count = leading_headings(ledger.slice(@next, ledger.size) else [])
  spec ends_there = if end is some(at) {
    leading_headings(ledger.slice(at, ledger.size) else []) == 0
  }

  claim if ends_there { result.size == count }

  var headings = List<Line>(), line = self
  while line.next != end and line.next < ledger.size {
    invariant headings.size + leading_headings(ledger.slice(line.next, ledger.size) else [])
      == count

    line = line.following(ledger)
    proof reading.headings_from_line(line, ledger)
    if line.kind is not :note { break }
    if line.text(ledger).has('#') { headings.push(line) }
  }

  headings
}

// Files that were joined can have a byte-order mark above any line. If that were part of the line,
// a heading would count as a figure in one place and not in another.
fn skip_marks(ledger: [u8], from: Size) -> Size {
  require from <= ledger.size
  claim from <= result <= ledger.size, not ledger[result..].starts_with(reading.mark)
  claim leads_to_line(ledger[from..result]), items(ledger[from..result]) == []
  claim leading_headings(ledger[from..]) == leading_headings(ledger[result..])

  var at = from
  while ledger[at..].starts_with(byte_order_mark) {
    proof reading.mark_says_nothing(ledger[from..at])
    at += byte_order_mark.size
  }

  at
}

fn ending_size(rest: [u8]) -> Size {
  if rest.starts_with("\r\n") { 2 } else { min(rest.size, 1) }
}

// The ending that the ledger's first line has, for lines that are added to it.
pub fn usual_ending(ledger: [u8]) -> [u8] {
  claim result.size > 0 and every byte in result { is_break(byte) }

  end = ledger.find_in(line_breaks) else return "\n"
  ledger[end..end + ending_size(ledger[end..])]
}

fn kind_of(line: [u8]) -> Kind {
  claim result == reading.kind_of(line)

  match line.trim_start() {
    [] => :note

    // That key is next to the minus sign, so "=85.00" is a figure whose amount can't be read.
    ['=', ..] => if is_number_like(line.trim()) { :figure } else { :footer }

    // A line such as "#104 cheque 45.00" is a figure, and mustn't go unprotected.
    ['#', ..] if has_space_after_marks(line.trim_start()) => :note
    else => :figure
  }
}

// It's one word, with a digit and no letter.
fn is_number_like(text: [u8]) -> Bool {
  not text.any(byte => byte.is_space() or byte.is_letter()) and text.any(byte => byte.is_digit())
}

fn has_space_after_marks(line: [u8]) -> Bool {
  if line.first_where(byte => byte != '#') is some(byte) { byte.is_space() } else { true }
}

// Where a figure's amount should be.
pub fn last_word(line: [u8]) -> [u8] {
  claim result == reading.last_word(line)

  trimmed = line.trim_end()
  if trimmed.find_last_where(byte => byte.is_space()) is some(space) {
    trimmed[space + 1..]
  } else {
    trimmed
  }
}

// The text before a figure's amount.
pub fn description(line: [u8]) -> [u8] {
  claim result.word_list() == reading.description(line)

  trimmed = line.trim_end()
  trimmed[..trimmed.size - last_word(line).size]
}
