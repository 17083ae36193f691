// Splits a ledger into lines. It works on bytes, so descriptions can be in any encoding that
// extends ASCII.

const byte_order_mark: [u8] = [0xef, 0xbb, 0xbf]
const line_breaks = ascii_set("\r\n")

pub type Kind =
  | note    // a blank line, or a heading or remark that starts with "# "
  | footer  // a line that starts with "="
  | figure  // any other, which should end with an amount

// The offsets are into the whole ledger. The line's ending runs from `end` to `next`.
pub data Line { number: Size, start: Size, end: Size, next: Size, kind: Kind }

pub fn Line.text(self, ledger: [u8]) -> [u8] { ledger[@start..@end] }

// Lines end with LF, CR LF or CR.
pub inline fn for_each<E>(ledger: [u8], visit: fn(Line) fails E) {
  var start = skip_marks(ledger, 0), number: Size = 0
  while start < ledger.size {
    end = start + (ledger[start..].find_in(line_breaks) else ledger.size - start)
    next = end + ending_size(ledger[end..])
    number += 1
    visit(Line { number, start, end, next, kind: kind_of(ledger[start..end]) })
    start = skip_marks(ledger, next)
  }
}

// Files that were joined can have a byte-order mark above any line. If that were part of the line,
// a heading would count as a figure in one place and not in another.
fn skip_marks(ledger: [u8], from: Size) -> Size {
  var at = from
  while ledger[at..].starts_with(byte_order_mark) { at += byte_order_mark.size }
  at
}

fn ending_size(rest: [u8]) -> Size {
  if rest.starts_with("\r\n") { 2 } else { min(rest.size, 1) }
}

// The ending that the ledger's first line has, for lines that are added to it.
pub fn usual_ending(ledger: [u8]) -> [u8] {
  end = ledger.find_in(line_breaks) else return "\n"
  ledger[end..end + ending_size(ledger[end..])]
}

fn kind_of(line: [u8]) -> Kind {
  match line.trim_start() {
    [] => :note
    ['=', ..] => :footer

    // A line such as "#104 cheque 45.00" is a figure, and mustn't go unprotected.
    ['#', ..] if has_space_after_marks(line.trim_start()) => :note
    else => :figure
  }
}

fn has_space_after_marks(line: [u8]) -> Bool {
  if line.first_where(byte => byte != '#') is some(byte) { byte.is_space() } else { true }
}

// Where a figure's amount should be.
pub fn last_word(line: [u8]) -> [u8] {
  trimmed = line.trim_end()
  if trimmed.find_last_where(byte => byte.is_space()) is some(space) {
    trimmed[space + 1..]
  } else {
    trimmed
  }
}
