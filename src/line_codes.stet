// The footer's names: control totals of the lines' codes, which cover their descriptions.
import crc
import ./amount
import ./modular { Residue, congruent, subtract, times }
import ./slips
import ./totals { Cents, Totals, squared_sum, weighted_sum }

const code_count = 10_000

pub type Code = Int where 0 <= it < code_count

// The same three sums as in Totals. They have no count of their own.
pub data Names { plain: Residue, weighted: Residue, squared: Residue }

pub spec fn code_of(description: [List<u8>], cents: Cents) -> Int {
  opaque

  claim 0 <= result < 10_000

  text = description.flat_map(word => word + " ") + amount.written(cents)
  Int(crc.crc32_of(0, text.lower_ascii())) % 10_000
}

// Spacing and capitals in the description make no difference.
pub fn code(description: [u8], cents: Cents) -> Code {
  claim result == code_of(description.word_list(), cents)

  var text = List<u8>()
  for word in description.words() {
    text.extend(word)
    text.push(' ')
  }

  text.extend(amount.text(cents))
  make_small(edit text)
  Int(crc.crc32(0, text)) % code_count
}

// This saves the copy that `lower_ascii` would make of every line.
fn make_small(edit text: [u8]) {
  claim text == (old text).lower_ascii()

  for edit byte in text { byte = byte.lower_ascii() }
}

pub spec fn Names.are_sums_of(self, codes: [Int]) -> Bool {
  congruent(@plain, codes.sum())
    and congruent(@weighted, weighted_sum(codes))
    and congruent(@squared, squared_sum(codes))
}

pub fn Names.of(codes: [Residue]) -> Names {
  claim result.are_sums_of(codes)

  sums = Totals.of(codes)
  Names { plain: sums.plain, weighted: sums.weighted, squared: sums.squared }
}

// For the searches in slips.stet, which then treat each code as an amount.
pub fn Names.as_totals(self, lines: Size) -> Totals {
  Totals { lines, plain: @plain, weighted: @weighted, squared: @squared }
}

// The names of the same page, with another code at position `at`.
pub fn Names.replacing(self, at: Size, from: Residue, to: Residue) -> Names {
  sums = @as_totals(0).replacing(at, from, to)
  Names { plain: sums.plain, weighted: sums.weighted, squared: sums.squared }
}

pub proof fn after_replacing(sums: Names, codes: [Int], at: Size, from: Residue, to: Residue) {
  require sums.are_sums_of(codes), at < codes.size, codes[at] == from
  claim sums.replacing(at, from, to).are_sums_of(codes.with_item_at(at, to))

  slips.sums_after_replacing(codes, at, to)
  change = subtract(to, from)
  slips.multiply_both(at + 1, times(at + 1, change), (at + 1) * (to - from))
}
