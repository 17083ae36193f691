// The line that ends a page, as in:
//
//   = lines 3  total 8.25  weighted 7.25  squared 6.75
//   = lines 3  total 21.00  weighted 46.00  squared 114.00  names 15652 28281 61245
import ./amount
import ./line_codes { Names }
import ./modular { Residue }
import ./totals { Column, Totals }

part proofs/footer

pub data Footer { totals: Totals, names: Names? = none }

// What a footer says. Footers are retyped too, so spacing and capitals don't matter.
pub spec fn footer_in(line: [u8]) -> Footer? {
  opaque

  words = (try line[line.word_start(0)..].strip_prefix("=")).word_list()
  if words.size is not 8 | 12
      or not words[0].equals_no_case_ascii("lines")
      or not words[2].equals_no_case_ascii("total")
      or not words[4].equals_no_case_ascii("weighted")
      or not words[6].equals_no_case_ascii("squared") {
    return none
  }

  totals = Totals {
    lines: try Size.of(try words[1].parse_digits(10)),
    plain: try amount.value_of(words[3]),
    weighted: try amount.value_of(words[5]),
    squared: try amount.value_of(words[7]),
  }

  if words.size == 8 { return Footer { totals } }
  if not words[8].equals_no_case_ascii("names") { return none }
  Footer {
    totals,
    names: Names {
      plain: try Residue.of(try parsed_int(words[9])),
      weighted: try Residue.of(try parsed_int(words[10])),
      squared: try Residue.of(try parsed_int(words[11])),
    },
  }
}

pub fn text(footer: Footer) -> Text {
  claim footer_in(result) == footer
  claim result.starts_with("=") and not result.has('\n') and not result.has('\r')

  totals = footer.totals
  proof reads_back(
    footer,
    amount.text(totals.plain),
    amount.text(totals.weighted),
    amount.text(totals.squared),
  )
  line = "= " + Column.all.map(column => column_text(totals, column)).join("  ")
  sums = footer.names else return line
  "{line}  names {sums.plain} {sums.weighted} {sums.squared}"
}

pub fn column_text(totals: Totals, column: Column) -> Text {
  value = match column {
    :lines => "{totals.lines}"
    :plain => amount.text(totals.plain)
    :weighted => amount.text(totals.weighted)
    :squared => amount.text(totals.squared)
  }

  "{column.label} {value}"
}

pub fn read(line: [u8]) -> Footer? {
  claim result == footer_in(line)

  words = (try line.trim_start().strip_prefix("=")).words().list()
  if words.size is not 8 | 12 { return none }
  for index, column in Column.all {
    if not words[2 * index].equals_no_case_ascii(column.label) { return none }
  }

  totals = Totals {
    lines: try Size.of(try words[1].parse_digits(10)),
    plain: try amount.read(words[3]),
    weighted: try amount.read(words[5]),
    squared: try amount.read(words[7]),
  }

  if words.size == 8 { return Footer { totals } }
  if not words[8].equals_no_case_ascii("names") { return none }
  Footer {
    totals,
    names: Names {
      plain: try read_sum(words[9]),
      weighted: try read_sum(words[10]),
      squared: try read_sum(words[11]),
    },
  }
}

// On a long page, a sum wraps around the prime and can be negative.
fn read_sum(word: [u8]) -> Residue? { Residue.of(try word.to_int()) }
