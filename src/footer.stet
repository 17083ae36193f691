// The line that ends a page, as in:
//
//   = lines 3  total 8.25  weighted 7.25  squared 6.75
import ./amount
import ./totals { Column, Totals }

part proofs/footer

// What a footer says. Footers are retyped too, so spacing and capitals don't matter.
pub spec fn totals_in(line: [u8]) -> Totals? {
  opaque

  words = (try line[line.word_start(0)..].strip_prefix("=")).word_list()
  if words.size != 8
      or not words[0].equals_no_case_ascii("lines")
      or not words[2].equals_no_case_ascii("total")
      or not words[4].equals_no_case_ascii("weighted")
      or not words[6].equals_no_case_ascii("squared") {
    return none
  }

  Totals {
    lines: try Size.of(try words[1].parse_digits(10)),
    plain: try amount.value_of(words[3]),
    weighted: try amount.value_of(words[5]),
    squared: try amount.value_of(words[7]),
  }
}

pub fn text(totals: Totals) -> Text {
  claim totals_in(result) == totals
  claim result.starts_with("=") and not result.has('\n') and not result.has('\r')

  proof reads_back(
    totals,
    amount.text(totals.plain),
    amount.text(totals.weighted),
    amount.text(totals.squared),
  )
  "= " + Column.all.map(column => column_text(totals, column)).join("  ")
}

pub fn column_text(totals: Totals, column: Column) -> Text {
  value = match column {
    :lines => "{totals.lines}"
    :plain => amount.text(totals.plain)
    :weighted => amount.text(totals.weighted)
    :squared => amount.text(totals.squared)
  }

  "{column.label} {value}"
}

pub fn read(line: [u8]) -> Totals? {
  claim result == totals_in(line)

  words = (try line.trim_start().strip_prefix("=")).words().list()
  if words.size != 8 { return none }
  for index, column in Column.all {
    if not words[2 * index].equals_no_case_ascii(column.label) { return none }
  }

  Totals {
    lines: try Size.of(try words[1].parse_digits(10)),
    plain: try amount.read(words[3]),
    weighted: try amount.read(words[5]),
    squared: try amount.read(words[7]),
  }
}
