// The line that ends a page, as in:
//
//   = lines 3  total 8.25  weighted 7.25  squared 6.75
import ./amount
import ./totals { Column, Totals }

pub fn text(totals: Totals) -> Text {
  "= " + Column.all.map(column => column_text(totals, column)).join("  ")
}

pub fn column_text(totals: Totals, column: Column) -> Text {
  value = match column {
    :lines => "{totals.lines}"
    :plain => amount.text(totals.plain)
    :weighted => amount.text(totals.weighted)
    :squared => amount.text(totals.squared)
  }

  "{column.label} {value}"
}

// Footers are retyped too, so spacing and capitals don't matter.
pub fn read(line: [u8]) -> Totals? {
  words = (try line.trim_start().strip_prefix("=")).words().list()
  if words.size != 8 { return none }
  for index, column in Column.all {
    if not words[2 * index].equals_no_case_ascii(column.label) { return none }
  }

  Totals {
    lines: try Size.of(try words[1].parse_digits(10)),
    plain: try amount.read(words[3]),
    weighted: try amount.read(words[5]),
    squared: try amount.read(words[7]),
  }
}
