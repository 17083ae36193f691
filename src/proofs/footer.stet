// Why a footer reads back as it was written.
part of footer

spec fn is_word(word: [u8]) -> Bool {
  word.size > 0 and every byte in word { not byte.is_space() }
}

spec fn column(label: [u8], value: [u8], rest: [u8]) -> [u8] { " " + label + " " + value + rest }

proof fn column_in_front(label: [u8], value: [u8], rest: [u8]) {
  require is_word(label), is_word(value), rest.is_empty() or rest[0] == ' '
  claim column(label, value, rest).word_list() == [label, value] + rest.word_list()
  claim (" " + column(label, value, rest)).word_list() == [label, value] + rest.word_list()
}

spec fn names_text(sums: Names?) -> [u8] {
  some(given) = sums else return []
  " " + column(
    "names",
    signed_decimal(given.plain),
    column(signed_decimal(given.weighted), signed_decimal(given.squared), []),
  )
}

proof fn names_read_back(sums: Names) {
  spec (plain, weighted, squared) =
    (signed_decimal(sums.plain), signed_decimal(sums.weighted), signed_decimal(sums.squared))
  claim names_text(sums).word_list() == ["names", plain, weighted, squared]
  claim parsed_int(plain) == sums.plain,
    parsed_int(weighted) == sums.weighted,
    parsed_int(squared) == sums.squared
  claim not names_text(sums).has('\n') and not names_text(sums).has('\r')

  column_in_front(weighted, squared, [])
  column_in_front("names", plain, column(weighted, squared, []))
}

proof fn reads_back(footer: Footer, plain: [u8], weighted: [u8], squared: [u8]) {
  spec totals = footer.totals

  require amount.is_one_word(plain), amount.value_of(plain) == totals.plain
  require amount.is_one_word(weighted), amount.value_of(weighted) == totals.weighted
  require amount.is_one_word(squared), amount.value_of(squared) == totals.squared

  spec count = decimal(totals.lines)
  spec fourth = " " + column("squared", squared, names_text(footer.names))
  spec third = " " + column("weighted", weighted, fourth)
  spec second = " " + column("total", plain, third)
  spec columns = column("lines", count, second)
  spec line = "=" + columns
  claim footer_in(line) == footer
  claim not line.has('\n') and not line.has('\r')

  if footer.names is some(sums) { names_read_back(sums) }
  number_reads_back(totals.lines, 0)
  column_in_front("squared", squared, names_text(footer.names))
  column_in_front("weighted", weighted, fourth)
  column_in_front("total", plain, third)
  column_in_front("lines", count, second)
  prove line.word_start(0) == 0
  prove line.strip_prefix("=") == some(columns)
}
