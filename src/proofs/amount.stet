// Why an amount reads back as it was written.
part of amount

proof fn units_only_grow(whole: [u8], size: Int) {
  require 0 <= size <= whole.size
  claim units_in(whole[..size]) <= units_in(whole)

  if size < whole.size { units_only_grow(whole[..whole.size - 1], size) }
}

proof fn units_without_commas(whole: [u8]) {
  require are_digits(whole)
  claim units_in(whole) == value_of_digits(whole, 10)
}

proof fn reads_back(cents: Cents) {
  claim value_of(written(cents)) == cents
  claim is_one_word(written(cents))

  whole = decimal(cents.abs() / 100)
  decimals = zero_padded(cents.abs() % 100, 2)
  number_reads_back(cents.abs() % 100, 2)
  units_without_commas(whole)
  cut_join(whole, '.', decimals)
}
