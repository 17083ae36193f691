// Amounts as people type them, such as 45, -12.5 and 1,250.00.
import ./modular { largest }
import ./totals { Cents }

part proofs/amount

// What a word is worth: a sign if any, whole units, and perhaps a point with one or two decimals.
pub spec fn value_of(word: [u8]) -> Cents? {
  opaque

  unsigned = if word.first() is some('-' | '+') { word[1..] } else { word }
  (whole, fraction) = unsigned.cut('.')
  decimals = fraction else "0".bytes
  if not (is_whole(whole) and 1 <= decimals.size <= 2 and are_digits(decimals)) { return none }
  cents = 100 * units_in(whole)
    + value_of_digits(decimals, 10) * if decimals.size == 1 { 10 } else { 1 }
  if cents > largest { none } else if word[0] == '-' { -cents } else { cents }
}

spec fn are_digits(bytes: [u8]) -> Bool {
  every byte in bytes { '0' <= byte <= '9' }
}

// Either it's all digits, or there's a comma before each group of three.
spec fn is_whole(whole: [u8]) -> Bool {
  whole.size > 0 and whole[0] != ',' and every at, byte in whole {
    if whole.has(',') and (whole.size - at) % 4 == 0 { byte == ',' } else { '0' <= byte <= '9' }
  }
}

spec fn units_in(whole: [u8]) -> Int {
  claim result >= 0

  last = whole.last() else return 0
  before = units_in(whole[..whole.size - 1])
  if last == ',' { before } else { 10 * before + digit_of(last) }
}

// Returns none for anything else, including an amount that's too large.
pub fn read(word: [u8]) -> Cents? {
  claim result == value_of(word)

  is_negative = word.first() == '-'
  (whole, fraction) = (if is_negative or word.first() == '+' { word[1..] } else { word }).cut('.')
  cents = try read_whole(whole) * 100 + try read_fraction(fraction)
  Cents.of(if is_negative { -cents } else { cents })
}

// Commas have to mark off thousands, so that a decimal comma, as in 12,50, isn't taken for 1250.
fn read_whole(digits: [u8]) -> Cents? {
  claim (result is not none) == (is_whole(digits) and units_in(digits) <= largest)
  claim if result is some(units) { units == units_in(digits) }

  if digits.is_empty() { return none }
  has_commas = digits.has(',')
  var whole: Cents = 0
  for at, byte in digits {
    invariant whole == units_in(digits[..at])
    invariant at == 0 or digits[0] != ','

    proof units_only_grow(digits, at + 1)
    if has_commas and (digits.size - at) % 4 == 0 {
      if byte != ',' or at == 0 { return none }
    } else {
      whole = try Cents.of(whole * 10 + try digit(byte))
    }
  }

  whole
}

fn read_fraction(fraction: [u8]?) -> Int? {
  digits = fraction else return 0
  match digits {
    [tenths] => try digit(tenths) * 10
    [tenths, hundredths] => try digit(tenths) * 10 + try digit(hundredths)
    else => none
  }
}

fn digit(byte: u8) -> Int? {
  if byte.is_digit() { Int(byte - '0') } else { none }
}

// It can't be split, or taken for the start of a heading, a footer or a byte-order mark.
pub spec fn is_one_word(text: [u8]) -> Bool {
  text.size > 0 and every byte in text { byte is '0'..='9' | '-' | '.' }
}

pub spec fn written(cents: Cents) -> [u8] {
  opaque

  unsigned = decimal(cents.abs() / 100) + ['.'] + zero_padded(cents.abs() % 100, 2)
  if cents < 0 { ['-'] + unsigned } else { unsigned }
}

pub fn text(cents: Cents) -> Text {
  claim result == written(cents)
  claim value_of(result) == cents
  claim is_one_word(result)

  proof reads_back(cents)
  sign = if cents < 0 { "-" } else { "" }
  "{sign}{cents.abs() / 100}.{cents.abs() % 100 / 10}{cents.abs() % 10}"
}
