// Amounts as people type them, such as 45, -12.5 and 1,250.00.
import ./modular { largest }
import ./totals { Cents }

// Returns none for anything else, including an amount that's too large.
pub fn read(word: [u8]) -> Cents? {
  is_negative = word.first() == '-'
  (whole, fraction) = (if is_negative or word.first() == '+' { word[1..] } else { word }).cut('.')
  cents = try read_whole(whole) * 100 + try read_fraction(fraction)
  Cents.of(if is_negative { -cents } else { cents })
}

// Commas have to mark off thousands, so that a decimal comma, as in 12,50, isn't taken for 1250.
fn read_whole(digits: [u8]) -> Cents? {
  if digits.is_empty() { return none }
  has_commas = digits.has(',')
  var whole: Cents = 0
  for at, byte in digits {
    if has_commas and (digits.size - at) % 4 == 0 {
      if byte != ',' or at == 0 { return none }
    } else {
      whole = try Cents.of(whole * 10 + try digit(byte))
    }
  }

  whole
}

fn read_fraction(fraction: [u8]?) -> Int? {
  digits = fraction else return 0
  match digits {
    [tenths] => try digit(tenths) * 10
    [tenths, hundredths] => try digit(tenths) * 10 + try digit(hundredths)
    else => none
  }
}

fn digit(byte: u8) -> Int? {
  if byte.is_digit() { Int(byte - '0') } else { none }
}

pub fn text(cents: Cents) -> Text {
  sign = if cents < 0 { "-" } else { "" }
  "{sign}{cents.abs() / 100}.{(cents.abs() % 100).zero_pad(2)}"
}
