// Tells a garbled amount, such as 4S.00, from the end of a description, such as U12 or 2025/26.
// Their shapes can't settle that, so the word is compared with the amount that the totals give.
import unicode
import ./amount
import ./totals { Cents }

// A word that passes is deleted, so one that's in doubt mustn't pass.
pub fn is_copy_of(word: [u8], correct: Cents) -> Bool {
  size = correct.abs()
  unsigned = word.strip_prefix("-") else word.strip_prefix("+") else word
  is_same_number(word, size)
    or has_one_slip(unsigned.replace(",", ""), amount.text(size))
    or runs_on(unsigned, size)
}

// As in 6240 or 62, for 62.40 or -62.40.
pub fn is_without_point_or_cents(digits: [u8], correct: Cents) -> Bool {
  digits.parse_digits(10) is some(number)
    and (number == correct.abs() or number == correct.abs() / 100)
}

// As in £45, (85.00) or 2.50-.
fn is_same_number(word: [u8], size: Cents) -> Bool {
  amount.read(unicode.trim_where(word.utf8_lossy(), is_sign_or_space)) == size
}

fn is_sign_or_space(c: Char) -> Bool {
  c is '+' | '−' | '(' | ')'
    or unicode.category(c) is :currency_symbol | :dash_punctuation | :space_separator
}

// One byte is wrong, missing or extra, as in 4S.00 or 47.977.
fn has_one_slip(typed: [u8], printed: [u8]) -> Bool {
  before = typed.common_prefix(printed).size
  after = typed[before..].common_suffix(printed[before..]).size
  missed = printed.size - before - after
  match typed[before..typed.size - after] {
    [] => missed <= 1

    // At the front, only a letter in place of a digit counts. Anything else could be a description
    // whose space was missed, or mark a price, such as $5.00 on a line for 15.00.
    [wrong] if before == 0 => missed == 1 and wrong.is_letter()
    [_] => missed <= 1
    else => false
  }
}

// The point was missed and a key was held down, so the number is too large to read.
fn runs_on(typed: [u8], size: Cents) -> Bool {
  typed.starts_with(size.zero_pad(3)) and typed.all(byte => byte.is_digit())
}
