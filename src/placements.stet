// Decides where a restored amount goes. The line's last word is either a bad copy of that amount,
// or the end of a description whose amount was left off.
import unicode
import ./amount
import ./lines
import ./pages { Page }
import ./reading
import ./totals { Cents }

// Where the right amount goes, in relation to the line's last word.
pub type Placement = instead | after

pub fn Placement.other(self) -> Placement {
  if self is :instead { :after } else { :instead }
}

pub spec fn Placement.is_allowed_spec(self, at: Int, page: Page, ledger: [u8]) -> Bool {
  line = page.figures.get(at) else return true
  self is :instead or not reading.starts_with_equals(ledger.slice(line.start, line.end) else [])
}

// No amount goes after a word such as "=85.00", since the line would then be a footer.
pub fn Placement.is_allowed(self, at: Size, page: Page, ledger: [u8]) -> Bool {
  claim result == @is_allowed_spec(at, page, ledger)

  self is :instead or not page.figures[at].text(ledger).trim_start().starts_with("=")
}

// A placement that the names confirm overrules the likely one.
pub fn choose(
  confirmed: Placement?,
  at: Size,
  correct: Cents,
  page: Page,
  ledger: [u8],
) -> Placement {
  confirmed else likely(at, correct, page, ledger)
}

// Goes by how the last word looks, and keeps one that's in doubt.
pub fn likely(at: Size, correct: Cents, page: Page, ledger: [u8]) -> Placement {
  claim result.is_allowed_spec(at, page, ledger)
  claim if page.is_in(ledger) and result is :instead {
    resembles_amount_spec(page.last_word(at, ledger))
  }

  if not Placement.after.is_allowed(at, page, ledger) { return :instead }
  if is_left_off(at, correct, page, ledger) { return :after }
  word = lines.last_word(page.figures[at].text(ledger))
  if resembles_amount(word) and stands_for(word, correct) { :instead } else { :after }
}

// Whether a wrong amount is really the end of a description, as in "Cheque 104". The input can't
// always settle that, so it goes by how the page's other amounts are written.
fn is_left_off(at: Size, correct: Cents, page: Page, ledger: [u8]) -> Bool {
  typed = page.figures[at]
  word = lines.last_word(typed.text(ledger))
  word.all(byte => byte.is_digit())
    and not is_without_point_or_cents(word, correct)
    and word.size < typed.text(ledger).trim().size
    and page.figures.size > 1
    and page.figures.all(line => line == typed or lines.last_word(line.text(ledger)).has('.'))
}

pub spec fn resembles_amount_spec(word: [u8]) -> Bool {
  (any byte in word { byte.is_digit() })
    and not any at in 1..word.size { word[at - 1].is_letter() and word[at].is_letter() }
}

// This is the proved limit on what's deleted, whatever `stands_for` says.
fn resembles_amount(word: [u8]) -> Bool {
  claim result == resembles_amount_spec(word)

  for at in 1..word.size {
    if word[at - 1].is_letter() and word[at].is_letter() { return false }
  }

  word.any(byte => byte.is_digit())
}

// The word is a wrong number, or a garbled copy of the right one.
fn stands_for(word: [u8], correct: Cents) -> Bool {
  amount.read(word) is not none or is_copy_of(word, correct)
}

// Tells a garbled amount, such as 4S.00, from the end of a description, such as U12 or 2025/26.
// Their shapes can't settle that, so the word is compared with the amount that the totals give. A
// word that passes is deleted, so one that's in doubt mustn't pass.
fn is_copy_of(word: [u8], correct: Cents) -> Bool {
  size = correct.abs()
  unsigned = word.strip_prefix("-") else word.strip_prefix("+") else word
  is_same_number(word, size)
    or has_one_slip(unsigned.replace(",", ""), amount.text(size))
    or runs_on(unsigned, size)
}

// As in 6240 or 62, for 62.40 or -62.40.
fn is_without_point_or_cents(digits: [u8], correct: Cents) -> Bool {
  digits.parse_digits(10) is some(number)
    and (number == correct.abs() or number == correct.abs() / 100)
}

// As in £45, (85.00) or 2.50-.
fn is_same_number(word: [u8], size: Cents) -> Bool {
  amount.read(unicode.trim_where(word.utf8_lossy(), is_sign_or_space)) == size
}

fn is_sign_or_space(c: Char) -> Bool {
  c is '+' | '−' | '(' | ')'
    or unicode.category(c) is :currency_symbol | :dash_punctuation | :space_separator
}

// One byte is wrong, missing or extra, as in 4S.00 or 47.977.
fn has_one_slip(typed: [u8], printed: [u8]) -> Bool {
  before = typed.common_prefix(printed).size
  after = typed[before..].common_suffix(printed[before..]).size
  missed = printed.size - before - after
  match typed[before..typed.size - after] {
    [] => missed <= 1

    // At the front, only a letter in place of a digit counts. Anything else could be a description
    // whose space was missed, or mark a price, such as $5.00 on a line for 15.00.
    [wrong] if before == 0 => missed == 1 and wrong.is_letter()
    [_] => missed <= 1
    else => false
  }
}

// The point was missed and a key was held down, so the number is too large to read.
fn runs_on(typed: [u8], size: Cents) -> Bool {
  typed.starts_with(size.zero_pad(3)) and typed.all(byte => byte.is_digit())
}
