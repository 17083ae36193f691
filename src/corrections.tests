// Drawn slips in one line's amount, and what fix leaves of that line.
import ./helpers { footer_for }
import ./review
import ./seal

// Returns what fix makes of the typed line, on a page whose only amount is `correct`.
fn fixed_line(typed: [u8], correct: Str) -> List<u8> {
  footer = "\n" + footer_for("{correct}\n")
  fixed = review.fix(concat([typed, footer])).ledger
  copy (fixed.strip_suffix(footer) else panic("fix keeps the footer"))
}

// Descriptions have only low digits, and these amounts only high ones, so neither copies the other.
type LowDigit = u8 where '0' <= it <= '5'
type HighDigit = u8 where '6' <= it <= '9'
type HighUnits = List<HighDigit> where 1 <= it.size <= 4
data HighAmount { is_debit: Bool, units: HighUnits, decimals: [HighDigit; 2] }

fn HighAmount.text(self) -> Text {
  concat([if @is_debit { "-" } else { "" }, @units, ".", @decimals]).utf8_lossy()
}

table Letter | bytes: [u8] {
  capital    | "U"
  small      | "p"
  accented   | "é"
  cyrillic   | "Ж"
  chinese    | "会"
  emoji      | "⚽"
  latin_1    | [0xe9]
}

table Mark | text: Str {
  space    | " "
  point    | "."
  comma    | ","
  dash     | "-"
  slash    | "/"
  hash     | "#"
  bracket  | "("
  pound    | "£"
  dollar   | "$"
}

type Piece = digit(LowDigit) | letter(Letter) | mark(Mark)

fn description(pieces: [Piece]) -> List<u8> {
  var text = copy "Subs ".bytes
  for piece in pieces {
    match piece {
      :digit(digit) => text.push(digit)
      :letter(letter) => text.extend(letter.bytes)
      :mark(mark) => text.extend(mark.text)
    }
  }

  copy text.trim_end()
}

test "no description is lost when its amount is left off" (
  pieces: List<Piece>,
  correct: HighAmount,
) {
  typed = description(pieces)

  // On a page of one line, a last word that reads as an amount is that line's amount.
  if amount.read(lines.last_word(typed)) is none {
    expect fixed_line(typed, correct.text()) == concat([typed, " ", correct.text()])
  }
}

test "no description is lost when the space before its amount is missed" (
  pieces: List<Piece>,
  last: Letter,
  correct: HighAmount,
) {
  typed = concat([description(pieces + [Piece.letter(last)]), correct.text()])
  expect fixed_line(typed, correct.text()) == concat([typed, " ", correct.text()])
}

type Digit = u8 where '0' <= it <= '9'
type Digits = List<Digit> where it.size <= 14
type Others = List<Cents> where it.size > 0

test "on a page of decimals, a number is lost only if it's the amount without its point or cents" (
  others: Others,
  place: u8,
  correct: Cents,
  alike: u8,
  more: Digits,
) {
  // The numbers that are likeliest to be mistaken for the amount start as it does.
  (units, pointless) = ("{correct.abs() / 100}", correct.abs().zero_pad(3))
  start = each(pointless.first_bytes(1 + Int(alike) % pointless.size), "7")
  number = concat([start, more]).utf8_lossy()
  is_amount =
    [units, pointless].any(short => { short.trim_start_chars("0") == number.trim_start_chars("0") })

  var figures = others.map(cents => "Subs {amount.text(cents)}\n")
  figures.insert(Int(place) % (others.size + 1), "Cheque {amount.text(correct)}\n")
  sealed = seal.sealed(figures.join(""), none)
  typed = sealed.replace("Cheque {amount.text(correct)}", "Cheque {number}")
  expect review.fix(typed).ledger
    == if amount.read(number) == correct {
      typed
    } else if is_amount {
      sealed
    } else {
      sealed.replace("Cheque", "Cheque {number}")
    }
}

type Stray = u8 where it is '!'..='~'

test "an amount with one wrong or extra character is replaced" (
  cents: Cents,
  place: u8,
  stray: Stray,
  is_extra: Bool,
) {
  correct = amount.text(cents)
  after_first_digit = 1 + Int(cents < 0)
  at = after_first_digit + Int(place) % (correct.size - after_first_digit)
  typed = concat(["Subs ", correct[..at], [u8(stray)], correct[at + Int(not is_extra)..]])
  fixed = fixed_line(typed, correct)

  // The slip may have left the amount's value as it was, and then there's nothing to correct.
  is_right = amount.read(lines.last_word(typed)) == cents
  expect fixed == if is_right { typed } else { concat(["Subs ", correct]) }
}

test "a last word that lacks two or more of the amount's characters is kept" (
  cents: Cents,
  place: u8,
  extent: u8,
) {
  digits = amount.text(cents.abs())
  start = Int(place) % (digits.size - 1)
  end = start + 2 + Int(extent) % (digits.size - start - 1)

  // The comma keeps the word from reading as an amount.
  typed = concat(["Week ", digits[..start], each("", "S", "/", "S/"), digits[end..], ","])
  expect fixed_line(typed, amount.text(cents)) == concat([typed, " ", amount.text(cents)])
}

type Neighbors = List<Cents> where it.size <= 2

test "whatever key is hit in an amount, the page comes back with the paper's amounts" (
  above: Neighbors,
  cents: Cents,
  below: Neighbors,
  has_names: Bool,
) {
  (label, is_extra) = (each("", " ", "Subs "), each(false, true))
  paper = (above + [cents] + below).map(each_one => amount.text(each_one))
  figures = paper.map(word => "{label}{word}\n")
  footer = footer_for(figures.join(""), has_names)
  correct = paper[above.size]
  for at in 0..correct.size {
    for key in u8('!')..='~' {
      var typed = copy figures
      typed[above.size] = "{label}{correct[..at]}{Char(key)}{correct[at + Int(not is_extra)..]}\n"
      fixed = review.fix(concat([typed.join(""), footer]))
      page = fixed.ledger.strip_suffix(footer) else panic("fix keeps the footer")
      expect page.utf8_lossy().lines().map(line => amount.read(lines.last_word(line)))
        == paper.map(word => amount.read(word))
      expect fixed.all_agree
    }
  }
}

type Slack = Int where 0 <= it <= 3

test "in a column that has room for both, the right amount ends where the wrong one did" (
  wrong: Cents,
  correct: Cents,
  slack: Slack,
) {
  // It takes a space before the wrong amount to show that there's a column.
  (typed, right) = (amount.text(wrong), amount.text(correct))
  width = max(typed.size + 1, right.size) + slack
  label = each("", "\u{feff}", "Subs ", "  Pitch hire ", "\t ")
  expect fixed_line(label + typed.pad_start(width), right).utf8_lossy()
    == label + right.pad_start(width)
}
