// Drawn slips in one line's amount, and what fix leaves of that line.
import ./review
import ./seal

// Returns what fix makes of the typed line, on a page whose only amount is `correct`.
fn fixed_line(typed: [u8], correct: Str) -> List<u8> {
  footer = seal.sealed("{correct}\n", none).strip_prefix(correct) else panic("seal keeps the line")
  fixed = review.fix(concat([typed, footer])).ledger
  copy (fixed.strip_suffix(footer) else panic("fix keeps the footer"))
}

// Descriptions have only low digits, and these amounts only high ones, so neither copies the other.
type LowDigit = u8 where '0' <= it <= '5'
type HighDigit = u8 where '6' <= it <= '9'
type HighUnits = List<HighDigit> where 1 <= it.size <= 4
data HighAmount { is_debit: Bool, units: HighUnits, decimals: [HighDigit; 2] }

fn HighAmount.text(self) -> Text {
  concat([if @is_debit { "-" } else { "" }, @units, ".", @decimals]).utf8_lossy()
}

table Letter | bytes: [u8] {
  capital    | "U"
  small      | "p"
  accented   | "é"
  cyrillic   | "Ж"
  chinese    | "会"
  emoji      | "⚽"
  latin_1    | [0xe9]
}

table Mark | text: Str {
  space    | " "
  point    | "."
  comma    | ","
  dash     | "-"
  slash    | "/"
  hash     | "#"
  bracket  | "("
  pound    | "£"
  dollar   | "$"
}

type Piece = digit(LowDigit) | letter(Letter) | mark(Mark)

fn description(pieces: [Piece]) -> List<u8> {
  var text = copy "Subs ".bytes
  for piece in pieces {
    match piece {
      :digit(digit) => text.push(digit)
      :letter(letter) => text.extend(letter.bytes)
      :mark(mark) => text.extend(mark.text)
    }
  }

  copy text.trim_end()
}

test "no description is lost when its amount is left off" (
  pieces: List<Piece>,
  correct: HighAmount,
) {
  typed = description(pieces)

  // A last word that reads as an amount is the line's amount, as NOTES.md says.
  if amount.read(lines.last_word(typed)) is none {
    expect fixed_line(typed, correct.text()) == concat([typed, " ", correct.text()])
  }
}

test "no description is lost when the space before its amount is missed" (
  pieces: List<Piece>,
  last: Letter,
  correct: HighAmount,
) {
  typed = concat([description(pieces + [Piece.letter(last)]), correct.text()])
  expect fixed_line(typed, correct.text()) == concat([typed, " ", correct.text()])
}

type Stray = u8 where it is '!'..='~'

test "an amount with one wrong or extra character is replaced" (
  cents: Cents,
  place: u8,
  stray: Stray,
  is_extra: Bool,
) {
  correct = amount.text(cents)
  after_first_digit = 1 + Int(cents < 0)
  at = after_first_digit + Int(place) % (correct.size - after_first_digit)
  typed = concat(["Subs ", correct[..at], [u8(stray)], correct[at + Int(not is_extra)..]])
  fixed = fixed_line(typed, correct)

  // The slip may have left the amount's value as it was, and then there's nothing to correct.
  is_right = amount.read(lines.last_word(typed)) == cents
  expect fixed == if is_right { typed } else { concat(["Subs ", correct]) }
}
