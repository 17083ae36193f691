// Whether a restored amount replaces the line's last word, or goes after it.
import ./helpers { fixed_line, footer_for, good }
import ./review { fix }
import ./seal

test "the same number with other signs is a copy of the amount" {
  expect is_copy_of(each("£45", "$45.00", "-€45.0", "£-45", "(45.00)", "45-", "−45", "–45"), -4500)
}

test "a word with one slip in it is a copy of the amount" {
  expect is_copy_of(
    each("l250.75", "1,2S0.75", "-1250,75", "1250/75", "1,25.75", "1,2500.75", "+1250.755"),
    125_075,
  )
  expect is_copy_of(each(".40", "O.40", "04000000000000000"), 40)
}

test "a word that's in doubt isn't a copy" {
  expect not is_copy_of(each("U15", "1G", "A15.00", "$5.00", "£5.00", "1-5", "1S.O0", "#15"), 1500)
  expect not is_copy_of(each("20260312001", "1500/26", ".0", "⚽15.00"), 1500)
}

test "an amount that can't be read is restored" {
  fixed = fix(
    good.replace(
      "-2.50",
      each("-2.5O", "-2,50", "-2.500", "2.50-", "$2.50", "-25000000000000000000", ""),
    )
  )
  expect fixed.ledger.words().list() == good.bytes.words().list()
  expect fixed.all_agree
  expect fixed.report.ends_with("should be -2.50. It's garbled or was left out.\n")
}

test "a plain copy of the amount is replaced, and any other last word is kept" {
  fixed = fix("""
    Ann 5.00
    Subs £45
    = lines 2  total 50.00  weighted 95.00  squared 185.00
    Ann 5.00
    Pitch (85.00)
    = lines 2  total -80.00  weighted -165.00  squared -335.00
    Ann 5.00
    Subs     4S.00
    = lines 2  total 50.00  weighted 95.00  squared 185.00
    Ann 5.00
    Subs U12
    = lines 2  total 50.00  weighted 95.00  squared 185.00
    Ann 5.00
    Subs 2025/26
    = lines 2  total 50.00  weighted 95.00  squared 185.00
    Ann 5.00
    Referee
    = lines 2  total -30.00  weighted -65.00  squared -135.00

    """)

  expect fixed.all_agree
  expect fixed.ledger.utf8_lossy() == """
    Ann 5.00
    Subs 45.00
    = lines 2  total 50.00  weighted 95.00  squared 185.00
    Ann 5.00
    Pitch -85.00
    = lines 2  total -80.00  weighted -165.00  squared -335.00
    Ann 5.00
    Subs     45.00
    = lines 2  total 50.00  weighted 95.00  squared 185.00
    Ann 5.00
    Subs U12 45.00
    = lines 2  total 50.00  weighted 95.00  squared 185.00
    Ann 5.00
    Subs 2025/26 45.00
    = lines 2  total 50.00  weighted 95.00  squared 185.00
    Ann 5.00
    Referee -35.00
    = lines 2  total -30.00  weighted -65.00  squared -135.00

    """
}

test "a garbled zero is a slip like any other" {
  zero = "= lines 1 total 0 weighted 0 squared 0"
  expect fix("Fines O.00\n{zero}").ledger == "Fines 0.00\n{zero}".bytes
}

test "an amount that's mistyped with a leading = isn't taken for a footer" {
  sealed = """
    -85.00
    240.00
    62.40
    = lines 3  total 217.40  weighted 582.20  squared 1436.60
    240.00
    -85.00
    62.40
    = lines 3  total 217.40  weighted 257.20  squared 461.60  names 12033 28939 78687

    """

  fixed = fix(sealed.replace("-85.00", "=85.00"))
  expect fixed.ledger.utf8_lossy() == sealed and fixed.all_agree
  expect fixed.report == """
    Page 1: one slip explains the totals. The page has been corrected.
      The amount on line 1 (=85.00) should be -85.00. It's garbled or was left out.
    Page 2: one slip explains the totals. The page has been corrected.
      The amount on line 6 (=85.00) should be -85.00. It's garbled or was left out.

    """
}

test "a figure that starts with = is replaced, however unlike the amount it is" {
  typed = each("=7", "==2,5", "=-52.00 ", "=£2.50", "=2é", "=250000000000000000000")
  expect fix(good.replace("Pitch -2.50", typed)).ledger.words().list()
    == good.replace("Pitch ", "").bytes.words().list()
}

test "restoring an amount doesn't eat the description" {
  expect fix(good.replace("Pitch -2.50", "Pitch-2.50")).ledger
    == good.replace("Pitch -2.50", "Pitch-2.50 -2.50").bytes
}

test "a description that has digits in it is kept" {
  typed =
    each("Pitch 3G", "Pitch U12", "Pitch 2025/26", "Pitch #104", "Поле-2.50", "球場\u{3000}-2.50")
  expect fix(good.replace("Pitch -2.50", typed)).ledger
    == good.replace("Pitch -2.50", "{typed} -2.50").bytes
}

test "a description that ends with a small part of the amount is kept" {
  totals = "= lines 3  total 12.00  weighted 11.00  squared -7.00\n"
  fixed = fix("Ann 5.00\nRaffle week 1,\nKit -8.00\n{totals}")
  expect fixed.ledger.utf8_lossy() == "Ann 5.00\nRaffle week 1, 15.00\nKit -8.00\n{totals}"
  expect fixed.all_agree and fixed.report.contains("has been corrected")
}

test "a number that ends a description is kept when the amount is left off" {
  (typed, corrected, totals) = each(
    (
      "Ann 5.00\nCheque 104\nKit -8.00\n",
      "Ann 5.00\nCheque 104 -45.00\nKit -8.00\n",
      "= lines 3  total -48.00  weighted -109.00  squared -247.00\n",
    ),
    (
      "Raffle week 3\nKit -8.5\n",
      "Raffle week 3 62.40\nKit -8.5\n",
      "= lines 2  total 53.90  weighted 45.40  squared 28.40\n",
    ),
    (
      "Ann 5.00\nSubs 46\n",
      "Ann 5.00\nSubs 46 45.00\n",
      "= lines 2  total 50.00  weighted 95.00  squared 185.00\n",
    ),
  )

  fixed = fix(typed + totals)
  expect fixed.ledger.utf8_lossy() == corrected + totals
  expect fixed.all_agree and fixed.report.contains("has been corrected")
}

test "a wrong number is replaced, unless it looks like the end of a description" {
  (above, typed, corrected) = each(
    ("Ann 5.00\n", "Raffle 6240", "Raffle 62.40"),
    ("Ann 5.00\n", "Pitch 85", "Pitch -85.50"),
    ("Ann 5.00\n", "Pitch -58", "Pitch -85.00"),
    ("Ann 5\nBob 7.50\n", "Subs 46", "Subs 45.00"),
    ("5.00\n", "46", "45.00"),
    ("", "Subs 46", "Subs 45.00"),
    ("Ann 5.00\n", "Fines 040", "Fines 0.40"),
    ("Ann 5.00\n", "Fines 0", "Fines 0.40"),
    ("Ann 5.00\n", "Ground 499999999994", "Ground 4999999999.94"),
    ("Ann 5.00\n", "Subs +46", "Subs 45.00"),
    ("Ann 5.00\n", "Subs 1,046", "Subs 45.00"),
    ("A. Lee 5\n", "Subs 46", "Subs 45.00"),
    ("5.00\n", "\u{feff}\t46", "\u{feff}\t45.00"),
  )

  sealed = seal.sealed("{above}{corrected}\n", none)
  fixed = fix(sealed.replace("{corrected}\n=", "{typed}\n="))
  expect fixed.ledger == sealed
  expect fixed.all_agree and fixed.report.contains("has been corrected")
}

test "a number that's too long to be an amount is kept, though it starts like the right one" {
  sealed = seal.sealed("Ann 5.00\nInvoice 450012345678 45.00\n", none)
  expect fix(sealed.replace("678 45.00", "678")).ledger == sealed
}

// Descriptions have only low digits, and these amounts only high ones, so neither copies the other.
type LowDigit = u8 where '0' <= it <= '5'
type HighDigit = u8 where '6' <= it <= '9'
type HighUnits = List<HighDigit> where 1 <= it.size <= 4
data HighAmount { is_debit: Bool, units: HighUnits, decimals: [HighDigit; 2] }

fn HighAmount.text(self) -> Text {
  concat([if @is_debit { "-" } else { "" }, @units, ".", @decimals]).utf8_lossy()
}

table Letter | bytes: [u8] {
  capital    | "U"
  small      | "p"
  accented   | "é"
  cyrillic   | "Ж"
  chinese    | "会"
  emoji      | "⚽"
  latin_1    | [0xe9]
}

table Mark | text: Str {
  space    | " "
  point    | "."
  comma    | ","
  dash     | "-"
  slash    | "/"
  hash     | "#"
  bracket  | "("
  pound    | "£"
  dollar   | "$"
}

type Piece = digit(LowDigit) | letter(Letter) | mark(Mark)

fn description(pieces: [Piece]) -> List<u8> {
  var text = copy "Subs ".bytes
  for piece in pieces {
    match piece {
      :digit(digit) => text.push(digit)
      :letter(letter) => text.extend(letter.bytes)
      :mark(mark) => text.extend(mark.text)
    }
  }

  copy text.trim_end()
}

test "no description is lost when its amount is left off" (
  pieces: List<Piece>,
  correct: HighAmount,
) {
  typed = description(pieces)

  // On a page of one line, a last word that reads as an amount is that line's amount.
  if amount.read(lines.last_word(typed)) is none {
    expect fixed_line(typed, correct.text()) == concat([typed, " ", correct.text()])
  }
}

test "no description is lost when the space before its amount is missed" (
  pieces: List<Piece>,
  last: Letter,
  correct: HighAmount,
) {
  typed = concat([description(pieces + [Piece.letter(last)]), correct.text()])
  expect fixed_line(typed, correct.text()) == concat([typed, " ", correct.text()])
}

type Digit = u8 where '0' <= it <= '9'
type Digits = List<Digit> where it.size <= 14
type Others = List<Cents> where it.size > 0

test "on a page of decimals, a number is lost only if it's the amount without its point or cents" (
  others: Others,
  position: u8,
  correct: Cents,
  alike: u8,
  more: Digits,
) {
  // The numbers that are likeliest to be mistaken for the amount start as it does.
  (units, pointless) = ("{correct.abs() / 100}", correct.abs().zero_pad(3))
  start = each(pointless.first_bytes(1 + Int(alike) % pointless.size), "7")
  number = concat([start, more]).utf8_lossy()
  is_amount =
    [units, pointless].any(short => { short.trim_start_chars("0") == number.trim_start_chars("0") })

  var figures = others.map(cents => "Subs {amount.text(cents)}\n")
  figures.insert(Int(position) % (others.size + 1), "Cheque {amount.text(correct)}\n")
  sealed = seal.sealed(figures.join(""), none)
  typed = sealed.replace("Cheque {amount.text(correct)}", "Cheque {number}")
  expect fix(typed).ledger
    == if amount.read(number) == correct {
      typed
    } else if is_amount {
      sealed
    } else {
      sealed.replace("Cheque", "Cheque {number}")
    }
}

type Stray = u8 where it is '!'..='~'

test "an amount with one wrong or extra character is replaced" (
  cents: Cents,
  position: u8,
  stray: Stray,
  is_extra: Bool,
) {
  correct = amount.text(cents)
  after_first_digit = 1 + Int(cents < 0)
  at = after_first_digit + Int(position) % (correct.size - after_first_digit)
  typed = concat(["Subs ", correct[..at], [u8(stray)], correct[at + Int(not is_extra)..]])
  fixed = fixed_line(typed, correct)

  // The slip may have left the amount's value as it was, and then there's nothing to correct.
  is_right = amount.read(lines.last_word(typed)) == cents
  expect fixed == if is_right { typed } else { concat(["Subs ", correct]) }
}

test "a last word that lacks two or more of the amount's characters is kept" (
  cents: Cents,
  position: u8,
  extent: u8,
) {
  digits = amount.text(cents.abs())
  start = Int(position) % (digits.size - 1)
  end = start + 2 + Int(extent) % (digits.size - start - 1)

  // The comma keeps the word from reading as an amount.
  typed = concat(["Week ", digits[..start], each("", "S", "/", "S/"), digits[end..], ","])
  expect fixed_line(typed, amount.text(cents)) == concat([typed, " ", amount.text(cents)])
}

type Neighbors = List<Cents> where it.size <= 2

test "whatever key is hit in an amount, the page comes back with the paper's amounts" (
  above: Neighbors,
  cents: Cents,
  below: Neighbors,
  has_names: Bool,
) {
  (label, is_extra) = (each("", " ", "Subs "), each(false, true))
  paper = (above + [cents] + below).map(each_one => amount.text(each_one))
  figures = paper.map(word => "{label}{word}\n")
  footer = footer_for(figures.join(""), has_names)
  correct = paper[above.size]
  for at in 0..correct.size {
    for key in u8('!')..='~' {
      var typed = copy figures
      typed[above.size] = "{label}{correct[..at]}{Char(key)}{correct[at + Int(not is_extra)..]}\n"
      fixed = fix(concat([typed.join(""), footer]))
      page = fixed.ledger.strip_suffix(footer) else panic("fix keeps the footer")
      expect page.utf8_lossy().lines().map(line => amount.read(lines.last_word(line)))
        == paper.map(word => amount.read(word))
      expect fixed.all_agree
    }
  }
}
