// Names the familiar copying slip that would turn one amount into another. This only words the
// report, and has no say in what's corrected.
import ./amount
import ./totals { Cents }

const signs = ascii_set("+-")

pub table Cause | explanation: Str {
  sign_dropped  | "The minus sign was left out."
  sign_added    | "A minus sign was added."
  point_moved   | "The decimal point slipped."
  cents_dropped | "The cents were left out."
  transposed    | "Two digits changed places."
  digit_doubled | "A digit was typed twice."
  digit_added   | "An extra digit crept in."
  digit_dropped | "A digit was left out."
  digit_misread | "One digit was misread."
  wrong_line    | "The eye slipped to a neighboring line's amount."
  misread       | "The amount was misread."
}

// Where several causes would do, this returns the most specific.
pub fn cause(word: [u8], correct: Cents, neighbors: [Cents]) -> Cause {
  require amount.read(word) != correct

  typed = amount.read(word) else panic("a garbled amount has its own wording")
  if typed == -correct {
    return if typed > 0 { :sign_dropped } else { :sign_added }
  }

  if typed.sign() * correct.sign() >= 0 {
    written = word.trim_chars(signs).replace(",", "")
    if cause_as_written(written, typed.abs(), correct.abs()) is some(found) { return found }
    if cause_in_value(typed.abs(), correct.abs()) is some(found) { return found }
  }

  if neighbors.has(typed) { :wrong_line } else { :misread }
}

// A value can hide what was typed. 12.5 for 12.05 has lost a digit, but as 12.50 it looks like a
// swap. So an amount that isn't written in the usual way is first compared as it stands.
fn cause_as_written(written: [u8], typed: Cents, correct: Cents) -> Cause? {
  if written == amount.text(typed).bytes { return none }
  in_full = amount.text(correct)
  printed = if written.has('.') { in_full[..] } else { try in_full.strip_suffix(".00") }
  if written.size == printed.size and written.find('.') != printed.find('.') { return none }
  cause_in_digits(written, printed)
}

fn cause_in_value(typed: Size, correct: Size) -> Cause? {
  if without_final_zeros(typed) == without_final_zeros(correct) { return :point_moved }
  if typed == correct - correct % 100 { return :cents_dropped }

  // These are the digits as they're printed, so 0.05 has three.
  cause_in_digits(typed.zero_pad(3), correct.zero_pad(3))
}

fn cause_in_digits(typed: [u8], correct: [u8]) -> Cause? {
  if typed.size == correct.size { return cause_in_place(typed, correct) }
  if extra_digit(typed, correct) is some(at) {
    is_repeat = at > 0 and typed[at] == typed[at - 1]
    return if is_repeat { :digit_doubled } else { :digit_added }
  }

  extra_digit(correct, typed).map(_ => Cause.digit_dropped)
}

fn cause_in_place(typed: [u8], correct: [u8]) -> Cause? {
  var wrong = List<Size>()
  for at in 0..typed.size {
    if typed[at] != correct[at] { wrong.push(at) }
  }

  match wrong {
    [_] => :digit_misread
    [a, b] if typed[a] == correct[b] and typed[b] == correct[a] => :transposed
    else => none
  }
}

// The position of the digit whose removal turns `longer` into `shorter`, or the last in a run.
fn extra_digit(longer: [u8], shorter: [u8]) -> Size? {
  if longer.size != shorter.size + 1 { return none }
  var at: Size = 0
  while at < shorter.size and longer[at] == shorter[at] { at += 1 }
  if longer[at + 1..] == shorter[at..] { at } else { none }
}

fn without_final_zeros(number: Size) -> Size {
  var rest = number
  while rest != 0 and rest % 10 == 0 { rest /= 10 }
  rest
}
