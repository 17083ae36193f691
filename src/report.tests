import ./familiar { Cause }
import ./helpers { footer_for }
import ./review

type Digit = u8 where '0' <= it <= '9'
type Mistake = drop | double | swap_with_next | change(Digit)

// Returns the amount as it was mistyped, and what that slip is called.
fn mistype(printed: [u8], at: Size, mistake: Mistake) -> (List<u8>, Cause) {
  var typed = copy printed
  match mistake {
    :drop => {
      _ = typed.remove(at)
      (typed, :digit_dropped)
    }
    :double => {
      typed.insert(at, printed[at])
      (typed, :digit_doubled)
    }
    :swap_with_next => {
      if printed.get(at + 1) is some('0'..='9') { typed.swap(at, at + 1) }
      (typed, :transposed)
    }
    :change(digit) => {
      typed[at] = digit
      (typed, :digit_misread)
    }
  }
}

test "a slip in the digits is called what it was" (correct: Cents, place: u8, mistake: Mistake) {
  printed = amount.text(correct)
  digits = List.filled_by(printed.size, at => at).filter(at => printed[at].is_digit())
  (typed, made) = mistype(printed, digits[Int(place) % digits.size], mistake)
  value = amount.read(typed) else return
  if value == correct { return }

  // Two other names can be just as true, as when 5.00 is typed for 50.00 or for 5.01.
  var names = List<Cause>()
  names.push(made)
  if (typed.strip_prefix("-") else typed) == amount.text(value.abs()).bytes {
    if value == 10 * correct or correct == 10 * value { names.push(:point_moved) }
    if value == correct / 100 * 100 { names.push(:cents_dropped) }
  }

  report = review.check(concat([typed, "\n", footer_for("{printed}\n")])).report
  expect names.any(name => report.ends_with(". {name.explanation}\n"))
}
