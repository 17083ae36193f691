// Finds the copying slips that would explain why a page disagrees with its footer.
import ./modular { Residue, add, congruent, subtract, times }
import ./totals { Cents, Totals, all_agree, max_lines, squared_sum, weighted_sum }

part proofs/slips

// Positions count the typed amounts from 0, so the amount at position `at` has the weight at + 1.
pub type Slip =
  | miscopied(at: Size, correct: Cents)
  | exchanged(first: Size, second: Size)
  | omitted(at: Size, missing: Cents)  // `at` is the number of typed amounts above it
  | repeated(at: Size)

// Whether the slip could have been made on the way to these amounts, and would have changed them.
pub spec fn is_possible(slip: Slip, typed: [Int]) -> Bool {
  match slip {
    :miscopied(at, correct) => at < typed.size and typed[at] != correct
    :exchanged(first, second) => first < second < typed.size and typed[first] != typed[second]
    :omitted(at, _) => at <= typed.size
    :repeated(at) => at < typed.size
  }
}

// It takes the descriptions to tell which lines are repeats, so a search is given their positions.
pub spec fn is_allowed(slip: Slip, repeats: Set<Size>) -> Bool {
  if slip is :repeated(at) { repeats.has(at) }
}

// The amounts as they were before the slip.
pub spec fn undone(slip: Slip, typed: [Int]) -> [Int] {
  if not is_possible(slip, typed) { return typed }
  match slip {
    :miscopied(at, correct) => typed.with_item_at(at, correct)
    :exchanged(first, second) => {
      typed.with_item_at(first, typed[second]).with_item_at(second, typed[first])
    }
    :omitted(at, missing) => inserted(typed, at, missing)
    :repeated(at) => removed(typed, at)
  }
}

pub spec fn inserted(amounts: [Int], at: Int, amount: Int) -> [Int] {
  require 0 <= at <= amounts.size

  amounts[..at] + [amount] + amounts[at..]
}

pub spec fn removed(amounts: [Int], at: Int) -> [Int] {
  require 0 <= at < amounts.size

  amounts[..at] + amounts[at + 1..]
}

pub spec fn explains(slip: Slip, typed: [Int], footer: Totals) -> Bool {
  is_possible(slip, typed) and all_agree(undone(slip, typed), footer)
}

// The position of the first line that it's about.
pub spec fn Slip.top(self) -> Int {
  match self {
    :miscopied(at, _) | :exchanged(at, _) | :omitted(at, _) | :repeated(at) => at
  }
}

// They go down the page, so none comes twice.
pub spec fn are_in_order(slips: [Slip]) -> Bool {
  every later in 0..slips.size {
    every earlier in 0..later { slips[earlier].top() < slips[later].top() }
  }
}

// Returns each single slip whose correction makes all the totals agree, from the top of the page
// down.
pub fn fitting(typed: [Cents], footer: Totals, repeats: Set<Size> = Set()) -> List<Slip> {
  require typed.size <= max_lines
  claim every slip: Slip {
    result.has(slip) == (explains(slip, typed, footer) and is_allowed(slip, repeats))
  }

  claim are_in_order(result)
  claim if all_agree(typed, footer) { result.is_empty() }
  claim if result.any(slip => slip is :miscopied(_, _)) { result.size == 1 }

  gap = Gap.between(footer, Totals.of(typed))
  if footer.lines == typed.size + 1 { return find_omitted(typed, footer, gap.plain) }
  if footer.lines == typed.size - 1 { return find_repeated(typed, footer, repeats) }
  if footer.lines != typed.size { return [] }
  prove every slip: Slip { explains(slip, typed, footer) == closes(slip, typed, gap) } by {
    explaining_is_closing(slip, typed, footer, gap)
  }

  if gap.plain == 0 { return find_exchanged(typed, gap) }
  if find_miscopied(typed, gap) is some(slip) { [slip] } else { [] }
}

// What a correction has to add to each of the page's sums.
data Gap { plain: Residue, weighted: Residue, squared: Residue }

fn Gap.between(footer: Totals, page: Totals) -> Gap {
  Gap {
    plain: subtract(footer.plain, page.plain),
    weighted: subtract(footer.weighted, page.weighted),
    squared: subtract(footer.squared, page.squared),
  }
}

// An error of e on line n leaves the gaps e, n·e and n²·e. The first gives the error, the first two
// give the line, and the third confirms it.
fn find_miscopied(typed: [Cents], gap: Gap) -> Slip? {
  proved require typed.size <= max_lines, gap.plain != 0
  claim every slip: Slip { (result == slip) == closes(slip, typed, gap) }

  line = try quotient(gap.weighted, gap.plain, typed.size)
  if times(line, gap.weighted) != gap.squared { return none }
  :miscopied(line - 1, add(typed[line - 1], gap.plain))
}

// Exchanging lines m and n, whose amounts differ by d, leaves the gaps 0, (n - m)·d and
// (n² - m²)·d. Dividing the last two gives m + n, so each line has just one partner to try.
fn find_exchanged(typed: [Cents], gap: Gap) -> List<Slip> {
  proved require typed.size <= max_lines, gap.plain == 0
  claim every slip: Slip { result.has(slip) == closes(slip, typed, gap) }
  claim are_in_order(result)
  claim if gap.weighted == 0 { result.is_empty() }

  if gap.weighted == 0 {
    prove every slip: Slip { not closes(slip, typed, gap) } by { exchanges_show(slip, typed, gap) }
    return []
  }

  line_sum = quotient(gap.squared, gap.weighted, 2 * typed.size) else return []
  var found = List<Slip>()
  for first in 0..typed.size {
    invariant every slip: Slip {
      found.has(slip)
        == (closes(slip, typed, gap) and slip is :exchanged(upper, _) and upper < first)
    }

    second = line_sum - 2 - first
    if first < second < typed.size
        and times(second - first, subtract(typed[first], typed[second])) == gap.weighted {
      found.push(:exchanged(first, second))
    }
  }

  found
}

// The plain sum gives the missing amount. This puts it at the top of the page, and then moves it
// down a line at a time, adjusting the totals as it goes.
fn find_omitted(typed: [Cents], footer: Totals, missing: Cents) -> List<Slip> {
  proved require footer.lines == typed.size + 1, congruent(missing, footer.plain - typed.sum())
  claim every slip: Slip { result.has(slip) == explains(slip, typed, footer) }
  claim are_in_order(result)
  claim every slip in result { slip is :omitted(_, _) }

  prove every slip: Slip {
    if explains(slip, typed, footer) { slip is :omitted(_, amount) and amount == missing }
  }

  var found = List<Slip>(), trial = Totals.of([missing] + typed)
  for at, passed in typed {
    invariant all_agree(inserted(typed, at, missing), trial)
    invariant every slip: Slip {
      found.has(slip)
        == (explains(slip, typed, footer) and slip is :omitted(above, _) and above < at)
    }

    invariant are_in_order(found)

    if trial == footer { found.push(:omitted(at, missing)) }
    proof sums_after_moving_down(typed, at, missing)
    step = subtract(missing, passed)
    trial.weighted = add(trial.weighted, step)
    trial.squared = add(trial.squared, times(2 * at + 3, step))
  }

  if trial == footer { found.push(:omitted(typed.size, missing)) }
  found
}

// This leaves out the top line, and then each of the others in turn. Moving on a line changes just
// one of the amounts that are left.
fn find_repeated(typed: [Cents], footer: Totals, repeats: Set<Size>) -> List<Slip> {
  proved require footer.lines == typed.size - 1
  claim every slip: Slip {
    result.has(slip) == (explains(slip, typed, footer) and is_allowed(slip, repeats))
  }

  claim are_in_order(result)
  claim every slip in result { slip is :repeated(_) }

  if repeats.is_empty() { return [] }
  var found = List<Slip>(), trial = Totals.of(typed[1..])
  for at in 0..typed.size {
    invariant all_agree(removed(typed, max(at - 1, 0)), trial)
    invariant every slip: Slip {
      found.has(slip)
        == (slip is :repeated(line)
          and line < at
          and repeats.has(line)
          and explains(slip, typed, footer))
    }

    invariant are_in_order(found)

    if at > 0 {
      prove removed(typed, at) == removed(typed, at - 1).with_item_at(at - 1, typed[at - 1])
      proof after_replacing(trial, removed(typed, at - 1), at - 1, typed[at], typed[at - 1])
      trial = trial.replacing(at - 1, typed[at], typed[at - 1])
    }

    if trial == footer and repeats.has(at) { found.push(:repeated(at)) }
  }

  found
}

// Divides modulo the prime, for a quotient that has to be from 1 to `limit`. A page is short, so
// stepping through the multiples is quicker than finding an inverse.
fn quotient(dividend: Residue, divisor: Residue, limit: Size) -> Size? {
  proved require divisor != 0, limit < modular.prime
  claim if result is some(n) { 1 <= n <= limit }
  claim every n in 1..=limit { (result == n) == congruent(dividend, n * divisor) }

  var multiple: Residue = 0
  for below in 0..limit {
    invariant congruent(multiple, below * divisor)

    multiple = add(multiple, divisor)
    if multiple == dividend {
      prove every n in 1..=limit {
        if congruent(dividend, n * divisor) { n == below + 1 }
      } by {
        if n != below + 1 { modular.cancel(n - below - 1, divisor) }
      }

      return below + 1
    }
  }

  none
}
