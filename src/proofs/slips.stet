// What each kind of slip does to the sums.
part of slips

spec fn is_gap(gap: Gap, typed: [Int], footer: Totals) -> Bool {
  congruent(gap.plain, footer.plain - typed.sum())
    and congruent(gap.weighted, footer.weighted - weighted_sum(typed))
    and congruent(gap.squared, footer.squared - squared_sum(typed))
}

// The equations that the searches solve, on a page that has as many lines as its footer says.
spec fn closes(slip: Slip, typed: [Cents], gap: Gap) -> Bool {
  if not is_possible(slip, typed) { return false }
  match slip {
    :miscopied(at, correct) => congruent(gap.plain, correct - typed[at])
      and congruent(gap.weighted, (at + 1) * gap.plain)
      and congruent(gap.squared, (at + 1) * gap.weighted)
    :exchanged(first, second) => gap.plain == 0
      and congruent(gap.weighted, (second - first) * subtract(typed[first], typed[second]))
      and congruent(gap.squared, (first + second + 2) * gap.weighted)
    :omitted(_, _) | :repeated(_) => false
  }
}

proof fn explaining_is_closing(slip: Slip, typed: [Cents], footer: Totals, gap: Gap) {
  require is_gap(gap, typed, footer), footer.lines == typed.size
  claim explains(slip, typed, footer) == closes(slip, typed, gap)

  if is_possible(slip, typed) {
    match slip {
      :miscopied(at, correct) => {
        error = correct - typed[at]
        sums_after_replacing(typed, at, correct)
        multiply_both(at + 1, gap.plain, error)
        multiply_both(at + 1, gap.weighted, (at + 1) * error)
      }
      :exchanged(first, second) => {
        difference = typed[first] - typed[second]
        sums_after_exchanging(typed, first, second)
        multiply_both(second - first, subtract(typed[first], typed[second]), difference)
        multiply_both(first + second + 2, gap.weighted, (second - first) * difference)
      }
      :omitted(_, _) | :repeated(_) => {}
    }
  }
}

pub proof fn multiply_both(factor: Int, a: Int, b: Int) {
  claim if congruent(a, b) { congruent(factor * a, factor * b) }
}

// An exchange of different amounts always moves the weighted sum.
proof fn exchanges_show(slip: Slip, typed: [Cents], gap: Gap) {
  require typed.size <= max_lines, gap.plain == 0, gap.weighted == 0
  claim not closes(slip, typed, gap)

  if closes(slip, typed, gap) and slip is :exchanged(first, second) {
    modular.cancel(second - first, subtract(typed[first], typed[second]))
  }
}

proof fn sums_after_moving_down(typed: [Int], at: Int, missing: Int) {
  require 0 <= at < typed.size

  spec before = inserted(typed, at, missing)
  spec after = inserted(typed, at + 1, missing)
  claim after.sum() == before.sum()
  claim weighted_sum(after) == weighted_sum(before) + (missing - typed[at])
  claim squared_sum(after) == squared_sum(before) + (2 * at + 3) * (missing - typed[at])

  sums_after_exchanging(before, at, at + 1)
}

proof fn sums_after_exchanging(amounts: [Int], first: Int, second: Int) {
  require 0 <= first < second < amounts.size

  spec halfway = amounts.with_item_at(first, amounts[second])
  spec after = halfway.with_item_at(second, amounts[first])
  spec change = (second - first) * (amounts[first] - amounts[second])
  claim after.sum() == amounts.sum()
  claim weighted_sum(after) == weighted_sum(amounts) + change
  claim squared_sum(after) == squared_sum(amounts) + (first + second + 2) * change

  sums_after_replacing(amounts, first, amounts[second])
  sums_after_replacing(halfway, second, amounts[first])
}

pub proof fn sums_after_replacing(amounts: [Int], at: Int, amount: Int) {
  require 0 <= at < amounts.size

  spec after = amounts.with_item_at(at, amount)
  spec change = amount - amounts[at]
  claim after.sum() == amounts.sum() + change
  claim weighted_sum(after) == weighted_sum(amounts) + (at + 1) * change
  claim squared_sum(after) == squared_sum(amounts) + (at + 1) * (at + 1) * change

  last = amounts.size - 1
  totals.sums_from_the_bottom(amounts)
  totals.sums_from_the_bottom(after)
  if at < last { sums_after_replacing(amounts[..last], at, amount) }
}

pub proof fn after_replacing(sums: Totals, amounts: [Int], at: Size, from: Cents, to: Cents) {
  require all_agree(amounts, sums), at < amounts.size, amounts[at] == from
  claim all_agree(amounts.with_item_at(at, to), sums.replacing(at, from, to))

  sums_after_replacing(amounts, at, to)
}
