// What each kind of slip does to the sums.
part of slips

spec fn is_gap(gap: Gap, typed: [Int], footer: Totals) -> Bool {
  congruent(gap.plain, footer.plain - typed.sum())
    and congruent(gap.weighted, footer.weighted - weighted_sum(typed))
    and congruent(gap.squared, footer.squared - squared_sum(typed))
}

// The equations that the searches solve.
spec fn closes(slip: Slip, typed: [Int], gap: Gap) -> Bool {
  if not is_possible(slip, typed) { return false }
  match slip {
    :miscopied(at, correct) => congruent(gap.plain, correct - typed[at])
      and congruent(gap.weighted, (at + 1) * gap.plain)
      and congruent(gap.squared, (at + 1) * gap.weighted)
  }
}

proof fn explaining_is_closing(slip: Slip, typed: [Int], footer: Totals, gap: Gap) {
  require is_gap(gap, typed, footer), footer.lines == typed.size
  claim explains(slip, typed, footer) == closes(slip, typed, gap)

  :miscopied(at, correct) = slip
  if is_possible(slip, typed) {
    error = correct - typed[at]
    sums_after_replacing(typed, at, correct)
    if congruent(gap.plain, error) { modular.scale(at + 1, gap.plain - error) }
    if congruent(gap.weighted, (at + 1) * error) {
      modular.scale(at + 1, gap.weighted - (at + 1) * error)
    }
  }
}

pub proof fn sums_after_replacing(amounts: [Int], at: Int, amount: Int) {
  require 0 <= at < amounts.size

  spec after = amounts.with_item_at(at, amount)
  spec change = amount - amounts[at]
  claim after.sum() == amounts.sum() + change
  claim weighted_sum(after) == weighted_sum(amounts) + (at + 1) * change
  claim squared_sum(after) == squared_sum(amounts) + (at + 1) * (at + 1) * change

  last = amounts.size - 1
  totals.sums_from_the_bottom(amounts)
  totals.sums_from_the_bottom(after)
  if at < last {
    sums_after_replacing(amounts[..last], at, amount)
    prove after[..last] == amounts[..last].with_item_at(at, amount)
  } else {
    prove after[..last] == amounts[..last]
  }
}
