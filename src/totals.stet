// The control totals of a page's amounts.
import ./modular { Residue, add, congruent, subtract, times }

// An amount of money. Two amounts in this range never have the same remainder, which is what lets
// the totals restore one exactly.
pub type Cents = Residue

// Beyond this, sums of two line numbers would repeat modulo the prime. It's a terabyte of text.
pub const max_lines = modular.largest

// Lines are numbered from 1, and each sum is taken modulo the prime.
pub data Totals {
  lines: Size,
  plain: Residue,     // the sum of the amounts
  weighted: Residue,  // of each amount times its line's number
  squared: Residue,   // of each amount times the square of that number
}

pub table Column | label: Str {
  lines          | "lines"
  plain          | "total"
  weighted       | "weighted"
  squared        | "squared"
}

pub spec fn weighted_sum(amounts: [Int]) -> Int {
  range_list(0, amounts.size).sum(i => (i + 1) * amounts[i])
}

pub spec fn squared_sum(amounts: [Int]) -> Int {
  range_list(0, amounts.size).sum(i => (i + 1) * (i + 1) * amounts[i])
}

pub spec fn all_agree(amounts: [Int], totals: Totals) -> Bool {
  totals.lines == amounts.size
    and congruent(totals.plain, amounts.sum())
    and congruent(totals.weighted, weighted_sum(amounts))
    and congruent(totals.squared, squared_sum(amounts))
}

// The amounts give every figure of the totals but that one.
pub spec fn disagree_only_in(column: Column, amounts: [Int], totals: Totals) -> Bool {
  (totals.lines == amounts.size) == (column != :lines)
    and congruent(totals.plain, amounts.sum()) == (column != :plain)
    and congruent(totals.weighted, weighted_sum(amounts)) == (column != :weighted)
    and congruent(totals.squared, squared_sum(amounts)) == (column != :squared)
}

pub fn Totals.of(amounts: [Cents]) -> Totals {
  claim all_agree(amounts, result)

  // Working from the bottom up, each new line moves all the others down by one. That adds the plain
  // sum to the weighted one, and as (n + 1)² = n² + n + (n + 1), it adds the weighted sums from
  // before and after to the squared one. So nothing has to be multiplied.
  var plain: Residue = 0, weighted: Residue = 0, squared: Residue = 0
  for at, amount in reverse amounts {
    // These are the totals of a page that starts at `at`.
    invariant congruent(plain, amounts[at..].sum())
    invariant congruent(weighted, weighted_sum(amounts[at..]))
    invariant congruent(squared, squared_sum(amounts[at..]))

    proof sums_from_the_top(amounts[at..])

    plain = add(plain, amount)
    moved = add(weighted, plain)
    squared = add(squared, add(weighted, moved))
    weighted = moved
  }

  Totals { lines: amounts.size, plain, weighted, squared }
}

// The totals of the same page, with another amount at position `at`.
pub fn Totals.replacing(self, at: Size, from: Cents, to: Cents) -> Totals {
  change = subtract(to, from)
  moved = times(at + 1, change)
  Totals {
    lines: @lines,
    plain: add(@plain, change),
    weighted: add(@weighted, moved),
    squared: add(@squared, times(at + 1, moved)),
  }
}

spec fn differ_in(column: Column, a: Totals, b: Totals) -> Bool {
  match column {
    :lines => a.lines != b.lines
    :plain => a.plain != b.plain
    :weighted => a.weighted != b.weighted
    :squared => a.squared != b.squared
  }
}

// Returns the column in which the totals differ, if there's exactly one.
pub fn Totals.only_difference(self, other: Totals) -> Column? {
  claim every column: Column {
    (result == column) == Column.all.all(each => differ_in(each, self, other) == (each == column))
  }

  match (
    @lines == other.lines,
    @plain == other.plain,
    @weighted == other.weighted,
    @squared == other.squared,
  ) {
    (false, true, true, true) => :lines
    (true, false, true, true) => :plain
    (true, true, false, true) => :weighted
    (true, true, true, false) => :squared
    else => none
  }
}

pub proof fn sums_from_the_bottom(amounts: [Int]) {
  require amounts.size > 0

  spec n = amounts.size
  claim amounts.sum() == amounts[..n - 1].sum() + amounts[n - 1]
  claim weighted_sum(amounts) == weighted_sum(amounts[..n - 1]) + n * amounts[n - 1]
  claim squared_sum(amounts) == squared_sum(amounts[..n - 1]) + n * n * amounts[n - 1]
}

proof fn sums_from_the_top(amounts: [Int]) {
  require amounts.size > 0
  claim amounts.sum() == amounts[0] + amounts[1..].sum()
  claim weighted_sum(amounts) == weighted_sum(amounts[1..]) + amounts.sum()
  claim squared_sum(amounts)
    == squared_sum(amounts[1..]) + weighted_sum(amounts[1..]) + weighted_sum(amounts)

  n = amounts.size
  sums_from_the_bottom(amounts)
  if n > 1 {
    sums_from_the_bottom(amounts[1..])
    sums_from_the_top(amounts[..n - 1])
  }
}
