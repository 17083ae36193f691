// Decides what to say about a page's amounts, and states what a treasurer can rely on.
import ./modular { congruent }
import ./slips { Slip, explains }
import ./totals { Cents, Column, Totals, all_agree, max_lines }

part proofs/verdict

// If just one figure of the footer disagrees, that's the suspect, since it may be the slip.
pub type Verdict = agrees | disagrees(fitting: List<Slip>, suspect: Column?)

pub spec fn suggestions(verdict: Verdict) -> [Slip] {
  if verdict is :disagrees(fitting, _) { fitting } else { [] }
}

// `repeats` has the positions of the lines that may have been typed twice.
pub fn judge(typed: [Cents], footer: Totals, repeats: Set<Size> = Set()) -> Verdict {
  require typed.size <= max_lines
  claim (result is :agrees) == all_agree(typed, footer)
  claim never panics

  // Every suggestion makes all the totals agree, and every slip that does so is suggested, once,
  // from the top of the page down.
  claim every slip: Slip {
    suggestions(result).has(slip)
      == (explains(slip, typed, footer) and slips.is_allowed(slip, repeats))
  }

  claim slips.are_in_order(suggestions(result))

  // A figure of the footer is suspected just when it's the only one that disagrees.
  claim every column: Column {
    (result is :disagrees(_, suspect) and suspect == column)
      == totals.disagree_only_in(column, typed, footer)
  }

  // Nothing else ever fits beside a wrong amount.
  claim every slip in suggestions(result) {
    slip is not :miscopied(_, _) or result is :disagrees([_], none)
  }

  prove every slip: Slip {
    if slip is :miscopied(_, _) and explains(slip, typed, footer) {
      Totals.of(typed).only_difference(footer) is none
    }
  } by {
    if slip is :miscopied(at, correct) { one_error_moves_two_sums(typed, footer, at, correct) }
  }

  found = slips.fitting(typed, footer, repeats)
  actual = Totals.of(typed)
  if actual == footer { :agrees } else { :disagrees(found, actual.only_difference(footer)) }
}

// Returns the amount of the one line that can't be read, which has `at` of the others above it.
// That's an omission whose place is known.
pub fn fill_in(others: [Cents], at: Size, footer: Totals) -> Cents? {
  require at <= others.size <= max_lines
  claim never panics
  claim every cents: Cents {
    (result == cents) == all_agree(slips.inserted(others, at, cents), footer)
  }

  missing = modular.subtract(footer.plain, Totals.of(others).plain)

  whole = others[..at] + [missing] + others[at..]
  if Totals.of(whole) == footer { missing } else { none }
}

// These promises hold whichever lines are repeats.
pub proof fn a_faithful_copy_passes(original: [Cents], repeats: Set<Size>) {
  require original.size <= max_lines
  claim judge(original, Totals.of(original), repeats) is :agrees
}

pub proof fn one_wrong_amount_is_restored(
  original: [Cents],
  typed: [Cents],
  at: Size,
  repeats: Set<Size>,
) {
  require at < original.size <= max_lines, typed.size == original.size
  require every i in 0..typed.size { (typed[i] != original[i]) == (i == at) }
  claim judge(typed, Totals.of(original), repeats)
    == :disagrees([:miscopied(at, original[at])], none)

  footer = Totals.of(original)
  prove explains(:miscopied(at, original[at]), typed, footer)
}

// Whichever single slip was made, it's noticed and suggested, and no other correction is applied.
pub proof fn one_slip_is_never_miscorrected(
  original: [Cents],
  typed: [Cents],
  slip: Slip,
  repeats: Set<Size>,
) {
  require typed.size <= max_lines
  require slips.is_possible(slip, typed), slips.is_allowed(slip, repeats)
  require slips.undone(slip, typed) == original
  claim suggestions(judge(typed, Totals.of(original), repeats)).has(slip)
  claim if judge(typed, Totals.of(original), repeats) is :disagrees([only], _) { only == slip }
}

// A volunteer's slip in the footer never leads to a change in a page that was copied faithfully.
pub proof fn one_slip_in_the_footer_changes_nothing(
  page: [Cents],
  footer: Totals,
  repeats: Set<Size>,
) {
  require page.size <= max_lines

  spec right = Totals.of(page)

  require Int(footer.lines != right.lines)
      + Int(footer.plain != right.plain)
      + Int(footer.weighted != right.weighted)
      + Int(footer.squared != right.squared)
    == 1

  claim judge(page, footer, repeats) is :disagrees(_, some(_))
}

// This is what the squared total is for. Without it, two errors would often look like one.
pub proof fn two_wrong_amounts_never_pass_for_fewer(
  original: [Cents],
  typed: [Cents],
  first: Size,
  second: Size,
  repeats: Set<Size>,
) {
  require first < second < original.size <= max_lines, typed.size == original.size
  require every i in 0..typed.size { (typed[i] != original[i]) == (i == first or i == second) }
  claim judge(typed, Totals.of(original), repeats) is not :agrees
  claim every slip in suggestions(judge(typed, Totals.of(original), repeats)) {
    slip is not :miscopied(_, _)
  }

  footer = Totals.of(original)
  halfway = typed.with_item_at(first, original[first])
  prove halfway.with_item_at(second, original[second]) == original
  slips.sums_after_replacing(typed, first, original[first])
  slips.sums_after_replacing(halfway, second, original[second])
  e = original[first] - typed[first]
  f = original[second] - typed[second]
  two_errors_are_not_one(first + 1, e, second + 1, f, 1, 0)
  prove every slip in suggestions(judge(typed, footer, repeats)) {
    slip is not :miscopied(_, _)
  } by {
    prove explains(slip, typed, footer)
    if slip is :miscopied(at, correct) {
      slips.sums_after_replacing(typed, at, correct)
      two_errors_are_not_one(first + 1, e, second + 1, f, at + 1, correct - typed[at])
    }
  }
}
