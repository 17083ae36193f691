// Ties the slips that are found in a page's amounts to its text.
part of findings

// What `explains` comes to, in terms of the amounts that could be read.
pub spec fn explains_amounts(slip: Slip, page: Page, said: [Item]) -> Bool {
  some(:footer(some(expected))) = said.last() else return false
  match page.unreadable {
    [] => slips.explains(slip, page.amounts, expected.totals)
      and if slip is :repeated(at) { reading.is_like_the_one_above(at, said) }
    [gap] => slip is :miscopied(at, correct)
      and at == gap
      and at <= page.amounts.size
      and totals.all_agree(slips.inserted(page.amounts, at, correct), expected.totals)
    else => false
  }
}

pub proof fn when_a_slip_explains(slip: Slip, page: Page, ledger: [u8]) {
  require page.is_in(ledger)

  spec said = items(page.text(ledger))
  claim explains(slip, said) == explains_amounts(slip, page, said)

  // Only the last line can be a footer, and no slip moves that one.
  prove every at in 0..page.figures.size { said[at] is :figure(_, _) }
  after = reading.undone(slip, said)
  if page.footer is none {
    // The page still has no footer.
    prove every at in 0..after.size { after[at] is :figure(_, _) }
  } else if page.unreadable.first() is some(gap) {
    // No slip can mend two unreadable lines, since it would have to name both.
    only_its_own_line_mends(slip, said, gap)
    if page.unreadable.size > 1 {
      // The slip would have to be on this line too.
      only_its_own_line_mends(slip, said, page.unreadable[1])
    } else if slip is :miscopied(at, correct) and at == gap {
      whole = slips.inserted(page.amounts, at, correct)
      prove every i in 0..whole.size { after[i] is :figure(some(cents), _) and cents == whole[i] }
      reading.with_amounts(after, whole)
    }
  } else {
    with_every_amount(slip, said, page.amounts)
  }
}

proof fn with_every_amount(slip: Slip, said: [Item], amounts: [Cents]) {
  require said.size == amounts.size + 1, every at, cents in amounts { said[at].amount() == cents }
  claim explains(slip, said)
    == (said[amounts.size] is :footer(some(expected))
      and slips.explains(slip, amounts, expected.totals)
      and if slip is :repeated(at) { reading.is_like_the_one_above(at, said) })

  if slip is :repeated(at) and not reading.is_like_the_one_above(at, said) { return }
  prove reading.is_possible(slip, said) == slips.is_possible(slip, amounts)

  after = reading.undone(slip, said)
  whole = slips.undone(slip, amounts)
  prove after.size == whole.size + 1 and after[whole.size] == said[amounts.size]
  prove every i in 0..whole.size { after[i] is :figure(some(cents), _) and cents == whole[i] }
}

proof fn only_its_own_line_mends(slip: Slip, said: [Item], gap: Int) {
  require 0 <= gap < said.size - 1, said[gap] is :figure(none, _)
  require every at in 0..said.size - 1 { said[at] is :figure(_, _) }
  claim if explains(slip, said) { slip is :miscopied(at, _) and at == gap }
}

// Whatever is put on one line, the page still disagrees.
proof fn two_errors_remain(
  said: [Item],
  original: [Cents],
  first: Int,
  second: Int,
  at: Int,
  item: Item,
) {
  require is_retyped_from(said, original), 0 <= first < second < original.size <= max_lines
  require 0 <= at < original.size, item is :figure(_, _)
  require every i, cents in original {
    said[i] is :figure(_, _) and (said[i].amount() != cents) == (i == first or i == second)
  }

  spec after = said.with_item_at(at, item)
  claim not totals_agree(after)

  // Any wrong number can stand in for an amount that can't be read.
  spec a = if said[first] is :figure(some(cents), _) {
    cents
  } else {
    modular.add(original[first], 1)
  }

  spec b = if said[second] is :figure(some(cents), _) {
    cents
  } else {
    modular.add(original[second], 1)
  }

  spec c = if item is :figure(some(cents), _) { cents } else { 0 }
  spec halfway = original.with_item_at(first, a)
  spec typed = halfway.with_item_at(second, b)
  spec whole = typed.with_item_at(at, c)
  reading.with_amounts(after, whole)
  if totals_agree(after) {
    prove every i in 0..original.size { after[i] is :figure(some(cents), _) and cents == whole[i] }
    slips.sums_after_replacing(original, first, a)
    slips.sums_after_replacing(halfway, second, b)
    slips.sums_after_replacing(typed, at, c)
    verdict.two_errors_are_not_one(
      first + 1,
      a - original[first],
      second + 1,
      b - original[second],
      at + 1,
      typed[at] - c,
    )
  }
}
