// Examines a page against its footer's totals.
import ./explanations { Explanation }
import ./lines { Line }
import ./modular
import ./pages { Page }
import ./reading { Item, all_pages_agree, explains, items, totals_agree }
import ./repeats
import ./slips { Slip }
import ./totals { Cents, Totals, max_lines }
import ./verdict

part proofs/findings

pub type Finding =
  | agrees
  | explained(List<Explanation>)  // all that fit the totals, of which there's at least one
  | unexplained(footer: Totals)
  | stray_lines  // they have no amounts, and the rest agree
  | unreadable_amounts
  | unreadable_footer(Line)
  | no_footer

pub fn Finding.explanations(self) -> [Explanation] {
  if self is :explained(found) { found } else { [] }
}

// What's known of the finding that `examine` gives for a page.
pub spec fn Finding.is_about(self, page: Page, ledger: [u8]) -> Bool {
  page.is_in(ledger)
    and (self is :agrees) == totals_agree(items(page.text(ledger)))
    and self is not :explained([])
    and explanations.are_all(@explanations(), page, ledger)
}

pub fn examine(page: Page, ledger: [u8]) -> Finding {
  proved require page.is_in(ledger)
  claim result.is_about(page, ledger)

  // The promises in verdict.stet apply whenever the whole page can be read.
  claim if page.unreadable.is_empty() and page.expected is some(typed) {
    match verdict.judge(page.amounts, typed.totals, repeats.find(page, ledger)) {
      :agrees => result is :agrees
      :disagrees(found, suspect) => result is :explained(_) | :unexplained(_)
        and every explanation: Explanation {
          result.explanations().has(explanation)
            == explanation.comes_of(found, suspect, page, ledger)
        }
    }
  }

  claim if result is :unexplained(expected) {
    page.unreadable.is_empty() and page.expected?.totals == expected
  }

  proof pages.when_it_agrees(page, ledger)
  prove every slip: Slip {
    explains(slip, items(page.text(ledger)))
      == explains_amounts(slip, page, items(page.text(ledger)))
  } by {
    when_a_slip_explains(slip, page, ledger)
  }

  footer_line = page.footer else return :no_footer
  expected = page.expected?.totals else return :unreadable_footer(footer_line)
  if page.unreadable.is_empty() {
    :disagrees(found, suspect) =
      verdict.judge(page.amounts, expected, repeats.find(page, ledger)) else return :agrees
    listed = explanations.all(found, suspect, page, ledger)
    return if listed.is_empty() { :unexplained(expected) } else { :explained(listed) }
  }

  if page.unreadable is [at] and verdict.fill_in(page.amounts, at, expected) is some(correct) {
    return :explained(explanations.all([:miscopied(at, correct)], none, page, ledger))
  }

  if Totals.of(page.amounts) == expected { :stray_lines } else { :unreadable_amounts }
}

// The page was sealed with these amounts, and it has as many figures and the same footer now.
pub spec fn is_retyped_from(said: [Item], original: [Cents]) -> Bool {
  said.size == original.size + 1
    and said[original.size] is :footer(some(expected))
    and totals.all_agree(original, expected.totals)
}

// It makes no difference whether the amount is a wrong number, or can't be read.
pub proof fn one_wrong_amount_is_restored(page: Page, ledger: [u8], original: [Cents], at: Size) {
  spec said = items(page.text(ledger))

  require page.is_in(ledger), is_retyped_from(said, original), at < original.size <= max_lines
  require every i, cents in original { (said[i].amount() != cents) == (i == at) }

  claim if examine(page, ledger) returns finding {
    finding.explanations() is [only] and only.slip() == Slip.miscopied(at, original[at])
  }

  prove page.expected?.totals == Totals.of(original)
  if page.unreadable.is_empty() {
    verdict.one_wrong_amount_is_restored(original, page.amounts, at, repeats.find(page, ledger))
  } else {
    after = said.with_item_at(at, :figure(original[at], said[at].words()))
    reading.with_amounts(after, original)
    prove explains(:miscopied(at, original[at]), said)
  }

  when_a_slip_explains(:miscopied(at, original[at]), page, ledger)
  prove Explanation.wrong_amount(at, original[at], none).fits(page, ledger)
}

// Either of the two may be unreadable, too. As `examine` goes by these two tests, it neither passes
// such a page nor suggests changing one amount on it.
pub proof fn two_wrong_amounts_never_pass_for_fewer(
  said: [Item],
  original: [Cents],
  first: Size,
  second: Size,
) {
  require is_retyped_from(said, original), first < second < original.size <= max_lines
  require every i, cents in original {
    said[i] is :figure(_, _) and (said[i].amount() != cents) == (i == first or i == second)
  }

  claim not totals_agree(said), not all_pages_agree(said)
  claim every slip: Slip { not (slip is :miscopied(_, _) and explains(slip, said)) }

  two_errors_remain(said, original, first, second, 0, said[0])
  prove every slip: Slip { not (slip is :miscopied(_, _) and explains(slip, said)) } by {
    if slip is :miscopied(at, correct) and at < original.size {
      two_errors_remain(said, original, first, second, at, :figure(correct, said[at].words()))
    }
  }
}
