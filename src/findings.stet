// Examines a page against its footer's totals.
import ./lines { Line }
import ./modular
import ./pages { Page }
import ./reading { Item, all_pages_agree, explains, items, totals_agree }
import ./repeats
import ./slips { Slip }
import ./totals { Cents, Totals, max_lines }
import ./verdict { Verdict }

part proofs/findings

pub type Finding =
  | judged(Verdict, footer: Totals)
  | doubtful_exchange(first: Size, second: Size)  // it alone fits, but has two readings
  | filled_in(at: Size, correct: Cents)           // the only amount that can't be read
  | stray_lines                                   // they have no amounts, and the rest agree
  | unreadable_amounts
  | unreadable_footer(Line)
  | no_footer

// Undoing the slip makes the totals agree, and takes out no line but a repeat.
pub spec fn slip_fits(slip: Slip, page: Page, ledger: [u8]) -> Bool {
  explains(slip, items(page.text(ledger)))
    and if slip is :repeated(at) { repeats.is_repeat(at, page, ledger) }
}

pub spec fn Finding.suggestions(self) -> [Slip] {
  match self {
    :judged(judged, _) => verdict.suggestions(judged)
    :doubtful_exchange(first, second) => [Slip.exchanged(first, second)]
    :filled_in(at, correct) => [Slip.miscopied(at, correct)]
    :stray_lines | :unreadable_amounts | :unreadable_footer(_) | :no_footer => []
  }
}

// What's known of the finding that `examine` gives for a page.
pub spec fn Finding.is_about(self, page: Page, ledger: [u8]) -> Bool {
  said = items(page.text(ledger))
  page.is_in(ledger)
    and @agrees() == totals_agree(said)
    and (every slip: Slip { @suggestions().has(slip) == slip_fits(slip, page, ledger) })
    and slips.are_in_order(@suggestions())
    and (every slip in @suggestions() { slip is not :miscopied(_, _) or @correction() == slip })
    and if self is :judged(:certain(:exchanged(first, second)), _) {
      page.description(first, ledger) == page.description(second, ledger)
    }
}

pub fn examine(page: Page, ledger: [u8]) -> Finding {
  proved require page.is_in(ledger)
  claim result.is_about(page, ledger)

  // The promises in verdict.stet apply whenever the whole page can be read.
  claim (result is :judged(_, _) | :doubtful_exchange(_, _))
    == (page.unreadable.is_empty() and items(page.text(ledger)).last() is some(:footer(some(_))))
  claim if result is :judged(judged, expected) {
    items(page.text(ledger)).last() is some(:footer(some(typed)))
      and typed.totals == expected
      and judged == verdict.judge(page.amounts, expected, repeats.find(page, ledger))
  }

  // An exchange that the totals are certain of is held back only if the descriptions differ.
  claim if result is :doubtful_exchange(first, second) {
    page.description(first, ledger) != page.description(second, ledger)
  }

  proof pages.when_it_agrees(page, ledger)
  prove every slip: Slip {
    explains(slip, items(page.text(ledger)))
      == explains_amounts(slip, page, items(page.text(ledger)))
  } by {
    when_a_slip_explains(slip, page, ledger)
  }

  footer_line = page.footer else return :no_footer
  expected = page.expected?.totals else return :unreadable_footer(footer_line)
  if page.unreadable.is_empty() {
    judged = verdict.judge(page.amounts, expected, repeats.find(page, ledger))

    // The totals can't tell whether two amounts changed places with their descriptions or without.
    if judged is :certain(:exchanged(first, second))
        and page.descriptions_differ(first, second, ledger) {
      return :doubtful_exchange(first, second)
    }

    return :judged(judged, footer: expected)
  }

  if page.unreadable is [at] and verdict.fill_in(page.amounts, at, expected) is some(correct) {
    return :filled_in(at, correct)
  }

  if Totals.of(page.amounts) == expected { :stray_lines } else { :unreadable_amounts }
}

pub fn Finding.agrees(self) -> Bool { self is :judged(:agrees, _) }

pub fn Finding.correction(self) -> Slip? {
  // A page is corrected only when that's all there is to suggest.
  claim if result is some(slip) { @suggestions() == [slip] }

  match self {
    :judged(:certain(slip), _) => slip
    :filled_in(at, correct) => :miscopied(at, correct)
    else => none
  }
}

// The page was sealed with these amounts, and it has as many figures and the same footer now.
pub spec fn is_copy_of(said: [Item], original: [Cents]) -> Bool {
  said.size == original.size + 1
    and said[original.size] is :footer(some(expected))
    and totals.all_agree(original, expected.totals)
}

// It makes no difference whether the amount is a wrong number, or can't be read.
pub proof fn one_wrong_amount_is_restored(page: Page, ledger: [u8], original: [Cents], at: Size) {
  spec said = items(page.text(ledger))

  require page.is_in(ledger), is_copy_of(said, original), at < original.size <= max_lines
  require every i, cents in original { (said[i].amount() != cents) == (i == at) }

  claim if examine(page, ledger) returns finding {
    finding.correction() == Slip.miscopied(at, original[at])
  }

  prove page.expected?.totals == Totals.of(original)
  if page.unreadable.is_empty() {
    verdict.one_wrong_amount_is_restored(original, page.amounts, at, repeats.find(page, ledger))
  } else {
    after = said.with_item_at(at, :figure(original[at], said[at].words()))
    reading.with_amounts(after, original)
    prove explains(:miscopied(at, original[at]), said)
  }
}

// Either of the two may be unreadable, too. As `examine` goes by these two tests, it neither passes
// such a page nor suggests changing one amount on it.
pub proof fn two_wrong_amounts_never_pass_for_fewer(
  said: [Item],
  original: [Cents],
  first: Size,
  second: Size,
) {
  require is_copy_of(said, original), first < second < original.size <= max_lines
  require every i, cents in original {
    said[i] is :figure(_, _) and (said[i].amount() != cents) == (i == first or i == second)
  }

  claim not totals_agree(said), not all_pages_agree(said)
  claim every slip: Slip { not (slip is :miscopied(_, _) and explains(slip, said)) }

  two_errors_remain(said, original, first, second, 0, said[0])
  prove every slip: Slip { not (slip is :miscopied(_, _) and explains(slip, said)) } by {
    if slip is :miscopied(at, correct) and at < original.size {
      two_errors_remain(said, original, first, second, at, :figure(correct, said[at].words()))
    }
  }
}
