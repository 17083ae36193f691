// A slip says only what happened to the amounts. An explanation also says what happened to the text
// beside them, which is what the report shows and what `fix` undoes.
import ./pages { Page }
import ./placements { Placement }
import ./reading { Item, items }
import ./slips { Slip }
import ./totals { Cents }

pub type Explanation =
  | wrong_amount(at: Size, correct: Cents, Placement)
  | lines_exchanged(first: Size, second: Size)
  | amounts_exchanged(first: Size, second: Size)  // the descriptions stayed where they were
  | skipped_line(at: Size, missing: Cents)
  | repeated_line(at: Size)

pub spec fn Explanation.slip(self) -> Slip {
  match self {
    :wrong_amount(at, correct, _) => :miscopied(at, correct)
    :lines_exchanged(first, second) | :amounts_exchanged(first, second) => :exchanged(first, second)
    :skipped_line(at, missing) => :omitted(at, missing)
    :repeated_line(at) => :repeated(at)
  }
}

// It names only lines that the page has, and exchanges them only if all the amounts can be read.
pub spec fn Explanation.is_on(self, page: Page) -> Bool {
  page.footer is not none and match self {
    :wrong_amount(at, _, _) => at < page.figures.size
    :lines_exchanged(first, second) | :amounts_exchanged(first, second) =>
      first < second < page.figures.size and page.unreadable.is_empty()
    :skipped_line(at, _) => at <= page.figures.size
    :repeated_line(at) => 0 < at < page.figures.size
  }
}

// What the page says once it's undone.
pub spec fn Explanation.undone(self, page: Page, ledger: [u8]) -> [Item] {
  said = items(page.text(ledger))
  if not (page.is_in(ledger) and @is_on(page)) { return said }
  match self {
    :wrong_amount(at, correct, :instead) =>
      said.with_item_at(at, :figure(correct, said[at].words()))
    :wrong_amount(at, correct, :after) => {
      line = page.figures[at]
      said.with_item_at(at, :figure(correct, ledger[line.start..line.end].word_list()))
    }
    :lines_exchanged(first, second) =>
      said.with_item_at(first, said[second]).with_item_at(second, said[first])
    :amounts_exchanged(first, second) => said
      .with_item_at(first, :figure(said[second].amount(), said[first].words()))
      .with_item_at(second, :figure(said[first].amount(), said[second].words()))
    :skipped_line(at, missing) =>
      said[..at] + [Item.figure(missing, reading.placeholder())] + said[at..]
    :repeated_line(at) => said[..at] + said[at + 1..]
  }
}

// Moving the amounts alone is a reading of its own only if the descriptions differ. No amount goes
// after a word that would then start a footer.
pub spec fn Explanation.is_reading(self, page: Page, ledger: [u8]) -> Bool {
  match self {
    :amounts_exchanged(first, second) =>
      page.description(first, ledger) != page.description(second, ledger)
    :wrong_amount(at, _, placement) => placement.is_allowed_spec(at, page, ledger)
    else => true
  }
}

// A skipped line has a rival for each heading beside it, and one if the footer may be doubled.
pub spec fn Explanation.rival_count(self, page: Page, ledger: [u8]) -> Int {
  :skipped_line(at, _) = self else return 0
  page.heading_count(at, ledger) + Int(page.has_doubled_footer_spec(ledger))
}

// A report goes down the page, and gives an exchange of lines before that of their amounts alone.
pub spec fn Explanation.rank(self) -> Int {
  2 * @slip().top() + Int(self is :amounts_exchanged(_, _))
}

pub spec fn are_in_order(found: [Explanation]) -> Bool {
  every later in 0..found.size {
    every earlier in 0..later { found[earlier].rank() < found[later].rank() }
  }
}

// Neither the totals nor the names can tell a skipped line from a doubled footer, or from the same
// line on the other side of a heading.
pub fn Explanation.has_rivals(self, page: Page, ledger: [u8]) -> Bool {
  claim result == (@rival_count(page, ledger) > 0)

  self is :skipped_line(at, _)
    and (page.has_doubled_footer(ledger) or not page.headings_after(at, ledger).is_empty())
}

// Each slip has one reading, and an exchange whose descriptions differ has a second.
pub fn readings(found: [Slip], page: Page, ledger: [u8]) -> List<Explanation> {
  proved require page.is_in(ledger)
  claim every explanation in result {
    found.has(explanation.slip()) and explanation.is_reading(page, ledger)
  }

  // A wrong amount is given in one of its two places.
  claim every explanation: Explanation {
    if found.has(explanation.slip()) and explanation.is_reading(page, ledger) {
      result.has(explanation)
        or (explanation is :wrong_amount(at, correct, placement)
          and result.has(:wrong_amount(at, correct, placement.other())))
    }
  }

  claim result.size
    == found.size + found.count(slip => {
      slip is :exchanged(first, second)
        and page.description(first, ledger) != page.description(second, ledger)
    })

  claim if slips.are_in_order(found) { are_in_order(result) }

  var all = List<Explanation>()
  for done, slip in found {
    invariant if slips.are_in_order(found) {
      are_in_order(all) and every explanation in all {
        done > 0 and explanation.slip().top() <= found[done - 1].top()
      }
    }

    all.push(first_reading(slip, page, ledger))
    if slip is :exchanged(first, second) and page.descriptions_differ(first, second, ledger) {
      all.push(:amounts_exchanged(first, second))
    }
  }

  all
}

pub fn first_reading(slip: Slip, page: Page, ledger: [u8]) -> Explanation {
  proved require page.is_in(ledger)

  match slip {
    :miscopied(at, correct) =>
      :wrong_amount(at, correct, placements.likely(at, correct, page, ledger))
    :exchanged(first, second) => :lines_exchanged(first, second)
    :omitted(at, missing) => :skipped_line(at, missing)
    :repeated(at) => :repeated_line(at)
  }
}

// Whatever becomes of the descriptions, the amounts are those that undoing the slip gives.
pub proof fn mends_the_totals(explanation: Explanation, page: Page, ledger: [u8]) {
  spec said = items(page.text(ledger))

  require page.is_in(ledger), explanation.is_on(page), reading.explains(explanation.slip(), said)

  claim reading.totals_agree(explanation.undone(page, ledger))

  by_slip = reading.undone(explanation.slip(), said)
  amounts = by_slip[..by_slip.size - 1].map(item => Int(reading.cents_in(item)))
  reading.with_amounts(by_slip, amounts)
  reading.with_amounts(explanation.undone(page, ledger), amounts)
}
