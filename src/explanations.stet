// Lists the explanations that a page has. A slip says only what happened to the amounts. An
// explanation also says what happened to the text, and may blame the footer instead. The report has
// a line for each. Any names then narrow the list, and `Evidence.correction` lets `fix` act only if
// just one is left.
import ./pages { Page }
import ./placements { Placement }
import ./reading { Item, items }
import ./repeats
import ./slips { Slip }
import ./totals { Cents, Column }

pub type Explanation =
  | miscopied_footer(Column)
  | doubled_footer(total: Cents)  // the totals take it for a page whose only line was skipped
  | wrong_amount(at: Size, correct: Cents, Placement?)  // the totals alone give it no placement
  | lines_exchanged(first: Size, second: Size)
  | amounts_exchanged(first: Size, second: Size)  // the descriptions stayed where they were
  | skipped_line(at: Size, missing: Cents, headings_above: Size)  // of those between its neighbors
  | repeated_line(at: Size)

// Returns every explanation that the totals leave open, in the report's order. It's given the slips
// that fit them, and any figure of the footer that's the only one to disagree.
pub fn all(found: [Slip], suspect: Column?, page: Page, ledger: [u8]) -> List<Explanation> {
  proved require page.is_in(ledger), slips.are_in_order(found)
  proved require every slip in found { reading.is_possible(slip, items(page.text(ledger))) }
  claim are_in_order(result)
  claim every explanation: Explanation {
    result.has(explanation) == explanation.comes_of(found, suspect, page, ledger)
  }

  claim if found is [:miscopied(_, _)] and suspect is none { result.size == 1 }

  var listed = List<Explanation>()
  listed.reserve(found.size)
  if suspect is some(column) { listed.push(:miscopied_footer(column)) }
  for done, slip in found {
    invariant every explanation: Explanation {
      listed.has(explanation) == explanation.comes_of(found[..done], suspect, page, ledger)
    }

    invariant are_in_order(listed)

    match slip {
      :miscopied(at, correct) => listed.push(:wrong_amount(at, correct, none))

      // The totals can't tell whether the descriptions moved with the amounts.
      :exchanged(first, second) => {
        listed.push(:lines_exchanged(first, second))
        if page.descriptions_differ(first, second, ledger) {
          listed.push(:amounts_exchanged(first, second))
        }
      }

      // Nor can they tell a skipped line from a doubled footer, or a heading's two sides apart.
      :omitted(at, missing) => {
        if page.has_doubled_footer(ledger) { listed.push(:doubled_footer(missing)) }
        add_places(edit listed, at, missing, page.headings_after(at, ledger).size)
      }
      :repeated(at) => listed.push(:repeated_line(at))
    }
  }

  listed
}

// Adds the skipped line above the headings, and then below each of them.
fn add_places(edit listed: List<Explanation>, at: Size, missing: Cents, headings: Size) {
  proved require are_in_order(listed), every earlier in listed { earlier.rank().0 < at }
  claim are_in_order(listed)
  claim every explanation: Explanation {
    listed.has(explanation)
      == ((old listed).has(explanation)
        or (explanation is :skipped_line(line, cents, above)
          and (line, cents) == (at, missing)
          and above <= headings))
  }

  for above in 0..headings + 1 { listed.push(:skipped_line(at, missing, above)) }
}

// What it comes to in the amounts. A miscopied footer leaves them as they are.
pub spec fn Explanation.slip(self) -> Slip? {
  match self {
    :miscopied_footer(_) => none
    :doubled_footer(total) => Slip.omitted(0, total)
    :wrong_amount(at, correct, _) => Slip.miscopied(at, correct)
    :lines_exchanged(first, second) | :amounts_exchanged(first, second) =>
      Slip.exchanged(first, second)
    :skipped_line(at, missing, _) => Slip.omitted(at, missing)
    :repeated_line(at) => Slip.repeated(at)
  }
}

// Undoing the slip makes the totals agree, and takes out no line but a repeat.
pub spec fn slip_fits(slip: Slip, page: Page, ledger: [u8]) -> Bool {
  reading.explains(slip, items(page.text(ledger)))
    and if slip is :repeated(at) { repeats.is_repeat(at, page, ledger) }
}

// It's a way in which its slip could have come about, given the page's text.
pub spec fn Explanation.suits_text(self, page: Page, ledger: [u8]) -> Bool {
  match self {
    :doubled_footer(_) => page.has_doubled_footer_spec(ledger)
    :wrong_amount(_, _, placement) => placement is none
    :amounts_exchanged(first, second) =>
      page.description(first, ledger) != page.description(second, ledger)
    :skipped_line(at, _, above) => above <= page.heading_count(at, ledger)
    :miscopied_footer(_) | :lines_exchanged(_, _) | :repeated_line(_) => true
  }
}

// It comes of one of these slips, or blames the suspect figure of the footer.
pub spec fn Explanation.comes_of(
  self,
  found: [Slip],
  suspect: Column?,
  page: Page,
  ledger: [u8],
) -> Bool {
  if self is :miscopied_footer(column) {
    suspect == column
  } else {
    @slip() is some(slip) and found.has(slip) and @suits_text(page, ledger)
  }
}

// It's one of the page's explanations.
pub spec fn Explanation.fits(self, page: Page, ledger: [u8]) -> Bool {
  if self is :miscopied_footer(column) {
    page.unreadable.is_empty()
      and page.expected is some(expected)
      and totals.disagree_only_in(column, page.amounts, expected.totals)
  } else {
    @slip() is some(slip) and slip_fits(slip, page, ledger) and @suits_text(page, ledger)
  }
}

// These are just the explanations that fit, in order. Nothing else fits beside a wrong amount.
pub spec fn are_all(found: [Explanation], page: Page, ledger: [u8]) -> Bool {
  are_in_order(found)
    and (every explanation: Explanation {
      found.has(explanation) == explanation.fits(page, ledger)
    })
    and every explanation in found { explanation is not :wrong_amount(_, _, _) or found.size == 1 }
}

// A report starts with the footer, and then goes down the page. An exchange of lines comes before
// that of their amounts alone.
pub spec fn Explanation.rank(self) -> (Int, Int) {
  match self {
    :miscopied_footer(_) => (-2, 0)
    :doubled_footer(_) => (-1, 0)
    :wrong_amount(at, _, _) | :lines_exchanged(at, _) | :repeated_line(at) => (at, 0)
    :amounts_exchanged(at, _) => (at, 1)
    :skipped_line(at, _, above) => (at, above)
  }
}

pub spec fn are_in_order(found: [Explanation]) -> Bool {
  every later in 0..found.size {
    every earlier in 0..later { found[earlier].rank() < found[later].rank() }
  }
}

// It names only lines that the page has, and exchanges them only if all the amounts can be read.
pub spec fn Explanation.is_on(self, page: Page) -> Bool {
  page.footer is not none and match self {
    :miscopied_footer(_) | :doubled_footer(_) => true
    :wrong_amount(at, _, _) => at < page.figures.size
    :lines_exchanged(first, second) | :amounts_exchanged(first, second) =>
      first < second < page.figures.size and page.unreadable.is_empty()
    :skipped_line(at, _, _) => at <= page.figures.size
    :repeated_line(at) => 0 < at < page.figures.size
  }
}

// The page's text can be edited to undo it. A footer never is, and an amount needs a placement.
pub spec fn Explanation.can_be_undone(self, page: Page, ledger: [u8]) -> Bool {
  @is_on(page) and match self {
    :miscopied_footer(_) | :doubled_footer(_) | :wrong_amount(_, _, none) => false
    :wrong_amount(at, _, some(placement)) => placement.is_allowed_spec(at, page, ledger)
    else => true
  }
}

// What the page says once it's undone.
pub spec fn Explanation.undone(self, page: Page, ledger: [u8]) -> [Item] {
  said = items(page.text(ledger))
  if not (page.is_in(ledger) and @is_on(page)) { return said }
  match self {
    :miscopied_footer(_) | :doubled_footer(_) | :wrong_amount(_, _, none) => said
    :wrong_amount(at, correct, some(:instead)) =>
      said.with_item_at(at, :figure(correct, said[at].words()))
    :wrong_amount(at, correct, some(:after)) => {
      line = page.figures[at]
      said.with_item_at(at, :figure(correct, ledger[line.start..line.end].word_list()))
    }
    :lines_exchanged(first, second) =>
      said.with_item_at(first, said[second]).with_item_at(second, said[first])
    :amounts_exchanged(first, second) => said
      .with_item_at(first, :figure(said[second].amount(), said[first].words()))
      .with_item_at(second, :figure(said[first].amount(), said[second].words()))
    :skipped_line(at, missing, _) =>
      said[..at] + [Item.figure(missing, reading.placeholder())] + said[at..]
    :repeated_line(at) => said[..at] + said[at + 1..]
  }
}

pub proof fn no_slip_is_left_out(slip: Slip, found: [Explanation], page: Page, ledger: [u8]) {
  require are_all(found, page, ledger), slip_fits(slip, page, ledger)
  claim any explanation in found { explanation.slip() == slip }

  plainest = match slip {
    :miscopied(at, correct) => Explanation.wrong_amount(at, correct, none)
    :exchanged(first, second) => Explanation.lines_exchanged(first, second)
    :omitted(at, missing) => Explanation.skipped_line(at, missing, 0)
    :repeated(at) => Explanation.repeated_line(at)
  }

  prove found.has(plainest)
}

// Whatever becomes of the descriptions, the amounts are those that undoing the slip gives.
pub proof fn mends_the_totals(explanation: Explanation, slip: Slip, page: Page, ledger: [u8]) {
  spec said = items(page.text(ledger))

  require page.is_in(ledger), explanation.can_be_undone(page, ledger)
  require explanation.slip() == slip, reading.explains(slip, said)

  claim reading.totals_agree(explanation.undone(page, ledger))

  by_slip = reading.undone(slip, said)
  amounts = by_slip[..by_slip.size - 1].map(item => Int(reading.cents_in(item)))
  reading.with_amounts(by_slip, amounts)
  reading.with_amounts(explanation.undone(page, ledger), amounts)
}
