// What a footer's names add to the finding that its totals gave.
import ./amount
import ./explanations { Explanation }
import ./findings { Finding }
import ./line_codes { Code, Names }
import ./lines
import ./modular { Residue }
import ./pages { Page }
import ./placements { Placement }
import ./reading { all_pages_agree, items, totals_agree }
import ./repeats
import ./slips { Slip }
import ./totals { Cents, Column }

part proofs/evidence

// Where to look on the paper, when the names disagree and can't be mended.
pub type Pointer = one_description(at: Size) | whole_page

pub type Evidence =
  | silent  // there are no names, or no explanation for them to bear on
  | agree
  | misordered(List<Explanation>)  // the totals agree, and each of these would mend the names
  | misnamed(Pointer)              // the totals agree, and no exchange would
  | confirmed(List<Explanation>)
  | unconfirmed(Pointer)

// The page's explanations, once the names have had their say.
pub fn Evidence.explanations(self, finding: Finding) -> [Explanation] {
  match self {
    :misordered(found) | :confirmed(found) => found
    :silent | :agree | :misnamed(_) | :unconfirmed(_) => finding.explanations()
  }
}

// What `fix` undoes, which has to be the page's only explanation.
pub fn Evidence.correction(self, finding: Finding, page: Page, ledger: [u8]) -> Explanation? {
  proved require finding.is_about(page, ledger), @is_right(finding, page, ledger)
  claim if result is some(explanation) { is_certain(explanation, page, ledger) }
  claim if @passes(finding) { result is none }

  // Whatever the descriptions say, a wrong amount is restored.
  claim if finding.explanations() is [:wrong_amount(at, correct, _)] {
    result is some(made) and made.slip() == Slip.miscopied(at, correct)
  }

  // On a page without names, so is any other lone slip among the figures.
  claim if page.names() is none
      and finding.explanations() is [only]
      and only is not :miscopied_footer(_) {
    result is some(made) and made.slip() == only.slip()
  }

  // A page that's right isn't changed on account of a slip in its footer's totals.
  claim every column: Column {
    if Explanation.miscopied_footer(column).fits(page, ledger)
        and reading.names_agree(items(page.text(ledger))) {
      result is none
    }
  }

  proof on_the_page(page, ledger)
  [only] = @explanations(finding) else return none

  // A doubled footer is never the only explanation.
  prove if only is :doubled_footer(total) and only.fits(page, ledger) {
    Explanation.skipped_line(0, total, 0).fits(page, ledger)
  }

  match only {
    :miscopied_footer(_) | :doubled_footer(_) => none

    // The totals alone are enough to restore an amount, but any names have to confirm the rest.
    :wrong_amount(at, correct, confirmed) => {
      :wrong_amount(at, correct, placements.choose(confirmed, at, correct, page, ledger))
    }
    else => if self is :unconfirmed(_) { none } else { only }
  }
}

pub fn Evidence.passes(self, finding: Finding) -> Bool {
  finding is :agrees and self is :silent | :agree
}

// The names agree once it's undone. For a skipped line, any code will do in its place.
pub spec fn is_confirmed(explanation: Explanation, page: Page, ledger: [u8]) -> Bool {
  opaque

  said = items(page.text(ledger))
  expected = reading.names_in(said) else return false
  if explanation.slip() is some(:omitted(at, _)) {
    at <= reading.codes(said).size and any code: Code {
      expected.are_sums_of(slips.inserted(reading.codes(said), at, code))
    }
  } else {
    expected.are_sums_of(reading.codes(explanation.undone(page, ledger)))
  }
}

// What the totals leave open: each explanation that fits them or, if they agree, each exchange of
// two lines with equal amounts.
pub spec fn is_candidate(explanation: Explanation, page: Page, ledger: [u8]) -> Bool {
  opaque

  said = items(page.text(ledger))
  if totals_agree(said) {
    explanation is :lines_exchanged(first, second)
      and first < second < said.size - 1
      and said[first].amount() == said[second].amount()
  } else {
    explanation.fits(page, ledger)
  }
}

// These are just the candidates that the names confirm, in order.
pub spec fn are_those_confirmed(found: [Explanation], page: Page, ledger: [u8]) -> Bool {
  explanations.are_in_order(found) and every explanation: Explanation {
    found.has(explanation)
      == (is_candidate(explanation, page, ledger) and is_confirmed(explanation, page, ledger))
  }
}

// It has a placement for the right amount that the names confirm, if there is one.
spec fn Evidence.settles_amount(self, at: Size, correct: Cents, page: Page, ledger: [u8]) -> Bool {
  match self {
    :confirmed([only]) => only is :wrong_amount(line, cents, some(placement))
      and (line, cents) == (at, correct)
      and placement.is_allowed_spec(at, page, ledger)
      and is_confirmed(only, page, ledger)
    :unconfirmed(_) => every placement: Placement {
      not (placement.is_allowed_spec(at, page, ledger)
        and is_confirmed(:wrong_amount(at, correct, placement), page, ledger))
    }
    else => false
  }
}

pub spec fn Evidence.is_right(self, finding: Finding, page: Page, ledger: [u8]) -> Bool {
  said = items(page.text(ledger))
  if page.names() is none { return self is :silent }
  if totals_agree(said) {
    return match self {
      :agree => reading.names_agree(said)
      :misordered(found) =>
        not reading.names_agree(said) and are_those_confirmed(found, page, ledger)
      :misnamed(_) => not reading.names_agree(said) and are_those_confirmed([], page, ledger)
      else => false
    }
  }

  if finding.explanations() is [:wrong_amount(at, correct, _)] {
    return @settles_amount(at, correct, page, ledger)
  }

  match self {
    :silent => finding.explanations().is_empty()
    :confirmed(found) => are_those_confirmed(found, page, ledger)
    :unconfirmed(_) => are_those_confirmed([], page, ledger)
    else => false
  }
}

// When `fix` may undo an explanation.
pub spec fn is_certain(explanation: Explanation, page: Page, ledger: [u8]) -> Bool {
  explanation.can_be_undone(page, ledger)
    and if explanation is :wrong_amount(at, correct, placement) {
      // A last word is deleted only if it resembles an amount, or the names agree without it.
      is_only_fit(:wrong_amount(at, correct, none), page, ledger)
        and (placement == Placement.after
          or placements.resembles_amount_spec(page.last_word(at, ledger))
          or is_confirmed(explanation, page, ledger))
    } else if page.names() is not none {
      are_those_confirmed([explanation], page, ledger)
    } else {
      is_only_fit(explanation, page, ledger)
    }
}

spec fn is_only_fit(explanation: Explanation, page: Page, ledger: [u8]) -> Bool {
  every other: Explanation { other.fits(page, ledger) == (other == explanation) }
}

// Without names, lines change places only if that gives each description the same amount as moving
// the amounts would.
pub proof fn no_exchange_is_guessed(explanation: Explanation, page: Page, ledger: [u8]) {
  require page.names() is none, is_certain(explanation, page, ledger)
  claim if explanation.slip() is some(:exchanged(first, second)) {
    explanation is :lines_exchanged(_, _)
      and page.description(first, ledger) == page.description(second, ledger)
  }

  if explanation.slip() is some(:exchanged(first, second)) {
    prove Explanation.lines_exchanged(first, second).fits(page, ledger)
    prove not Explanation.amounts_exchanged(first, second).fits(page, ledger)
  }
}

pub fn weigh(finding: Finding, page: Page, ledger: [u8]) -> Evidence {
  proved require finding.is_about(page, ledger)
  claim result.is_right(finding, page, ledger)

  // A page with names passes only if they agree too.
  claim if items(page.text(ledger)).size > 0 {
    result.passes(finding) == all_pages_agree(items(page.text(ledger)))
  }

  proof reading.one_page(items(page.text(ledger)))
  expected = page.names() else return :silent
  match finding {
    :agrees => compare(expected, page, ledger)
    :explained([:wrong_amount(at, correct, _)]) =>
      try_placements(at, correct, expected, page, ledger)
    :explained(found) => choose(found, expected, page, ledger)
    :unexplained(_) | :stray_lines | :unreadable_amounts | :unreadable_footer(_) | :no_footer => {
      :silent
    }
  }
}

// An amount that can't be read counts as 0 until it's restored.
fn typed_codes(page: Page, ledger: [u8]) -> List<Residue> {
  proved require page.is_in(ledger), page.footer is not none
  claim result == reading.codes(items(page.text(ledger)))

  List.filled_by(page.figures.size, at => {
    text = page.figures[at].text(ledger)
    cents = if page.unreadable.is_empty() {
      page.amounts[at]
    } else {
      amount.read(lines.last_word(text)) else 0
    }

    line_codes.code(lines.description(text), cents)
  })
}

// For a page whose totals agree.
fn compare(expected: Names, page: Page, ledger: [u8]) -> Evidence {
  spec said = items(page.text(ledger))

  proved require page.is_in(ledger), page.names() == expected, totals_agree(said)
  claim (result is :agree) == reading.names_agree(said)
  claim match result {
    :misordered(found) => are_those_confirmed(found, page, ledger)
    :misnamed(_) => are_those_confirmed([], page, ledger)
    else => result is :agree
  }

  codes = typed_codes(page, ledger)
  if Names.of(codes) == expected { return :agree }
  var exchanges = List<Explanation>()
  found = slips.fitting(codes, expected.as_totals(codes.size))
  for done, slip in found {
    invariant every explanation: Explanation {
      exchanges.has(explanation)
        == (explanation.slip() is some(each)
          and found[..done].has(each)
          and is_between_equals(explanation, page))
    }

    invariant explanations.are_in_order(exchanges)
    invariant every exchange in exchanges {
      done > 0 and exchange.rank().0 <= found[done - 1].top()
    }

    if slip is :exchanged(first, second) and page.amounts[first] == page.amounts[second] {
      exchanges.push(:lines_exchanged(first, second))
    }
  }

  prove every explanation: Explanation {
    exchanges.has(explanation)
      == (is_candidate(explanation, page, ledger) and is_confirmed(explanation, page, ledger))
  } by {
    when_the_totals_agree(explanation, expected, page, ledger)
  }

  if exchanges.is_empty() { :misnamed(point(codes, expected)) } else { :misordered(exchanges) }
}

// Tries the right amount in both placements. If the names can't choose, it goes in the likelier.
fn try_placements(at: Size, correct: Cents, expected: Names, page: Page, ledger: [u8]) -> Evidence {
  proved require page.is_in(ledger), page.names() == expected, at < page.figures.size
  claim result.settles_amount(at, correct, page, ledger)

  likely = placements.likely(at, correct, page, ledger)
  var trial = Trial.of(typed_codes(page, ledger), expected, Set())
  for placement in [likely, likely.other()] {
    if not placement.is_allowed(at, page, ledger) { continue }
    explanation = Explanation.wrong_amount(at, correct, placement)
    if trial.confirms(explanation, page, ledger) { return :confirmed([explanation]) }
  }

  var codes = take trial.codes
  codes[at] = code_with(correct, likely, page.figures[at].text(ledger))
  :unconfirmed(point(codes, expected))
}

// Keeps the explanations that the names confirm.
fn choose(found: [Explanation], expected: Names, page: Page, ledger: [u8]) -> Evidence {
  proved require page.is_in(ledger),
    page.names() == expected,
    not totals_agree(items(page.text(ledger)))
  proved require explanations.are_in_order(found)
  proved require every explanation: Explanation {
    found.has(explanation) == explanation.fits(page, ledger)
  }

  claim match result {
    :confirmed(kept) => are_those_confirmed(kept, page, ledger)
    :unconfirmed(_) => are_those_confirmed([], page, ledger)
    else => false
  }

  proof on_the_page(page, ledger)
  trial = Trial.of(typed_codes(page, ledger), expected, repeats.find(page, ledger))
  confirmed = trial.keep_confirmed(found, page, ledger)
  if confirmed.is_empty() { :unconfirmed(:whole_page) } else { :confirmed(confirmed) }
}

// A page can have as many explanations as lines, so each is tried without adding it all up again.
data Trial {
  codes: List<Residue>,
  typed: Names,
  expected: Names,
  gaps: Set<Size>,    // the places where one more code would give the expected names
  spares: Set<Size>,  // the repeats without which the codes would give them
}

fn Trial.of(take codes: List<Residue>, expected: Names, repeats: Set<Size>) -> Trial {
  claim result.codes == old codes, result.expected == expected, result.is_sound()
  claim every at: Size {
    if repeats.has(at) { result.has_tried(at) }
  }

  var gaps = Set<Size>()
  found = slips.fitting(codes, expected.as_totals(codes.size + 1))
  for done, slip in found {
    invariant every at: Size {
      gaps.has(at) == any code: Code { found[..done].has(:omitted(at, code)) }
    }

    if slip is :omitted(at, code) and Code.of(code) is not none { gaps.add(at) }
  }

  prove every at: Size {
    every code: Code {
      found.has(:omitted(at, code))
        == (at <= codes.size and expected.are_sums_of(slips.inserted(codes, at, code)))
    }
  }

  var spares = Set<Size>()
  if not repeats.is_empty() {
    fitting = slips.fitting(codes, expected.as_totals(codes.size - 1), repeats)
    for done, slip in fitting {
      invariant every at: Size { spares.has(at) == fitting[..done].has(:repeated(at)) }

      if slip is :repeated(at) { spares.add(at) }
    }
  }

  Trial { typed: Names.of(codes), codes, expected, gaps, spares }
}

fn Trial.keep_confirmed(
  self,
  candidates: [Explanation],
  page: Page,
  ledger: [u8],
) -> List<Explanation> {
  proved require page.is_in(ledger), page.names() == @expected
  proved require @is_sound(), @codes == reading.codes(items(page.text(ledger)))
  proved require every explanation in candidates {
    explanation.is_on(page) and if explanation is :repeated_line(at) { @has_tried(at) }
  }

  claim every explanation: Explanation {
    result.has(explanation)
      == (candidates.has(explanation) and is_confirmed(explanation, page, ledger))
  }

  claim if explanations.are_in_order(candidates) { explanations.are_in_order(result) }

  var kept = List<Explanation>()
  for candidate in candidates {
    if @confirms(candidate, page, ledger) { kept.push(candidate) }
  }

  kept
}

fn Trial.confirms(self, explanation: Explanation, page: Page, ledger: [u8]) -> Bool {
  proved require page.is_in(ledger), page.names() == @expected, explanation.is_on(page)
  proved require @is_sound(), @codes == reading.codes(items(page.text(ledger)))
  proved require if explanation is :repeated_line(at) { @has_tried(at) }
  claim result == is_confirmed(explanation, page, ledger)

  match explanation {
    :miscopied_footer(_) | :wrong_amount(_, _, none) => @typed == @expected  // No code changes.
    :doubled_footer(_) => @gaps.has(0)
    :wrong_amount(at, correct, some(placement)) => {
      code = code_with(correct, placement, page.figures[at].text(ledger))
      proof line_codes.after_replacing(@typed, @codes, at, @codes[at], code)
      prove reading.codes(explanation.undone(page, ledger)) == @codes.with_item_at(at, code)
      @typed.replacing(at, @codes[at], code) == @expected
    }
    :lines_exchanged(first, second) => {
      proof codes_after_exchanging(first, second, page, ledger)
      @agrees_with(first, @codes[second], second, @codes[first])
    }
    :amounts_exchanged(first, second) => {
      above = code_with(page.amounts[second], :instead, page.figures[first].text(ledger))
      below = code_with(page.amounts[first], :instead, page.figures[second].text(ledger))
      prove reading.codes(explanation.undone(page, ledger))
        == @codes.with_item_at(first, above).with_item_at(second, below)
      @agrees_with(first, above, second, below)
    }
    :skipped_line(at, _, _) => @gaps.has(at)
    :repeated_line(at) => {
      prove reading.codes(explanation.undone(page, ledger)) == slips.removed(@codes, at)
      @spares.has(at)
    }
  }
}

// Whether the names would agree with these two codes in these two positions.
fn Trial.agrees_with(self, first: Size, above: Residue, second: Size, below: Residue) -> Bool {
  proved require @typed.are_sums_of(@codes), first < second < @codes.size
  claim result
    == @expected.are_sums_of(@codes.with_item_at(first, above).with_item_at(second, below))

  halfway = @typed.replacing(first, @codes[first], above)
  proof line_codes.after_replacing(@typed, @codes, first, @codes[first], above)
  proof line_codes.after_replacing(
    halfway,
    @codes.with_item_at(first, above),
    second,
    @codes[second],
    below,
  )
  halfway.replacing(second, @codes[second], below) == @expected
}

fn code_with(cents: Cents, placement: Placement, line: [u8]) -> Code {
  line_codes.code(if placement is :instead { lines.description(line) } else { line }, cents)
}

// A wrong code moves the names as a wrong amount moves the totals, so it's found in the same way.
fn point(codes: [Residue], expected: Names) -> Pointer {
  match slips.fitting(codes, expected.as_totals(codes.size)) {
    [:miscopied(at, code)] if Code.of(code) is not none => :one_description(at)
    else => :whole_page
  }
}
