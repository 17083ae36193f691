// What a footer's names add to the finding that its totals gave.
import ./amount
import ./explanations { Explanation }
import ./findings { Finding }
import ./line_codes { Code, Names }
import ./lines
import ./modular { Residue }
import ./pages { Page }
import ./placements { Placement }
import ./reading { all_pages_agree, items, totals_agree }
import ./repeats
import ./slips { Slip }
import ./totals { Cents, Column }

part proofs/evidence

// Where to look on the paper, when the names disagree and can't be mended.
pub type Pointer = one_description(at: Size) | whole_page

pub type Evidence =
  | silent  // there are no names, or no explanation for them to bear on
  | agree
  | misordered(List<Explanation>)  // the totals agree, and each of these would mend the names
  | misnamed(Pointer)              // the totals agree, and no exchange would
  | confirmed(List<Explanation>, footer_slip: Column?)
  | unconfirmed(Pointer)

// The names agree once it's undone. For a skipped line, any code will do in its place.
pub spec fn is_confirmed(explanation: Explanation, page: Page, ledger: [u8]) -> Bool {
  opaque

  said = items(page.text(ledger))
  expected = reading.names_in(said) else return false
  if explanation is :skipped_line(at, _) {
    at <= reading.codes(said).size and any code: Code {
      expected.are_sums_of(slips.inserted(reading.codes(said), at, code))
    }
  } else {
    expected.are_sums_of(reading.codes(explanation.undone(page, ledger)))
  }
}

spec fn is_confirmed_placement(
  at: Size,
  cents: Cents,
  placement: Placement,
  page: Page,
  ledger: [u8],
) -> Bool {
  explanation = Explanation.wrong_amount(at, cents, placement)
  explanation.is_reading(page, ledger) and is_confirmed(explanation, page, ledger)
}

// What the totals leave open: each reading of a slip that explains them or, if they agree, each
// exchange of two lines with equal amounts.
pub spec fn is_candidate(explanation: Explanation, page: Page, ledger: [u8]) -> Bool {
  opaque

  said = items(page.text(ledger))
  if totals_agree(said) {
    explanation is :lines_exchanged(first, second)
      and first < second < said.size - 1
      and said[first].amount() == said[second].amount()
  } else {
    findings.slip_fits(explanation.slip(), page, ledger) and explanation.is_reading(page, ledger)
  }
}

// These are just the candidates that the names confirm, from the top of the page down.
pub spec fn are_those_confirmed(found: [Explanation], page: Page, ledger: [u8]) -> Bool {
  explanations.are_in_order(found) and every explanation: Explanation {
    found.has(explanation)
      == (is_candidate(explanation, page, ledger) and is_confirmed(explanation, page, ledger))
  }
}

pub spec fn Evidence.is_right(self, finding: Finding, page: Page, ledger: [u8]) -> Bool {
  said = items(page.text(ledger))
  if page.names() is none { return self is :silent }
  if totals_agree(said) {
    return match self {
      :agree => reading.names_agree(said)
      :misordered(found) =>
        not reading.names_agree(said) and are_those_confirmed(found, page, ledger)
      :misnamed(_) => not reading.names_agree(said) and are_those_confirmed([], page, ledger)
      else => false
    }
  }

  if finding.correction() is some(:miscopied(at, correct)) {
    return match self {
      :confirmed([:wrong_amount(line, cents, placement)], none) => (line, cents) == (at, correct)
        and is_confirmed_placement(at, correct, placement, page, ledger)
      :unconfirmed(_) => every placement: Placement {
        not is_confirmed_placement(at, correct, placement, page, ledger)
      }
      else => false
    }
  }

  suspects_footer = finding is :judged(:doubtful_footer(_, _), _)
  is_footer_confirmed = suspects_footer and reading.names_agree(said)
  match self {
    :silent => finding.suggestions().is_empty() and not suspects_footer
    :confirmed(found, footer_slip) =>
      are_those_confirmed(found, page, ledger) and (footer_slip is not none) == is_footer_confirmed
    :unconfirmed(_) => are_those_confirmed([], page, ledger) and not is_footer_confirmed
    else => false
  }
}

pub fn weigh(finding: Finding, page: Page, ledger: [u8]) -> Evidence {
  proved require finding.is_about(page, ledger)
  claim result.is_right(finding, page, ledger)

  // A page with names passes only if they agree too.
  claim if items(page.text(ledger)).size > 0 {
    result.passes(finding) == all_pages_agree(items(page.text(ledger)))
  }

  proof reading.one_page(items(page.text(ledger)))
  expected = page.names() else return :silent
  match finding {
    :judged(:agrees, _) => compare(expected, page, ledger)
    :judged(:certain(:miscopied(at, correct)), _) | :filled_in(at, correct) => {
      place_amount(at, correct, expected, page, ledger)
    }
    :judged(:certain(slip), _) => choose([slip], none, expected, page, ledger)
    :judged(:several(found), _) => choose(found, none, expected, page, ledger)
    :judged(:doubtful_footer(column, rivals), _) => choose(rivals, column, expected, page, ledger)
    :doubtful_exchange(first, second) => {
      choose([:exchanged(first, second)], none, expected, page, ledger)
    }
    :judged(:unexplained, _)
      | :stray_lines
      | :unreadable_amounts
      | :unreadable_footer(_)
      | :no_footer => :silent
  }
}

pub fn Evidence.passes(self, finding: Finding) -> Bool {
  finding.agrees() and self is :silent | :agree
}

// When `fix` may undo an explanation.
pub spec fn is_certain(explanation: Explanation, page: Page, ledger: [u8]) -> Bool {
  said = items(page.text(ledger))
  is_only_slip = every other: Slip {
    findings.slip_fits(other, page, ledger) == (other == explanation.slip())
  }

  explanation.is_on(page)
    and explanation.is_reading(page, ledger)
    and explanation.rival_count(page, ledger) == 0
    and if explanation is :wrong_amount(at, _, placement) {
      // A last word is deleted only if it could be an amount, or the names agree without it.
      is_only_slip
        and (placement is :after
          or placements.resembles_amount_spec(page.last_word(at, ledger))
          or is_confirmed(explanation, page, ledger))
    } else if reading.names_in(said) is not none {
      are_those_confirmed([explanation], page, ledger)
    } else {
      // Lines change places only if that gives each description the same amount as moving the
      // amounts would.
      is_only_slip and match explanation {
        :lines_exchanged(first, second) => said[first].words() == said[second].words()
        else => explanation is :skipped_line(_, _) | :repeated_line(_)
      }
    }
}

// What `fix` undoes.
pub fn Evidence.correction(self, finding: Finding, page: Page, ledger: [u8]) -> Explanation? {
  proved require finding.is_about(page, ledger), @is_right(finding, page, ledger)
  claim if result is some(explanation) { is_certain(explanation, page, ledger) }
  claim if @passes(finding) { result is none }

  // Whatever the descriptions say, an amount that the totals are certain of is restored.
  claim if finding.correction() is some(:miscopied(at, correct)) {
    result?.slip() == Slip.miscopied(at, correct)
  }

  // So is any other certain slip, on a page without names, apart from a skipped line that has
  // rivals.
  claim if page.names() is none {
    has_rivals = finding.correction() is some(:omitted(at, missing))
      and Explanation.skipped_line(at, missing).rival_count(page, ledger) > 0
    result?.slip() == if has_rivals { none } else { finding.correction() }
  }

  // A page that's right isn't changed on account of a slip in its footer's totals.
  claim if finding is :judged(:doubtful_footer(_, _), _)
      and reading.names_agree(items(page.text(ledger))) {
    result is none
  }

  proof on_the_page(page, ledger)
  lone = match self {
    :silent => explanations.first_reading(try finding.correction(), page, ledger)
    :misordered([only]) | :confirmed([only], none) => only

    // The totals alone are enough to restore an amount.
    :unconfirmed(_) if finding.correction() is some(:miscopied(at, correct)) => {
      explanations.first_reading(:miscopied(at, correct), page, ledger)
    }
    :agree | :misordered(_) | :misnamed(_) | :confirmed(_, _) | :unconfirmed(_) => return none
  }

  if lone.has_rivals(page, ledger) { none } else { lone }
}

// An amount that can't be read counts as 0 until it's restored.
fn typed_codes(page: Page, ledger: [u8]) -> List<Residue> {
  proved require page.is_in(ledger), page.footer is not none
  claim result == reading.codes(items(page.text(ledger)))

  page.figures.map(line => {
    text = line.text(ledger)
    line_codes.code(lines.description(text), amount.read(lines.last_word(text)) else 0)
  })
}

// For a page whose totals agree.
fn compare(expected: Names, page: Page, ledger: [u8]) -> Evidence {
  spec said = items(page.text(ledger))

  proved require page.is_in(ledger), page.names() == expected, totals_agree(said)
  claim (result is :agree) == reading.names_agree(said)
  claim match result {
    :misordered(found) => are_those_confirmed(found, page, ledger)
    :misnamed(_) => are_those_confirmed([], page, ledger)
    else => result is :agree
  }

  codes = typed_codes(page, ledger)
  if Names.of(codes) == expected { return :agree }
  var exchanges = List<Explanation>()
  found = slips.fitting(codes, expected.as_totals(codes.size))
  for done, slip in found {
    invariant every explanation: Explanation {
      exchanges.has(explanation)
        == (found[..done].has(explanation.slip()) and is_between_equals(explanation, page))
    }

    invariant explanations.are_in_order(exchanges)
    invariant every exchange in exchanges {
      done > 0 and exchange.rank() <= 2 * found[done - 1].top()
    }

    if slip is :exchanged(first, second) and page.amounts[first] == page.amounts[second] {
      exchanges.push(:lines_exchanged(first, second))
    }
  }

  prove every explanation: Explanation {
    exchanges.has(explanation)
      == (is_candidate(explanation, page, ledger) and is_confirmed(explanation, page, ledger))
  } by {
    when_the_totals_agree(explanation, expected, page, ledger)
  }

  if exchanges.is_empty() { :misnamed(point(codes, expected)) } else { :misordered(exchanges) }
}

// Tries the right amount in both placements. If the names can't choose, it goes in the likelier.
fn place_amount(at: Size, correct: Cents, expected: Names, page: Page, ledger: [u8]) -> Evidence {
  proved require page.is_in(ledger), page.names() == expected, at < page.figures.size
  claim match result {
    :confirmed([:wrong_amount(line, cents, placement)], none) => (line, cents) == (at, correct)
      and is_confirmed_placement(at, correct, placement, page, ledger)
    :unconfirmed(_) => every placement: Placement {
      not is_confirmed_placement(at, correct, placement, page, ledger)
    }
    else => false
  }

  likely = placements.likely(at, correct, page, ledger)
  var trial = Trial.of(typed_codes(page, ledger), expected, Set())
  for placement in [likely, likely.other()] {
    if not placement.is_allowed(at, page, ledger) { continue }
    explanation = Explanation.wrong_amount(at, correct, placement)
    if trial.confirms(explanation, page, ledger) { return :confirmed([explanation], none) }
  }

  var codes = take trial.codes
  codes[at] = code_with(correct, likely, page.figures[at].text(ledger))
  :unconfirmed(point(codes, expected))
}

// Keeps the explanations that the names confirm. Undoing a slip in the footer changes no code.
fn choose(found: [Slip], suspect: Column?, expected: Names, page: Page, ledger: [u8]) -> Evidence {
  spec said = items(page.text(ledger))
  spec is_footer_confirmed = suspect is not none and reading.names_agree(said)

  proved require page.is_in(ledger), page.names() == expected, not totals_agree(said)
  proved require every slip: Slip { found.has(slip) == findings.slip_fits(slip, page, ledger) }
  proved require slips.are_in_order(found), every slip in found { slip is not :miscopied(_, _) }
  claim match result {
    :confirmed(kept, footer_slip) =>
      are_those_confirmed(kept, page, ledger) and (footer_slip is not none) == is_footer_confirmed
    :unconfirmed(_) => are_those_confirmed([], page, ledger) and not is_footer_confirmed
    else => false
  }

  proof on_the_page(page, ledger)
  trial = Trial.of(typed_codes(page, ledger), expected, repeats.find(page, ledger))
  candidates = explanations.readings(found, page, ledger)
  prove every explanation: Explanation {
    candidates.has(explanation) == is_candidate(explanation, page, ledger)
  }

  confirmed = trial.keep_confirmed(candidates, page, ledger)
  footer_slip = if trial.typed == expected { suspect } else { none }
  if confirmed.is_empty() and footer_slip is none { return :unconfirmed(:whole_page) }
  :confirmed(confirmed, footer_slip)
}

// A page can have as many explanations as lines, so each is tried without adding it all up again.
data Trial {
  codes: List<Residue>,
  typed: Names,
  expected: Names,
  gaps: Set<Size>,    // the places where one more code would give the expected names
  spares: Set<Size>,  // the repeats without which the codes would give them
}

fn Trial.of(take codes: List<Residue>, expected: Names, repeats: Set<Size>) -> Trial {
  claim result.codes == old codes, result.expected == expected, result.is_sound()
  claim every at: Size {
    if repeats.has(at) { result.has_tried(at) }
  }

  var gaps = Set<Size>()
  found = slips.fitting(codes, expected.as_totals(codes.size + 1))
  for done, slip in found {
    invariant every at: Size {
      gaps.has(at) == any code: Code { found[..done].has(:omitted(at, code)) }
    }

    if slip is :omitted(at, code) and Code.of(code) is not none { gaps.add(at) }
  }

  prove every at: Size {
    every code: Code {
      found.has(:omitted(at, code))
        == (at <= codes.size and expected.are_sums_of(slips.inserted(codes, at, code)))
    }
  }

  var spares = Set<Size>()
  if not repeats.is_empty() {
    fitting = slips.fitting(codes, expected.as_totals(codes.size - 1), repeats)
    for done, slip in fitting {
      invariant every at: Size { spares.has(at) == fitting[..done].has(:repeated(at)) }

      if slip is :repeated(at) { spares.add(at) }
    }
  }

  Trial { typed: Names.of(codes), codes, expected, gaps, spares }
}

fn Trial.keep_confirmed(
  self,
  candidates: [Explanation],
  page: Page,
  ledger: [u8],
) -> List<Explanation> {
  proved require page.is_in(ledger), page.names() == @expected
  proved require @is_sound(), @codes == reading.codes(items(page.text(ledger)))
  proved require every explanation in candidates {
    explanation.is_on(page) and if explanation is :repeated_line(at) { @has_tried(at) }
  }

  claim every explanation: Explanation {
    result.has(explanation)
      == (candidates.has(explanation) and is_confirmed(explanation, page, ledger))
  }

  claim if explanations.are_in_order(candidates) { explanations.are_in_order(result) }

  var kept = List<Explanation>()
  for candidate in candidates {
    if @confirms(candidate, page, ledger) { kept.push(candidate) }
  }

  kept
}

fn Trial.confirms(self, explanation: Explanation, page: Page, ledger: [u8]) -> Bool {
  proved require page.is_in(ledger), page.names() == @expected, explanation.is_on(page)
  proved require @is_sound(), @codes == reading.codes(items(page.text(ledger)))
  proved require if explanation is :repeated_line(at) { @has_tried(at) }
  claim result == is_confirmed(explanation, page, ledger)

  match explanation {
    :wrong_amount(at, correct, placement) => {
      code = code_with(correct, placement, page.figures[at].text(ledger))
      proof line_codes.after_replacing(@typed, @codes, at, @codes[at], code)
      prove reading.codes(explanation.undone(page, ledger)) == @codes.with_item_at(at, code)
      @typed.replacing(at, @codes[at], code) == @expected
    }
    :lines_exchanged(first, second) => {
      proof codes_after_exchanging(first, second, page, ledger)
      @agrees_with(first, @codes[second], second, @codes[first])
    }
    :amounts_exchanged(first, second) => {
      above = code_with(page.amounts[second], :instead, page.figures[first].text(ledger))
      below = code_with(page.amounts[first], :instead, page.figures[second].text(ledger))
      prove reading.codes(explanation.undone(page, ledger))
        == @codes.with_item_at(first, above).with_item_at(second, below)
      @agrees_with(first, above, second, below)
    }
    :skipped_line(at, _) => @gaps.has(at)
    :repeated_line(at) => {
      prove reading.codes(explanation.undone(page, ledger)) == slips.removed(@codes, at)
      @spares.has(at)
    }
  }
}

// Whether the names would agree with these two codes in these two positions.
fn Trial.agrees_with(self, first: Size, above: Residue, second: Size, below: Residue) -> Bool {
  proved require @typed.are_sums_of(@codes), first < second < @codes.size
  claim result
    == @expected.are_sums_of(@codes.with_item_at(first, above).with_item_at(second, below))

  halfway = @typed.replacing(first, @codes[first], above)
  proof line_codes.after_replacing(@typed, @codes, first, @codes[first], above)
  proof line_codes.after_replacing(
    halfway,
    @codes.with_item_at(first, above),
    second,
    @codes[second],
    below,
  )
  halfway.replacing(second, @codes[second], below) == @expected
}

fn code_with(cents: Cents, placement: Placement, line: [u8]) -> Code {
  line_codes.code(if placement is :instead { lines.description(line) } else { line }, cents)
}

// A wrong code moves the names as a wrong amount moves the totals, so it's found in the same way.
fn point(codes: [Residue], expected: Names) -> Pointer {
  match slips.fitting(codes, expected.as_totals(codes.size)) {
    [:miscopied(at, code)] if Code.of(code) is not none => :one_description(at)
    else => :whole_page
  }
}
