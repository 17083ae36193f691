// What a footer's names add to the finding that its totals gave.
import ./amount
import ./explanations { Explanation, Place }
import ./lines
import ./modular { Residue }
import ./names { Code, Names }
import ./pages { Finding, Page }
import ./slips { Slip }
import ./totals { Cents, Column }

// Where to look on the paper, when the names disagree and can't be mended.
pub type Pointer = one_description(at: Size) | whole_page

pub type Evidence =
  | silent  // there are no names, or no explanation for them to bear on
  | agree
  | misordered(List<Explanation>)  // the totals agree, and each of these would mend the names
  | misnamed(Pointer)              // the totals agree, and no exchange would
  | confirmed(List<Explanation>, footer_slip: Column?)
  | unconfirmed(Pointer)

pub fn weigh(finding: Finding, page: Page, ledger: [u8]) -> Evidence {
  expected = page.names() else return :silent
  match finding {
    :judged(:agrees, _) => compare(expected, page, ledger)
    :judged(:certain(:miscopied(at, correct)), _) | :filled_in(at, correct) => {
      place_amount(at, correct, expected, page, ledger)
    }
    :judged(:certain(slip), _) => choose([slip], none, expected, page, ledger)
    :judged(:several(found), _) => choose(found, none, expected, page, ledger)
    :judged(:doubtful_footer(column, rivals), _) => choose(rivals, column, expected, page, ledger)
    :doubtful_exchange(first, second) => {
      choose([:exchanged(first, second)], none, expected, page, ledger)
    }
    :judged(:unexplained, _)
      | :stray_lines
      | :unreadable_amounts
      | :unreadable_footer(_)
      | :no_footer => :silent
  }
}

pub fn Evidence.passes(self, finding: Finding) -> Bool {
  finding.agrees() and self is :silent | :agree
}

// What `fix` undoes.
pub fn Evidence.correction(self, finding: Finding, page: Page, ledger: [u8]) -> Explanation? {
  match self {
    :silent => explanations.first_reading(try finding.correction(), page, ledger)
    :misordered([only]) | :confirmed([only], none) => only

    // The totals alone are enough to restore an amount.
    :unconfirmed(_) if finding.correction() is some(:miscopied(at, correct)) => {
      explanations.first_reading(:miscopied(at, correct), page, ledger)
    }
    :agree | :misordered(_) | :misnamed(_) | :confirmed(_, _) | :unconfirmed(_) => none
  }
}

// An amount that can't be read counts as 0 until it's restored.
fn typed_codes(page: Page, ledger: [u8]) -> List<Residue> {
  page.figures.map(line => {
    text = line.text(ledger)
    names.code(lines.description(text), amount.read(lines.last_word(text)) else 0)
  })
}

// For a page whose totals agree.
fn compare(expected: Names, page: Page, ledger: [u8]) -> Evidence {
  codes = typed_codes(page, ledger)
  if Names.of(codes) == expected { return :agree }
  var exchanges = List<Explanation>()
  for slip in slips.explanations(codes, expected.as_totals(codes.size)) {
    if slip is :exchanged(first, second) and page.amounts[first] == page.amounts[second] {
      exchanges.push(:lines_exchanged(first, second))
    }
  }

  if exchanges.is_empty() { :misnamed(point(codes, expected)) } else { :misordered(exchanges) }
}

// Tries the right amount in both places. If the names can't choose, it goes in the likelier.
fn place_amount(at: Size, correct: Cents, expected: Names, page: Page, ledger: [u8]) -> Evidence {
  likely = explanations.likely_place(at, correct, page, ledger)
  var trial = Trial.of(typed_codes(page, ledger), expected)
  for place in [likely, likely.other()] {
    explanation = Explanation.wrong_amount(at, correct, place)
    if trial.confirms(explanation, page, ledger) { return :confirmed([explanation], none) }
  }

  var codes = take trial.codes
  codes[at] = code_with(correct, likely, page.figures[at].text(ledger))
  :unconfirmed(point(codes, expected))
}

// Keeps the explanations that the names confirm. Undoing a slip in the footer changes no code.
fn choose(found: [Slip], suspect: Column?, expected: Names, page: Page, ledger: [u8]) -> Evidence {
  trial = Trial.of(typed_codes(page, ledger), expected)
  confirmed = explanations.readings(found, page, ledger)
    .filter(explanation => trial.confirms(explanation, page, ledger))
  footer_slip = if trial.typed == expected { suspect } else { none }
  if confirmed.is_empty() and footer_slip is none { return :unconfirmed(:whole_page) }
  :confirmed(confirmed, footer_slip)
}

// A page can have as many explanations as lines, so each is tried without adding it all up again.
data Trial {
  codes: List<Residue>,
  typed: Names,
  expected: Names,
  gaps: Set<Size>,  // the places where one more code would give the expected names
}

fn Trial.of(take codes: List<Residue>, expected: Names) -> Trial {
  var gaps = Set<Size>()
  for slip in slips.explanations(codes, expected.as_totals(codes.size + 1)) {
    if slip is :omitted(at, code) and Code.of(code) is not none { gaps.add(at) }
  }

  Trial { typed: Names.of(codes), codes, expected, gaps }
}

fn Trial.confirms(self, explanation: Explanation, page: Page, ledger: [u8]) -> Bool {
  match explanation {
    :wrong_amount(at, correct, place) => {
      @agrees_with([(at, code_with(correct, place, page.figures[at].text(ledger)))])
    }
    :lines_exchanged(first, second) => {
      @agrees_with([(first, @codes[second]), (second, @codes[first])])
    }
    :amounts_exchanged(first, second) => @agrees_with([
      (first, code_with(page.amounts[second], :instead, page.figures[first].text(ledger))),
      (second, code_with(page.amounts[first], :instead, page.figures[second].text(ledger))),
    ])
    :skipped_line(at, _) => @gaps.has(at)
  }
}

// Whether the names would agree with these codes in these positions, which all differ.
fn Trial.agrees_with(self, changes: [(Size, Residue)]) -> Bool {
  var sums = @typed
  for (at, code) in changes { sums = sums.adding(at, modular.subtract(code, @codes[at])) }
  sums == @expected
}

fn code_with(cents: Cents, place: Place, line: [u8]) -> Code {
  names.code(if place is :instead { lines.description(line) } else { line }, cents)
}

// A wrong code moves the names as a wrong amount moves the totals, so it's found in the same way.
fn point(codes: [Residue], expected: Names) -> Pointer {
  match slips.explanations(codes, expected.as_totals(codes.size)) {
    [:miscopied(at, code)] if Code.of(code) is not none => :one_description(at)
    else => :whole_page
  }
}
