// What a footer's names add to the finding that its totals gave.
import ./amount
import ./explanations { Explanation, Place }
import ./lines
import ./modular { Residue }
import ./names { Code, Names }
import ./pages { Finding, Page }
import ./slips { Slip }
import ./totals { Cents, Column }

// Where to look on the paper, when the names disagree and can't be mended.
pub type Pointer = one_description(at: Size) | whole_page

pub type Evidence =
  | silent  // there are no names, or no explanation for them to bear on
  | agree
  | misordered(List<Explanation>)  // the totals agree, and each of these would mend the names
  | misnamed(Pointer)              // the totals agree, and no exchange would
  | confirmed(List<Explanation>, footer_slip: Column?)
  | unconfirmed(Pointer)

pub fn weigh(finding: Finding, page: Page, ledger: [u8]) -> Evidence {
  expected = page.names() else return :silent
  match finding {
    :judged(:agrees, _) => compare(expected, page, ledger)
    :judged(:certain(:miscopied(at, correct)), _) | :filled_in(at, correct) => {
      place_amount(at, correct, expected, page, ledger)
    }
    else => :silent
  }
}

pub fn Evidence.passes(self, finding: Finding) -> Bool {
  finding.agrees() and self is :silent | :agree
}

// What `fix` undoes.
pub fn Evidence.correction(self, finding: Finding, page: Page, ledger: [u8]) -> Explanation? {
  match self {
    :silent => explanations.first_reading(try finding.correction(), page, ledger)
    :misordered([only]) | :confirmed([only], none) => only

    // The totals alone are enough to restore an amount.
    :unconfirmed(_) if finding.correction() is some(:miscopied(at, correct)) => {
      explanations.first_reading(:miscopied(at, correct), page, ledger)
    }
    :agree | :misordered(_) | :misnamed(_) | :confirmed(_, _) | :unconfirmed(_) => none
  }
}

// An amount that can't be read counts as 0 until it's restored.
fn typed_codes(page: Page, ledger: [u8]) -> List<Residue> {
  page.figures.map(line => {
    text = line.text(ledger)
    names.code(lines.description(text), amount.read(lines.last_word(text)) else 0)
  })
}

// For a page whose totals agree.
fn compare(expected: Names, page: Page, ledger: [u8]) -> Evidence {
  codes = typed_codes(page, ledger)
  if Names.of(codes) == expected { return :agree }
  var exchanges = List<Explanation>()
  for slip in slips.explanations(codes, expected.as_totals(codes.size)) {
    if slip is :exchanged(first, second) and page.amounts[first] == page.amounts[second] {
      exchanges.push(:lines_exchanged(first, second))
    }
  }

  if exchanges.is_empty() { :misnamed(point(codes, expected)) } else { :misordered(exchanges) }
}

// Tries the right amount in both places. If the names can't choose, it goes in the likelier.
fn place_amount(at: Size, correct: Cents, expected: Names, page: Page, ledger: [u8]) -> Evidence {
  likely = explanations.likely_place(at, correct, page, ledger)
  line = page.figures[at].text(ledger)
  var codes = typed_codes(page, ledger)
  for place in [likely, likely.other()] {
    codes[at] = code_with(correct, place, line)
    if Names.of(codes) == expected { return :confirmed([:wrong_amount(at, correct, place)], none) }
  }

  codes[at] = code_with(correct, likely, line)
  :unconfirmed(point(codes, expected))
}

fn code_with(cents: Cents, place: Place, line: [u8]) -> Code {
  names.code(if place is :instead { lines.description(line) } else { line }, cents)
}

// A wrong code moves the names as a wrong amount moves the totals, so it's found in the same way.
fn point(codes: [Residue], expected: Names) -> Pointer {
  match slips.explanations(codes, expected.as_totals(codes.size)) {
    [:miscopied(at, code)] if Code.of(code) is not none => :one_description(at)
    else => :whole_page
  }
}
