// What a footer's names add to the finding that its totals gave.
import ./amount
import ./explanations { Explanation }
import ./lines
import ./modular { Residue }
import ./names { Code, Names }
import ./pages { Finding, Page }
import ./slips

// Where to look on the paper, when the names disagree and can't be mended.
pub type Pointer = one_description(at: Size) | whole_page

pub type Evidence =
  | silent  // there are no names, or no explanation for them to bear on
  | agree
  | misordered(List<Explanation>)  // the totals agree, and each of these would mend the names
  | misnamed(Pointer)              // the totals agree, and no exchange would

pub fn weigh(finding: Finding, page: Page, ledger: [u8]) -> Evidence {
  expected = page.names() else return :silent
  if finding.agrees() { compare(expected, page, ledger) } else { :silent }
}

pub fn Evidence.passes(self, finding: Finding) -> Bool {
  finding.agrees() and self is :silent | :agree
}

// What `fix` undoes.
pub fn Evidence.correction(self, finding: Finding, page: Page, ledger: [u8]) -> Explanation? {
  match self {
    :silent => explanations.first_reading(try finding.correction(), page, ledger)
    :misordered([only]) => only
    :agree | :misordered(_) | :misnamed(_) => none
  }
}

// An amount that can't be read counts as 0 until it's restored.
fn typed_codes(page: Page, ledger: [u8]) -> List<Residue> {
  page.figures.map(line => {
    text = line.text(ledger)
    names.code(lines.description(text), amount.read(lines.last_word(text)) else 0)
  })
}

// For a page whose totals agree.
fn compare(expected: Names, page: Page, ledger: [u8]) -> Evidence {
  codes = typed_codes(page, ledger)
  if Names.of(codes) == expected { return :agree }
  var exchanges = List<Explanation>()
  for slip in slips.explanations(codes, expected.as_totals(codes.size)) {
    if slip is :exchanged(first, second) and page.amounts[first] == page.amounts[second] {
      exchanges.push(:lines_exchanged(first, second))
    }
  }

  if exchanges.is_empty() { :misnamed(point(codes, expected)) } else { :misordered(exchanges) }
}

// A wrong code moves the names as a wrong amount moves the totals, so it's found in the same way.
fn point(codes: [Residue], expected: Names) -> Pointer {
  match slips.explanations(codes, expected.as_totals(codes.size)) {
    [:miscopied(at, code)] if Code.of(code) is not none => :one_description(at)
    else => :whole_page
  }
}
