// Puts what was found on a page into words. Line numbers are the file's, as an editor shows them.
import printf
import ./amount
import ./evidence { Evidence, Pointer }
import ./explanations { Explanation }
import ./familiar
import ./findings { Finding }
import ./footer
import ./lines { Line }
import ./pages { Page }
import ./placements { Placement }
import ./totals { Cents, Totals }

pub data Entry { headline: Text, details: List<Text> = [] }

const names_disagree = "the totals agree, but the names don't"

pub fn Entry.of(finding: Finding, evidence: Evidence, page: Page, ledger: [u8]) -> Entry {
  proved require finding.is_about(page, ledger), evidence.is_right(finding, page, ledger)

  // Each explanation that the names confirm has a line of its own.
  claim if evidence is :misordered(found) | :confirmed(found) {
    result.details == describe_all(found, page, ledger) and explanations.are_in_order(found)
  }

  // Otherwise the report is what the totals give. Only a pointer may follow that, and on a page
  // without names nothing does.
  claim if page.names() is none or evidence is :silent {
    result == Entry.of_totals(finding, page, ledger)
  }

  claim if evidence is :unconfirmed(pointer) {
    result.details
      == Entry.of_totals(finding, page, ledger).details + [point(pointer, page, ledger)]
  }

  match evidence {
    :silent => Entry.of_totals(finding, page, ledger)
    :agree => Entry { headline: "the totals and names agree" }
    :misordered(exchanges) => {
      Entry { headline: names_disagree, details: describe_all(exchanges, page, ledger) }
    }
    :misnamed(pointer) => Entry {
      headline: names_disagree,
      details: [point(pointer, page, ledger)],
    }
    :confirmed(found) => Entry.listing(found, page, ledger)
    :unconfirmed(pointer) => {
      var entry = Entry.of_totals(finding, page, ledger)
      entry.details.push(point(pointer, page, ledger))
      entry
    }
  }
}

fn Entry.of_totals(finding: Finding, page: Page, ledger: [u8]) -> Entry {
  proved require finding.is_about(page, ledger)

  // Each explanation that fits has a line of its own.
  claim if finding is :agrees | :explained(_) {
    result.details == describe_all(finding.explanations(), page, ledger)
      and explanations.are_in_order(finding.explanations())
  }

  match finding {
    :agrees => Entry { headline: "the totals agree" }
    :explained(found) => Entry.listing(found, page, ledger)
    :unexplained(expected) => Entry {
      headline: "no single slip explains the totals",
      details: [compare(Totals.of(page.amounts), expected)],
    }
    :stray_lines => Entry {
      headline: "the totals agree, but some lines have no amount",
      details: page.unreadable.map(at => {
        "If {quote(page.figures[at], ledger)} is a heading, start it with \"# \"."
      }),
    }
    :unreadable_amounts => Entry {
      headline: "some amounts can't be read",
      details: page.unreadable.map(at => "Retype {quote(page.figures[at], ledger)}."),
    }
    :unreadable_footer(line) => Entry {
      headline: "the footer can't be read",
      details: [
        "Retype {quote(line, ledger)}.",
        "A footer looks like \"= lines 3  total 8.25  weighted 7.25  squared 6.75\".",
      ],
    }
    :no_footer => Entry {
      headline: "there is no footer",
      details: ["Nothing has been checked from {quote(page.figures[0], ledger)} on."],
    }
  }
}

// Says what `fix` did to the page. If a pointer is called for, the details have it already.
pub fn Entry.add_outcome(edit self, undone: Explanation?, is_mended: Bool) {
  claim if undone is none or is_mended { @details == old @details }

  @headline += match (undone, is_mended) {
    (none, _) => ". The page is left unchanged"
    (some(_), true) => ". The page has been corrected"
    (some(_), false) => ". The page has been corrected, but doesn't pass yet"
  }

  if undone is some(:skipped_line(_, _, _)) and not is_mended {
    @details.push("Type its description from the paper, in place of \"(omitted line)\".")
  }
}

pub fn Entry.add_to(self, edit report: Text, page: Page) {
  claim report
    == old report
      + "Page {page.number}: {@headline}.\n"
      + @details.flat_map(detail => "  {detail}\n".bytes)

  report.add("Page {page.number}: {@headline}.\n")
  for detail in @details { report.add("  {detail}\n") }
}

fn Entry.listing(found: [Explanation], page: Page, ledger: [u8]) -> Entry {
  headline: Text = match found {
    [:miscopied_footer(_)] => "only one of the footer's figures disagrees"
    [_] => "one slip explains the totals"
    else => "{found.size} explanations fit, and only the paper can settle which is right"
  }

  Entry { headline, details: describe_all(found, page, ledger) }
}

fn describe_all(found: [Explanation], page: Page, ledger: [u8]) -> List<Text> {
  claim result.size == found.size
  claim every i, explanation in found {
    result[i]
      == describe(explanation, headings_around(skipped_at(explanation), page, ledger), page, ledger)
  }

  // A line that's skipped beside n headings has n + 1 explanations, so they share one search.
  var details = List<Text>(), at: Size? = none, headings = List<Line>()
  details.reserve(found.size)
  for explanation in found {
    invariant headings == headings_around(at, page, ledger)

    if skipped_at(explanation) != at {
      at = skipped_at(explanation)
      headings = headings_around(at, page, ledger)
    }

    details.push(describe(explanation, headings, page, ledger))
  }

  details
}

fn skipped_at(explanation: Explanation) -> Size? {
  if explanation is :skipped_line(at, _, _) { at } else { none }
}

fn headings_around(skipped: Size?, page: Page, ledger: [u8]) -> List<Line> {
  page.headings_after(skipped else return [], ledger)
}

// For a skipped line, `headings` has those between the figures on either side of it.
fn describe(explanation: Explanation, headings: [Line], page: Page, ledger: [u8]) -> Text {
  match explanation {
    :miscopied_footer(column) => {
      expected = page.expected else panic("a footer that's suspected can be read")
      "The footer has \"{footer.column_text(expected.totals, column)}\", and may be a miscopy of "
        + "\"{footer.column_text(Totals.of(page.amounts), column)}\"."
    }
    :doubled_footer(_) => {
      "A footer was typed twice: line {page.last.number} repeats line {page.previous.number}."
    }
    :wrong_amount(at, correct, confirmed) => {
      "The amount on {quote(page.figures[at], ledger)} should be {amount.text(correct)}. "
        + reason(at, correct, confirmed, page, ledger)
    }
    :lines_exchanged(first, second) => {
      kind = if second == first + 1 { "neighboring lines" } else { "lines" }
      "Two {kind} changed places: {quote(page.figures[first], ledger)} and "
        + "{quote(page.figures[second], ledger)}."
    }
    :amounts_exchanged(first, second) => {
      (upper, lower) = (page.figures[first], page.figures[second])
      "Only the amounts changed places: "
        + "{quote(upper, ledger)} should be {amount.text(page.amounts[second])}, and "
        + "{quote(lower, ledger)} should be {amount.text(page.amounts[first])}."
    }
    :skipped_line(at, missing, headings_above) => {
      above: Line? = headings.get(headings_above - 1) else page.figures.get(at - 1)
      below: Line? = headings.get(headings_above) else page.figures.get(at)
      describe_skipped(missing, above, below, ledger)
    }
    :repeated_line(at) => {
      "A line was typed twice: {quote(page.figures[at], ledger)} repeats line "
        + "{page.figures[at - 1].number}."
    }
  }
}

// The lines above and below a skipped one may be figures or headings.
fn describe_skipped(missing: Cents, above: Line?, below: Line?, ledger: [u8]) -> Text {
  place = match (above, below) {
    (some(upper), some(lower)) => " between {quote(upper, ledger)} and {quote(lower, ledger)}"
    (some(upper), none) => " at the foot of the page, after {quote(upper, ledger)}"
    (none, some(lower)) => " at the top of the page, before {quote(lower, ledger)}"
    (none, none) => ", and it was the page's only one"
  }

  "A line for {amount.text(missing)} was skipped{place}."
}

// How an amount came to be wrong. Any placement is the one that the names confirm.
fn reason(at: Size, correct: Cents, confirmed: Placement?, page: Page, ledger: [u8]) -> Str {
  if not page.unreadable.is_empty()
      or placements.choose(confirmed, at, correct, page, ledger) is :after {
    return "It's garbled or was left out."
  }

  neighbors = page.amounts[..at].last_items(1) + page.amounts[at + 1..].first_items(1)
  familiar.cause(lines.last_word(page.figures[at].text(ledger)), correct, neighbors).explanation
}

fn point(pointer: Pointer, page: Page, ledger: [u8]) -> Text {
  match pointer {
    :one_description(at) => {
      "The description on {quote(page.figures[at], ledger)} differs from the paper."
    }
    :whole_page => "Compare the descriptions, and the footer's names, with the paper."
  }
}

fn compare(typed: Totals, expected: Totals) -> Text {
  "The page has {summary(typed)}, and its footer says {summary(expected)}."
}

fn summary(totals: Totals) -> Text {
  "{totals.lines.with_noun("figure", "figures")} with a total of {amount.text(totals.plain)}"
}

// Someone else typed the line, so it mustn't be able to send control codes to the terminal.
fn quote(line: Line, ledger: [u8]) -> Text {
  var text = List<u8>()
  for word in line.text(ledger).words() {
    if not text.is_empty() { text.push(' ') }
    text.extend(word)
  }

  "line {line.number} ({printf.replace_control_chars(text.utf8_lossy())})"
}
