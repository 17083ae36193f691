// Puts what was found on a page into words. Line numbers are the file's, as an editor shows them.
import printf
import ./amount
import ./evidence { Evidence, Pointer }
import ./explanations { Explanation }
import ./familiar
import ./findings { Finding }
import ./footer
import ./lines { Line }
import ./pages { Page }
import ./slips { Slip }
import ./totals { Cents, Column, Totals }

pub data Entry { headline: Text, details: List<Text> = [] }

const names_disagree = "the totals agree, but the names don't"

pub fn Entry.of(finding: Finding, evidence: Evidence, page: Page, ledger: [u8]) -> Entry {
  proved require finding.is_about(page, ledger), evidence.is_right(finding, page, ledger)

  // Each explanation that the names confirm has a line of its own, below any that suspects the
  // footer.
  claim if evidence is :misordered(found) | :confirmed(found, none) {
    result.details == describe_all(found, page, ledger) and explanations.are_in_order(found)
  }

  claim if evidence is :confirmed(rivals, some(_)) {
    result.details[1..] == describe_all(rivals, page, ledger) and explanations.are_in_order(rivals)
  }

  // Otherwise the report is what the totals give. Only a pointer may follow that, and on a page
  // without names nothing does.
  claim if page.names() is none or evidence is :silent {
    result == Entry.of_totals(finding, page, ledger)
  }

  claim if evidence is :unconfirmed(pointer) {
    result.details
      == Entry.of_totals(finding, page, ledger).details + [point(pointer, page, ledger)]
  }

  match evidence {
    :silent => Entry.of_totals(finding, page, ledger)
    :agree => Entry { headline: "the totals and names agree" }
    :misordered(exchanges) => {
      Entry { headline: names_disagree, details: describe_all(exchanges, page, ledger) }
    }
    :misnamed(pointer) => Entry {
      headline: names_disagree,
      details: [point(pointer, page, ledger)],
    }
    :confirmed(found, none) => Entry.listing(describe_all(found, page, ledger))
    :confirmed(rivals, some(column)) => {
      expected = page.expected else panic("a page that has names has a footer that can be read")
      Entry.doubting_footer(column, expected.totals, describe_all(rivals, page, ledger), page)
    }
    :unconfirmed(pointer) => {
      var entry = Entry.of_totals(finding, page, ledger)
      entry.details.push(point(pointer, page, ledger))
      entry
    }
  }
}

fn Entry.of_totals(finding: Finding, page: Page, ledger: [u8]) -> Entry {
  proved require page.is_in(ledger), slips.are_in_order(finding.suggestions())

  // Each explanation that fits has a line of its own, below any that suspects the footer.
  claim if finding is :judged(:agrees | :certain(_) | :several(_), _) | :doubtful_exchange(_, _) {
    result.details == describe_slips(finding.suggestions(), page, ledger)
  }

  claim if finding is :judged(:doubtful_footer(_, rivals), _) {
    result.details[1..] == describe_slips(rivals, page, ledger)
  }

  match finding {
    :judged(:agrees, _) => Entry { headline: "the totals agree" }
    :judged(:certain(slip), _) => Entry.listing(describe_slips([slip], page, ledger))
    :judged(:several(found), _) => Entry.listing(describe_slips(found, page, ledger))
    :doubtful_exchange(first, second) => {
      Entry.listing(describe_slips([:exchanged(first, second)], page, ledger))
    }
    :judged(:doubtful_footer(column, rivals), expected) => {
      Entry.doubting_footer(column, expected, describe_slips(rivals, page, ledger), page)
    }
    :judged(:unexplained, expected) => Entry {
      headline: "no single slip explains the totals",
      details: [compare(Totals.of(page.amounts), expected)],
    }
    :filled_in(at, correct) => Entry.listing([describe_missing(page.figures[at], correct, ledger)])
    :stray_lines => Entry {
      headline: "the totals agree, but some lines have no amount",
      details: page.unreadable.map(at => {
        "If {quote(page.figures[at], ledger)} is a heading, start it with \"# \"."
      }),
    }
    :unreadable_amounts => Entry {
      headline: "some amounts can't be read",
      details: page.unreadable.map(at => "Retype {quote(page.figures[at], ledger)}."),
    }
    :unreadable_footer(line) => Entry {
      headline: "the footer can't be read",
      details: [
        "Retype {quote(line, ledger)}.",
        "A footer looks like \"= lines 3  total 8.25  weighted 7.25  squared 6.75\".",
      ],
    }
    :no_footer => Entry {
      headline: "there is no footer",
      details: ["Nothing has been checked from {quote(page.figures[0], ledger)} on."],
    }
  }
}

// Says what `fix` did to the page. If a pointer is called for, the details have it already.
pub fn Entry.add_outcome(edit self, undone: Explanation?, is_mended: Bool) {
  claim if undone is none or is_mended { @details == old @details }

  @headline += match (undone, is_mended) {
    (none, _) => ". The page is left unchanged"
    (some(_), true) => ". The page has been corrected"
    (some(_), false) => ". The page has been corrected, but doesn't pass yet"
  }

  if undone is some(:skipped_line(_, _)) and not is_mended {
    @details.push("Type its description from the paper, in place of \"(omitted line)\".")
  }
}

pub fn Entry.add_to(self, edit report: Text, page: Page) {
  claim report
    == old report
      + "Page {page.number}: {@headline}.\n"
      + @details.flat_map(detail => "  {detail}\n".bytes)

  report.add("Page {page.number}: {@headline}.\n")
  for detail in @details { report.add("  {detail}\n") }
}

fn Entry.listing(take details: List<Text>) -> Entry {
  headline = if details.size == 1 {
    "one slip explains the totals"
  } else {
    "{details.size} explanations fit, and only the paper can settle which is right"
  }

  Entry { headline, details }
}

fn Entry.doubting_footer(
  column: Column,
  expected: Totals,
  take rivals: List<Text>,
  page: Page,
) -> Entry {
  suspicion = "The footer has \"{footer.column_text(expected, column)}\", and may be a miscopy of "
    + "\"{footer.column_text(Totals.of(page.amounts), column)}\"."
  if rivals.is_empty() {
    Entry { headline: "only one of the footer's figures disagrees", details: [suspicion] }
  } else {
    Entry.listing([suspicion] + rivals)
  }
}

fn describe_slips(found: [Slip], page: Page, ledger: [u8]) -> List<Text> {
  proved require page.is_in(ledger), slips.are_in_order(found)
  claim result == describe_all(explanations.readings(found, page, ledger), page, ledger)
    and explanations.are_in_order(explanations.readings(found, page, ledger))

  describe_all(explanations.readings(found, page, ledger), page, ledger)
}

fn describe_all(found: [Explanation], page: Page, ledger: [u8]) -> List<Text> {
  claim result == found.flat_map(explanation => describe(explanation, page, ledger))

  found.flat_map(explanation => describe(explanation, page, ledger))
}

// Returns a line for the explanation, and one for each of its rivals.
fn describe(explanation: Explanation, page: Page, ledger: [u8]) -> List<Text> {
  claim result.size == 1 + explanation.rival_count(page, ledger)

  line = match explanation {
    :wrong_amount(at, correct, :instead) if page.unreadable.is_empty() => {
      neighbors = page.amounts[..at].last_items(1) + page.amounts[at + 1..].first_items(1)
      word = lines.last_word(page.figures[at].text(ledger))
      cause = familiar.cause(word, correct, neighbors)
      "{describe_right_amount(page.figures[at], correct, ledger)} {cause.explanation}"
    }
    :wrong_amount(at, correct, _) => describe_missing(page.figures[at], correct, ledger)
    :lines_exchanged(first, second) => {
      kind = if second == first + 1 { "neighboring lines" } else { "lines" }
      "Two {kind} changed places: {quote(page.figures[first], ledger)} and "
        + "{quote(page.figures[second], ledger)}."
    }
    :amounts_exchanged(first, second) => {
      (upper, lower) = (page.figures[first], page.figures[second])
      "Only the amounts changed places: "
        + "{quote(upper, ledger)} should be {amount.text(page.amounts[second])}, and "
        + "{quote(lower, ledger)} should be {amount.text(page.amounts[first])}."
    }
    :skipped_line(at, missing) => return describe_skipped(at, missing, page, ledger)
    :repeated_line(at) => {
      "A line was typed twice: {quote(page.figures[at], ledger)} repeats line "
        + "{page.figures[at - 1].number}."
    }
  }

  [line]
}

fn describe_skipped(at: Size, missing: Cents, page: Page, ledger: [u8]) -> List<Text> {
  var details = List<Text>()
  if page.has_doubled_footer(ledger) {
    details.push(
      "A footer was typed twice: line {page.last.number} repeats line {page.previous.number}."
    )
  }

  var above: Line? = page.figures.get(at - 1)
  for heading in page.headings_after(at, ledger) {
    details.push(describe_place(missing, above, heading, ledger))
    above = heading
  }

  details.push(describe_place(missing, above, page.figures.get(at), ledger))
  details
}

// The lines above and below a skipped one may be figures or headings.
fn describe_place(missing: Cents, above: Line?, below: Line?, ledger: [u8]) -> Text {
  place = match (above, below) {
    (some(upper), some(lower)) => " between {quote(upper, ledger)} and {quote(lower, ledger)}"
    (some(upper), none) => " at the foot of the page, after {quote(upper, ledger)}"
    (none, some(lower)) => " at the top of the page, before {quote(lower, ledger)}"
    (none, none) => ", and it was the page's only one"
  }

  "A line for {amount.text(missing)} was skipped{place}."
}

fn describe_missing(line: Line, correct: Cents, ledger: [u8]) -> Text {
  "{describe_right_amount(line, correct, ledger)} It's garbled or was left out."
}

fn describe_right_amount(line: Line, correct: Cents, ledger: [u8]) -> Text {
  "The amount on {quote(line, ledger)} should be {amount.text(correct)}."
}

fn point(pointer: Pointer, page: Page, ledger: [u8]) -> Text {
  match pointer {
    :one_description(at) => {
      "The description on {quote(page.figures[at], ledger)} differs from the paper."
    }
    :whole_page => "Compare the descriptions, and the footer's names, with the paper."
  }
}

fn compare(typed: Totals, expected: Totals) -> Text {
  "The page has {summary(typed)}, and its footer says {summary(expected)}."
}

fn summary(totals: Totals) -> Text {
  "{totals.lines.with_noun("figure", "figures")} with a total of {amount.text(totals.plain)}"
}

// Someone else typed the line, so it mustn't be able to send control codes to the terminal.
fn quote(line: Line, ledger: [u8]) -> Text {
  words = line.text(ledger).words().map(word => word.utf8_lossy())
  "line {line.number} ({printf.replace_control_chars(words.join(" "))})"
}
