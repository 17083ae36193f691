// Puts what was found on a page into words. Line numbers are the file's, as an editor shows them.
import printf
import ./amount
import ./familiar
import ./footer
import ./lines { Line }
import ./pages { Finding, Page }
import ./slips { Slip }
import ./totals { Cents, Totals }

pub data Entry { headline: Text, details: List<Text> = [] }

pub fn Entry.of(finding: Finding, page: Page, ledger: [u8]) -> Entry {
  // Each explanation that fits has a line of its own, below any that suspects the footer.
  claim if finding is :judged(judged, _) and judged is not :unexplained {
    first = Int(judged is :doubtful_footer(_, _))
    result.details.size == first + finding.suggestions().size
      and every at, slip in finding.suggestions() {
        describe(slip, page, ledger) returns _
          and result.details[first + at] == describe(slip, page, ledger)
      }
  }

  match finding {
    :judged(:agrees, _) => Entry { headline: "the totals agree" }
    :judged(:certain(slip), _) => Entry {
      headline: "one slip explains the totals",
      details: [describe(slip, page, ledger)],
    }
    :judged(:several(slips), _) => Entry {
      headline: ambiguity(slips.size),
      details: slips.map(slip => describe(slip, page, ledger)),
    }
    :judged(:doubtful_footer(column, rivals), expected) => {
      suspicion =
        "The footer has \"{footer.column_text(expected, column)}\", and may be a miscopy of "
          + "\"{footer.column_text(Totals.of(page.amounts), column)}\"."
      Entry {
        headline: if rivals.is_empty() {
          "only one of the footer's figures disagrees"
        } else {
          ambiguity(rivals.size + 1)
        },
        details: [suspicion] + rivals.map(slip => describe(slip, page, ledger)),
      }
    }
    :judged(:unexplained, expected) => Entry {
      headline: "no single slip explains the totals",
      details: [compare(Totals.of(page.amounts), expected)],
    }
    :filled_in(at, correct) => Entry {
      headline: "one slip explains the totals",
      details: ["{correction(page.figures[at], correct, ledger)} It's garbled or was left out."],
    }
    :stray_lines => Entry {
      headline: "the totals agree, but some lines have no amount",
      details: page.unreadable.map(at => {
        "If {quote(page.figures[at], ledger)} is a heading, start it with \"# \"."
      }),
    }
    :unreadable_amounts => Entry {
      headline: "some amounts can't be read",
      details: page.unreadable.map(at => "Retype {quote(page.figures[at], ledger)}."),
    }
    :unreadable_footer(line) => Entry {
      headline: "the footer can't be read",
      details: [
        "Retype {quote(line, ledger)}.",
        "A footer looks like \"= lines 3  total 8.25  weighted 7.25  squared 6.75\".",
      ],
    }
    :no_footer => Entry {
      headline: "there is no footer",
      details: ["Nothing has been checked from {quote(page.figures[0], ledger)} on."],
    }
  }
}

pub fn Entry.add_to(self, edit report: Text, page: Page) {
  claim report
    == old report
      + "Page {page.number}: {@headline}.\n"
      + @details.flat_map(detail => "  {detail}\n".bytes)

  report.add("Page {page.number}: {@headline}.\n")
  for detail in @details { report.add("  {detail}\n") }
}

fn ambiguity(count: Size) -> Text {
  "{count} explanations fit, and only the paper can settle which is right"
}

fn describe(slip: Slip, page: Page, ledger: [u8]) -> Text {
  match slip {
    :miscopied(at, correct) => {
      neighbors = page.amounts[..at].last_items(1) + page.amounts[at + 1..].first_items(1)
      word = lines.last_word(page.figures[at].text(ledger))
      cause = familiar.cause(word, correct, neighbors)
      "{correction(page.figures[at], correct, ledger)} {cause.explanation}"
    }
    :exchanged(first, second) => {
      kind = if second == first + 1 { "neighboring lines" } else { "lines" }
      "Two {kind} changed places: {quote(page.figures[first], ledger)} and "
        + "{quote(page.figures[second], ledger)}. "
        + "Check on the paper that their descriptions moved too."
    }
    :omitted(at, missing) => {
      "A line for {amount.text(missing)} was skipped{place(at, page, ledger)}."
    }
  }
}

fn correction(line: Line, correct: Cents, ledger: [u8]) -> Text {
  "The amount on {quote(line, ledger)} should be {amount.text(correct)}."
}

// Where an omitted line belongs, given how many figures are above it.
fn place(at: Size, page: Page, ledger: [u8]) -> Text {
  match (page.figures.get(at - 1), page.figures.get(at)) {
    (some(above), some(below)) => " between {quote(above, ledger)} and {quote(below, ledger)}"
    (some(above), none) => " at the foot of the page, after {quote(above, ledger)}"
    (none, some(below)) => " at the top of the page, before {quote(below, ledger)}"
    (none, none) => ", and it was the page's only one"
  }
}

fn compare(typed: Totals, expected: Totals) -> Text {
  "The page has {summary(typed)}, and its footer says {summary(expected)}."
}

fn summary(totals: Totals) -> Text {
  "{totals.lines.with_noun("figure", "figures")} with a total of {amount.text(totals.plain)}"
}

// Someone else typed the line, so it mustn't be able to send control codes to the terminal.
fn quote(line: Line, ledger: [u8]) -> Text {
  words = line.text(ledger).words().map(word => word.utf8_lossy())
  "line {line.number} ({printf.replace_control_chars(words.join(" "))})"
}
