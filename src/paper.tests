// Seals drawn ledgers, makes one slip at a time, and holds what fix prints against the paper. These
// tests know what would harm a treasurer, and nothing of how slips are found.
import ./review
import ./seal

// There are few, so that lines and pages are often alike.
table Entry | text: Str {
  fee       | "Referee -35.00"
  ann       | "Ann 5.00"
  bob       | "Bob 5.00"
  nil       | "Fines 0.00"
  heading   | "# Costs"
  rule      | " ###"
  blank     | ""
  page_end  | "="
}

type Entries = List<Entry> where it.size <= 12
data Paper { entries: Entries, has_names: Bool, page_length: Short? }
type Short = Int where 1 <= it <= 3

// The sealed ledger's lines. It ends with a figure, since one that has none can't be sealed.
fn Paper.sealed(self) -> List<Text> {
  ledger = (@entries + [Entry.fee]).map(entry => "{entry.text}\n").join("")
  seal.sealed(ledger, @page_length, @has_names).utf8_lossy().lines().map(line => "{line}")
}

fn as_ledger(lines: [Text]) -> Text { lines.map(line => "{line}\n").join("") }

test "a footer that's typed twice never makes fix add a line" (paper: Paper) {
  sealed = paper.sealed()
  for at, line in sealed {
    if not line.starts_with("=") { continue }
    for again in [line, "\n# Carried over\n{line}", line.upper_ascii().replace(".00", "")] {
      typed = as_ledger(sealed[..at + 1] + [again] + sealed[at + 1..])
      fixed = review.fix(typed)
      expect fixed.ledger.utf8_lossy() == typed and not fixed.all_agree
    }
  }
}

fn is_figure(line: Str) -> Bool { line.get(0) is some('A'..='Z') }

fn without_blanks(ledger: Str) -> List<Text> {
  ledger.lines().filter(line => not line.is_blank()).map(line => "{line}")
}

// fix either prints these lines, wherever it puts the blank ones, or leaves the choice to the user.
fn expect_restored_or_left(typed: [Text], restored: [Text]) {
  fixed = review.fix(as_ledger(typed))
  if fixed.ledger == as_ledger(typed).bytes {
    expect not fixed.all_agree and fixed.report.contains("explanations fit")
  } else {
    expect without_blanks(fixed.ledger.utf8_lossy()) == without_blanks(as_ledger(restored))
  }
}

test "after a figure is typed twice, every heading keeps its own payments" (paper: Paper) {
  sealed = paper.sealed()
  for at, line in sealed {
    if is_figure(line) {
      expect_restored_or_left(sealed[..at + 1] + sealed[at..], sealed)
    }
  }
}

test "after a figure is skipped, it comes back under its own heading or not at all" (paper: Paper) {
  sealed = paper.sealed()
  for at, line in sealed {
    if not is_figure(line) { continue }
    (above, below) = (sealed[..at], sealed[at + 1..])

    // A heading that's left at the top of the ledger is taken for its title, as README.md warns.
    if as_ledger(above).is_blank() and as_ledger(below).trim_start().starts_with("#") { continue }
    placeholder = "(omitted line) {line.cut(' ').1 else panic("each figure has two words")}"
    expect_restored_or_left(above + below, above + [placeholder] + below)
  }
}
