// Seals drawn ledgers, makes slips in them, and holds what fix prints against the paper. These
// tests know what would harm a treasurer, and nothing of how slips are found.
import ./amount
import ./drawn { Accident, Sample }
import ./helpers { expect_unchanged, footer_for }
import ./review
import ./seal

// There are few, so that lines and pages are often alike.
table Entry | text: Str {
  fee       | "Referee -35.00"
  ann       | "Ann 5.00"
  bob       | "Bob 5.00"
  nil       | "Fines 0.00"
  heading   | "# Costs"
  rule      | " ###"
  blank     | ""
  page_end  | "="
}

type Entries = List<Entry> where it.size <= 12
data Paper { entries: Entries, has_names: Bool, page_length: Short? }
type Short = Int where 1 <= it <= 3

// The sealed ledger's lines. It ends with a figure, since one that has none can't be sealed.
fn Paper.sealed(self) -> List<Text> {
  ledger = (@entries + [Entry.fee]).map(entry => "{entry.text}\n").join("")
  seal.sealed(ledger, @page_length, @has_names).utf8_lossy().lines().map(line => "{line}")
}

fn as_ledger(lines: [Text]) -> Text { lines.map(line => "{line}\n").join("") }

test "a footer that's typed twice never makes fix add a line" (paper: Paper) {
  sealed = paper.sealed()
  for at, line in sealed {
    if not line.starts_with("=") { continue }
    for again in [line, "\n# Carried over\n{line}", line.upper_ascii().replace(".00", "")] {
      expect_unchanged(as_ledger(sealed[..at + 1] + [again] + sealed[at + 1..]))
    }
  }
}

fn is_figure(line: Str) -> Bool { line.get(0) is some('A'..='Z') }

fn without_blanks(ledger: Str) -> List<Text> {
  ledger.lines().filter(line => not line.is_blank()).map(line => "{line}")
}

// fix either prints these lines, wherever it puts the blank ones, or leaves the choice to the user.
fn expect_restored_or_left(typed: [Text], restored: [Text]) {
  fixed = review.fix(as_ledger(typed))
  if fixed.ledger == as_ledger(typed).bytes {
    expect not fixed.all_agree and fixed.report.contains("explanations fit")
  } else {
    expect without_blanks(fixed.ledger.utf8_lossy()) == without_blanks(as_ledger(restored))
  }
}

test "after a figure is typed twice, every heading keeps its own payments" (paper: Paper) {
  sealed = paper.sealed()
  for at, line in sealed {
    if is_figure(line) {
      expect_restored_or_left(sealed[..at + 1] + sealed[at..], sealed)
    }
  }
}

test "after a figure is skipped, it comes back under its own heading or not at all" (paper: Paper) {
  sealed = paper.sealed()
  for at, line in sealed {
    if not is_figure(line) { continue }
    (above, below) = (sealed[..at], sealed[at + 1..])

    // A heading that's left at the top of the ledger is taken for its title, as README.md warns.
    if as_ledger(above).is_blank() and as_ledger(below).trim_start().starts_with("#") { continue }
    placeholder = "(omitted line) {line.cut(' ').1 else panic("each figure has two words")}"
    expect_restored_or_left(above + below, above + [placeholder] + below)
  }
}

// The accidents that need nothing of a page but its amounts.
type AmountAccident = Accident where it is :miscopy(_, _) | :exchange(_, _) | :omit(_)

fn Sample.text(self) -> Text {
  match self {
    :small(units) => "{units}.00"
    :zero => "0.00"
    :large(cents) => amount.text(cents)
  }
}

fn befall(edit figures: List<Text>, accident: AmountAccident) {
  if figures.is_empty() { return }
  match accident {
    :miscopy(at, sample) => figures[Int(at) % figures.size] = sample.text()
    :exchange(first, second) => figures.swap(Int(first) % figures.size, Int(second) % figures.size)
    :omit(at) => _ = figures.remove(Int(at) % figures.size)
    else => panic("an AmountAccident has no other cases")
  }
}

fn as_page(figures: [Text]) -> Text { figures.map(figure => "item {figure}\n").join("") }

// Returns the page as it was sealed, and as it was retyped.
fn retype(samples: [Sample], accidents: [AmountAccident]) -> (List<u8>, List<u8>) {
  var figures = samples.map(sample => sample.text())
  paper = as_page(figures)
  footer = footer_for(paper)
  for accident in accidents { befall(edit figures, accident) }
  (concat([paper, footer]), concat([as_page(figures), footer]))
}

test "after one slip, a page is either restored or left alone" (
  first: Sample,
  rest: List<Sample>,
  accident: AmountAccident,
) {
  (sealed, typed) = retype([first] + rest, [accident])
  fixed = review.fix(typed)
  if fixed.all_agree {
    expect fixed.ledger.replace("(omitted line)", "item") == sealed
  } else {
    expect accident is not :miscopy(_, _)
    expect fixed.ledger == typed and fixed.report.contains("explanations fit")
  }
}

test "after any slips, a page either passes once it's fixed or is left alone" (
  first: Sample,
  rest: List<Sample>,
  accidents: List<AmountAccident>,
) {
  (_, typed) = retype([first] + rest, accidents)
  fixed = review.fix(typed)
  expect review.check(fixed.ledger).all_agree == fixed.all_agree
  expect fixed.all_agree or fixed.ledger == typed
}

table Payer | name: Str {
  ann       | "Ann"
  ann_lee   | "Ann Lee"
  bob       | "Bob"
  nobody    | ""
}

data Payment { payer: Payer, sample: Sample }
type Payments = List<Payment> where it.size >= 2

fn listed(payments: [Payment]) -> Text {
  payments.map(payment => "{payment.payer.name} {payment.sample.text()}\n").join("")
}

test "after an exchange of lines or of amounts, a page that passes is the one on the paper" (
  paper: Payments,
  position: u8,
  distance: u8,
) {
  first = Int(position) % paper.size
  second = (first + 1 + Int(distance) % (paper.size - 1)) % paper.size

  // The totals can't notice an exchange of equal amounts, as README.md says.
  if paper[first].sample.text() == paper[second].sample.text() { return }

  var retyped: List<Payment> = copy paper
  retyped.swap(first, second)
  if each(false, true) {
    retyped[first].payer = paper[first].payer
    retyped[second].payer = paper[second].payer
  }

  footer = footer_for(listed(paper))
  fixed = review.fix(listed(retyped) + footer)
  expect fixed.ledger.utf8_lossy()
    == (if fixed.all_agree { listed(paper) } else { listed(retyped) }) + footer
}
