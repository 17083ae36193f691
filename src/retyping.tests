// Retypes generated ledgers with generated slips, and compares all that's printed with a plain
// model. The model knows what each line holds, so it never parses, and it calls none of the real
// code.
import ./model { money }
import ./review
import ./seal
import ./slips { Slip }
import ./totals { Cents, Column, Totals }

table Ending | text: Str {
  lf         | "\n"
  cr_lf      | "\r\n"
  cr         | "\r"
}

table Description | text: Str {
  word            | "Subs "
  column          | "  Pitch hire      "
  close           | "Pitch hire "
  numbered        | "Raffle week 1 "
  tabbed          | "#104 cheque\t"
  accent          | "Café = 2 teas  "
  absent          | ""
}

// What's between a figure or a footer and the line above it.
table Above | text: Str {
  nothing   | ""
  blank     | " \n"
  heading   | "# March 2026\r\n"
  mark      | "\u{feff}"
}

// Mostly small amounts, so that pages often have the coincidences that make a slip ambiguous.
type Small = Int where -2 <= it <= 2
type Sample = small(Small) | zero | large(Cents)
data Frame { above: Above, ending: Ending }
data Figure { frame: Frame, description: Description, sample: Sample, has_space_after: Bool }

type Accident =
  | miscopy(u8, Sample)
  | garble(u8)
  | garble_last_digit(u8)
  | leave_off(u8)
  | exchange(u8, u8)
  | exchange_amounts(u8, u8)
  | omit(u8)
  | miscopy_footer(Column)
  | garble_footer

type Figures = List<Figure> where 1 <= it.size <= 6
type Accidents = List<Accident> where it.size <= 2
data Sheet { figures: Figures, footer_frame: Frame, accidents: Accidents }
type Sheets = List<Sheet> where 1 <= it.size <= 3

data Row { before: Text, word: Text, after: Text, cents: Int? }

// There's a frame for each row, and one more for the footer.
data Typed { rows: List<Row>, frames: List<Frame>, footer: Totals? }

fn Row.with_sample(self, sample: Sample) -> Row {
  match sample {
    :small(units) => Row { ..self, word: "{units}", cents: 100 * units }
    :zero => Row { ..self, word: "+0.0", cents: 0 }
    :large(cents) => Row { ..self, word: money(cents).with_commas(), cents }
  }
}

fn Row.followed_by(self, cents: Int) -> Row {
  Row { ..self, before: "{@before}{@word} ", word: money(cents), cents }
}

fn Row.corrected(self, cents: Int) -> Row {
  description = @before.trim_end()
  gap = @before[description.size..]
  if @word.is_empty() {
    return Row { before: "{description} ", word: money(cents), after: gap + @after, cents }
  }

  // A garbled word is kept, unless its S is all that's wrong with its digits.
  guesses = [""] + List.filled_by(10, digit => "{digit}")
  if @cents is none
      and not guesses.any(
        guess => @word.trim_prefix("-").replace("S", guess) == money(cents.abs())
      ) {
    return @followed_by(cents)
  }

  if not gap.ends_with("  ") { return Row { ..self, word: money(cents), cents } }
  word = money(cents).pad_start(gap.size + @word.size - 1)
  Row { ..self, before: "{description} ", word, cents }
}

fn Row.text(self) -> Text { @before + @word + @after }

fn Sheet.faithful(self) -> Typed {
  rows = @figures.map(figure => {
    after = if figure.has_space_after { " " } else { "" }
    Row { before: figure.description.text, word: "", after, cents: none }.with_sample(figure.sample)
  })

  Typed {
    rows,
    frames: @figures.map(figure => figure.frame) + [@footer_frame],
    footer: model.totals_of(rows.filter_map(row => row.cents)),
  }
}

fn Typed.suffer(edit self, accident: Accident) {
  size = @rows.size
  if size == 0 { return }
  match accident {
    :miscopy(at, sample) => @rows[Int(at) % size] = @rows[Int(at) % size].with_sample(sample)
    :garble(at) => @rows[Int(at) % size] = Row {
      ..@rows[Int(at) % size],
      word: "4S.00",
      cents: none,
    }
    :garble_last_digit(at) => {
      word = money(@rows[Int(at) % size].cents else return)
      @rows[Int(at) % size] = Row {
        ..@rows[Int(at) % size],
        word: "{word[..word.size - 1]}S",
        cents: none,
      }
    }
    :leave_off(at) => {
      // A line that has nothing else would be left blank, which is an omission.
      if @rows[Int(at) % size].before.is_empty() { return @suffer(:omit(at)) }
      edit row = @rows[Int(at) % size]
      row = if row.before == Description.numbered.text {
        Row { before: "Raffle week ", word: "1", after: " {row.after}", cents: 100 }
      } else {
        Row { ..row, word: "", cents: none }
      }
    }
    :exchange(first, second) => @rows.swap(Int(first) % size, Int(second) % size)
    :exchange_amounts(first, second) => {
      (upper, lower) = (@rows[Int(first) % size], @rows[Int(second) % size])
      if upper.word.is_empty() or lower.word.is_empty() { return }
      @rows[Int(first) % size] = Row { ..upper, word: lower.word, cents: lower.cents }
      @rows[Int(second) % size] = Row { ..lower, word: upper.word, cents: upper.cents }
    }
    :omit(at) => {
      _ = @rows.remove(Int(at) % size)
      _ = @frames.remove(Int(at) % size)
    }
    :miscopy_footer(column) => if edit @footer is some(totals) {
      match column {
        :lines => totals.lines += 1
        :plain => totals.plain = model.remainder(totals.plain + 100)
        :weighted => totals.weighted = model.remainder(totals.weighted + 100)
        :squared => totals.squared = model.remainder(totals.squared + 100)
      }
    }
    :garble_footer => @footer = none
  }
}

fn Typed.above(self, at: Size) -> Text {
  List.filled_by(at, i => @frames[i].around(@rows[i].text())).join("")
}

fn Frame.around(self, line: Str) -> Text { @above.text + line + @ending.text }

fn footer_text(footer: Totals?) -> Text {
  totals = footer else return "= lines ?"
  "= lines {totals.lines}  total {money(totals.plain)}  weighted {money(totals.weighted)}  "
    + "squared {money(totals.squared)}"
}

fn Typed.text(self) -> Text {
  @above(@rows.size) + @frames[@rows.size].around(footer_text(@footer))
}

fn Typed.is_left_off(self, at: Size, correct: Int) -> Bool {
  row = @rows[at]
  others = @rows[..at] + @rows[at + 1..]
  row.word.to_u64() is some(number)
    and not row.before.is_blank()
    and not others.is_empty()
    and others.all(other => other.word.contains("."))
    and money(correct.abs()).replace(".", "").to_u64() != number
    and money(correct.abs()).cut('.').0.to_u64() != number
}

fn Typed.undo(edit self, slip: Slip) {
  match slip {
    :miscopied(at, correct) if @is_left_off(at, correct) =>
      @rows[at] = @rows[at].followed_by(correct)
    :miscopied(at, correct) => @rows[at] = @rows[at].corrected(correct)
    :exchanged(first, second) => @rows.swap(first, second)
    :omitted(at, cents) => {
      @rows.insert(at, Row { before: "(omitted line) ", word: money(cents), after: "", cents })
      @frames.insert(at + 1, Frame { above: :nothing, ending: @frames[at].ending })
    }
  }
}

// `earlier` is the text of the pages above this one.
fn Typed.quote(self, at: Size, earlier: Str) -> Text {
  above = (earlier + @above(at) + @frames[at].above.text).replace("\r\n", "\n")
  "line {above.count("\n") + above.count("\r") + 1} ({@rows[at].text().words().list().join(" ")})"
}

fn Typed.mention(self, slip: Slip, earlier: Str) -> Text {
  match slip {
    :miscopied(at, correct) => {
      is_missing = @rows[at].cents is none or @is_left_off(at, correct)
      "The amount on {@quote(at, earlier)} should be {money(correct)}."
        + if is_missing { " It's garbled or was left out." } else { "" }
    }
    :exchanged(first, second) => {
      "changed places: {@quote(first, earlier)} and {@quote(second, earlier)}."
    }
    :omitted(at, cents) => "A line for {money(cents)} was skipped" + match (at, @rows.size - at) {
      (0, 0) => ", and it was the page's only one."
      (0, _) => " at the top of the page, before {@quote(at, earlier)}."
      (_, 0) => " at the foot of the page, after {@quote(at - 1, earlier)}."
      else => " between {@quote(at - 1, earlier)} and {@quote(at, earlier)}."
    }
  }
}

// An exchange has a second reading, unless its descriptions differ only in their spacing.
fn Typed.readings(self, slip: Slip, earlier: Str) -> List<Text> {
  :exchanged(first, second) = slip else return [@mention(slip, earlier)]
  (upper, lower) = (@rows[first], @rows[second])
  if upper.before.words().list() == lower.before.words().list() { return [@mention(slip, earlier)] }
  (some(above), some(below)) = (upper.cents, lower.cents) else panic("both amounts can be read")
  [
    @mention(slip, earlier),
    "Only the amounts changed places: {@quote(first, earlier)} should be {money(below)}, "
      + "and {@quote(second, earlier)} should be {money(above)}.",
  ]
}

// `mentions` has a part of each line of the page's report, starting with its headline.
data Outcome { agrees: Bool = false, certain: Slip? = none, mentions: List<Text> }

fn Typed.outcome(self, earlier: Str) -> Outcome {
  footer = @footer else return Outcome {
    mentions: ["the footer can't be read", "(= lines ?)", "A footer looks like"],
  }

  amounts = @rows.filter_map(row => row.cents)
  actual = model.totals_of(amounts)
  unreadable = List.filled_by(@rows.size, at => at).filter(at => @rows[at].cents is none)
  var fitting = model.explanations(amounts, footer)
  if unreadable is [gap]
      and fitting.first_where(slip => slip is :omitted(at, _) and at == gap)
        is some(:omitted(_, cents)) {
    slip = Slip.miscopied(gap, cents)
    return Outcome { certain: slip, mentions: ["one slip explains", @mention(slip, earlier)] }
  }

  if not unreadable.is_empty() {
    headline = if actual == footer { "some lines have no amount" } else { "can't be read" }
    return Outcome { mentions: ["{headline}"] + unreadable.map(at => @quote(at, earlier)) }
  }

  if actual == footer {
    return Outcome { agrees: true, mentions: ["the totals agree."] }
  }

  var details = fitting.flat_map(slip => @readings(slip, earlier))
  differences = Int(actual.lines != footer.lines)
    + Int(actual.plain != footer.plain)
    + Int(actual.weighted != footer.weighted)
    + Int(actual.squared != footer.squared)
  if differences == 1 { details.insert(0, "and may be a miscopy of") }
  match (details.size, fitting.first()) {
    (0, _) => Outcome { mentions: ["no single slip", "with a total of {money(actual.plain)}, and"] }
    (1, none) => Outcome { mentions: ["only one of the footer's figures"] + details }
    (1, certain) => Outcome { certain, mentions: ["one slip explains"] + details }
    (count, _) => Outcome { mentions: [": {count} explanations fit"] + details }
  }
}

fn expect_mentions(report: Str, mentions: [Text]) {
  lines = report.lines()
  expect lines.size == mentions.size
  for at, mention in mentions { expect lines[at].contains(mention) }
}

fn compare_with_model(pages: [Typed]) {
  var typed = "", corrected = "", outcomes = List<Outcome>()
  for page in pages {
    outcome = page.outcome(typed)
    var restored = copy page
    if outcome.certain is some(slip) { restored.undo(slip) }
    typed.add(page.text())
    corrected.add(restored.text())
    outcomes.push(outcome)
  }

  checked = review.check(typed + "# The end")
  expect checked.all_agree == outcomes.all(outcome => outcome.agrees)
  expect_mentions(checked.report, outcomes.flat_map(outcome => outcome.mentions))

  fixed = review.fix(typed + "# The end")
  expect fixed.ledger.utf8_lossy() == corrected + "# The end"
  expect fixed.all_agree == outcomes.all(outcome => outcome.agrees or outcome.certain is not none)
  expect review.check(fixed.ledger).all_agree == fixed.all_agree
  disagreeing = outcomes.filter(outcome => not outcome.agrees)
  expect_mentions(fixed.report, disagreeing.flat_map(outcome => outcome.mentions))
  expect fixed.report.count("has been corrected")
    == outcomes.count(outcome => outcome.certain is not none)
}

test "check and fix print what the model does" (sheets: Sheets) {
  compare_with_model(sheets.map(sheet => {
    var page = sheet.faithful()
    for accident in sheet.accidents { page.suffer(accident) }
    page
  }))
}

// Generated pages seldom have several explanations, so this tries all the smallest ones.
test "they do so for every omission and exchange on a small page" {
  frame = Frame { above: :heading, ending: :cr }
  descriptions = each([Description.word; 4], [Description.column, :word, :absent, :close])
  figures: Figures = List.filled_by(4, at => Figure {
    frame,
    description: descriptions[at],
    sample: each(Sample.small(-2), :zero, :small(1)),
    has_space_after: false,
  })

  var pages = List<Typed>()
  for first in u8(0)..4 {
    for second in first..4 {
      var page = Sheet { figures, footer_frame: frame, accidents: [] }.faithful()
      page.suffer(if first == second { :omit(first) } else { :exchange(first, second) })
      pages.push(page)
    }
  }

  compare_with_model(pages)
}

test "seal adds the model's footers, and changes nothing else" (sheets: Sheets) {
  var ledger = "# Top\r\n", sealed = "# Top\r\n"
  for sheet in sheets {
    page = sheet.faithful()
    body = page.above(page.rows.size)
    ledger.add("{body} ={sheet.footer_frame.ending.text}")
    sealed.add("{body}{footer_text(page.footer)}\r\n")
  }

  expect seal.sealed(ledger, none).utf8_lossy() == sealed
}
