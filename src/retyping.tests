// Retypes generated ledgers with generated slips, and compares all that's printed with a plain
// model. The model knows what each line holds, so it never parses, and it calls none of the real
// code.
import ./drawn { Above, Accident, Description, Frame, Sample }
import ./line_codes { Names }
import ./model { money }
import ./review
import ./seal
import ./slips { Slip }
import ./totals { Totals }

data Figure { frame: Frame, description: Description, sample: Sample, has_space_after: Bool }
type Figures = List<Figure> where 1 <= it.size <= 6
type Accidents = List<Accident> where it.size <= 2
data Sheet { figures: Figures, footer_frame: Frame, has_names: Bool, accidents: Accidents }
type Sheets = List<Sheet> where 1 <= it.size <= 3

data Row { before: Text, word: Text, after: Text, cents: Int? }

// A frame as text, since a line that's removed leaves what was above it to the next.
data Margins { above: Text, ending: Text }

// There's a frame for each row, and one more for the footer.
data Typed {
  rows: List<Row>,
  frames: List<Margins>,
  footer: Totals?,
  names: Names?,
  like_footer: Int? = none,  // the line of the footer before this one, if it says the same
}

fn Row.with_sample(self, sample: Sample) -> Row {
  match sample {
    :small(units) => Row { ..self, word: "{units}", cents: 100 * units }
    :zero => Row { ..self, word: "+0.0", cents: 0 }
    :large(cents) => Row { ..self, word: money(cents).with_commas(), cents }
  }
}

fn Row.followed_by(self, cents: Int) -> Row {
  Row { ..self, before: "{@before}{@word} ", word: money(cents), cents }
}

fn Row.corrected(self, cents: Int) -> Row {
  if @word.is_empty() {
    description = @before.trim_end()
    gap = @before[description.size..]
    return Row { before: "{description} ", word: money(cents), after: gap + @after, cents }
  }

  if @before.is_blank() and @word.starts_with("=") { return @replaced(cents) }

  // A garbled word is kept, unless its S is all that's wrong with its digits.
  guesses = [""] + List.filled_by(10, digit => "{digit}")
  if @cents is none
      and not guesses.any(
        guess => @word.trim_prefix("-").replace("S", guess) == money(cents.abs())
      ) {
    return @followed_by(cents)
  }

  @replaced(cents)
}

// The amount takes the place of the last word, which may be a description's.
fn Row.replaced(self, cents: Int) -> Row {
  if @word.is_empty() {
    last = @before.words().last() else panic("a figure isn't blank")
    end = @before.trim_end().size
    return Row {
      before: @before[..end - last.size],
      word: last,
      after: @before[end..] + @after,
      cents,
    }.replaced(cents)
  }

  if @before.is_blank() and not @before.is_empty() {
    return Row {
      ..self,
      before: "",
      word: money(cents).pad_start(@before.size + @word.size),
      cents,
    }
  }

  description = @before.trim_end()
  gap = @before[description.size..]
  if not gap.ends_with("  ") { return Row { ..self, word: money(cents), cents } }
  word = money(cents).pad_start(gap.size + @word.size - 1)
  Row { ..self, before: "{description} ", word, cents }
}

fn Row.text(self) -> Text { @before + @word + @after }

fn Sheet.faithful(self) -> Typed {
  rows = @figures.map(figure => {
    after = if figure.has_space_after { " " } else { "" }
    Row { before: figure.description.text, word: "", after, cents: none }.with_sample(figure.sample)
  })

  Typed {
    rows,
    frames: (@figures.map(figure => figure.frame) + [@footer_frame]).map(frame => frame.margins()),
    footer: model.totals_of(rows.filter_map(row => row.cents)),
    names: if @has_names { model.names_of(codes_of(rows)) } else { none },
  }
}

fn codes_of(rows: [Row]) -> List<Int> {
  rows.map(row => model.code(row.before, row.cents else panic("the amounts can be read")))
}

fn Typed.suffer(edit self, accident: Accident) {
  size = @rows.size
  if size == 0 { return }
  match accident {
    :miscopy(at, sample) => @rows[Int(at) % size] = @rows[Int(at) % size].with_sample(sample)
    :garble(at) => @rows[Int(at) % size] = Row {
      ..@rows[Int(at) % size],
      word: "4S.00",
      cents: none,
    }
    :garble_last_digit(at) => {
      word = money(@rows[Int(at) % size].cents else return)
      @rows[Int(at) % size] = Row {
        ..@rows[Int(at) % size],
        word: "{word[..word.size - 1]}S",
        cents: none,
      }
    }
    :hit_equals(at) => {
      edit row = @rows[Int(at) % size]
      word = money(row.cents else return)
      row = Row { ..row, before: "", word: "={word[1..]}", cents: none }
    }
    :leave_off(at) => {
      // A line that has nothing else would be left blank, which is an omission.
      if @rows[Int(at) % size].before.is_blank() { return @suffer(:omit(at)) }
      edit row = @rows[Int(at) % size]
      row = if row.before == Description.numbered.text {
        Row { before: "Raffle week ", word: "1", after: " {row.after}", cents: 100 }
      } else {
        Row { ..row, word: "", cents: none }
      }
    }
    :exchange(first, second) => @rows.swap(Int(first) % size, Int(second) % size)
    :exchange_amounts(first, second) => {
      (upper, lower) = (@rows[Int(first) % size], @rows[Int(second) % size])
      if upper.word.is_empty() or lower.word.is_empty() { return }
      @rows[Int(first) % size] = Row { ..upper, word: lower.word, cents: lower.cents }
      @rows[Int(second) % size] = Row { ..lower, word: upper.word, cents: upper.cents }
    }
    :omit(at) => {
      _ = @rows.remove(Int(at) % size)
      _ = @frames.remove(Int(at) % size)
    }
    :repeat(at, frame, description) => {
      var row = copy @rows[Int(at) % size]
      if description is some(other) and not row.word.is_empty() { row.before = other.text }
      @rows.insert(Int(at) % size + 1, row)
      @frames.insert(Int(at) % size + 1, frame.margins())
    }
    :undercount => if edit @footer is some(totals) and totals.lines > 0 { totals.lines -= 1 }
    :miscopy_footer(column) => if edit @footer is some(totals) {
      match column {
        :lines => totals.lines += 1
        :plain => totals.plain = model.remainder(totals.plain + 100)
        :weighted => totals.weighted = model.remainder(totals.weighted + 100)
        :squared => totals.squared = model.remainder(totals.squared + 100)
      }
    }
    :garble_footer => @footer = none
    :misname(at, description) => {
      edit row = @rows[Int(at) % size]
      if not row.word.is_empty() { row.before = description.text }
    }
    :miscopy_names => if edit @names is some(sums) { sums.weighted += 1 }
    :repeat_footer(_) => {}  // That makes another page, which Sheet.retyped adds.
  }
}

fn Sheet.retyped(self) -> List<Typed> {
  var page = @faithful()
  for accident in @accidents { page.suffer(accident) }
  [copy page] + @accidents.filter_map(accident => {
    :repeat_footer(frame) = accident else return none
    some(Typed { ..page, rows: [], frames: [frame.margins()] })
  })
}

fn Typed.above(self, at: Size) -> Text {
  List.filled_by(at, i => @frames[i].around(@rows[i].text())).join("")
}

fn Frame.margins(self) -> Margins { Margins { above: @above.text, ending: @ending.text } }

fn Margins.around(self, line: Str) -> Text { @above + line + @ending }

fn Typed.footer_text(self) -> Text {
  totals = @footer else return "= lines ?"
  "= lines {totals.lines}  total {money(totals.plain)}  weighted {money(totals.weighted)}  "
    + "squared {money(totals.squared)}"
    + if @names is some(sums) { "  names {sums.plain} {sums.weighted} {sums.squared}" } else { "" }
}

fn Typed.text(self) -> Text {
  @above(@rows.size) + @frames[@rows.size].around(@footer_text())
}

fn Typed.is_left_off(self, at: Size, correct: Int) -> Bool {
  row = @rows[at]
  others = @rows[..at] + @rows[at + 1..]
  row.word.to_u64() is some(number)
    and not row.before.is_blank()
    and not others.is_empty()
    and others.all(other => other.word.contains("."))
    and money(correct.abs()).replace(".", "").to_u64() != number
    and money(correct.abs()).cut('.').0.to_u64() != number
}

fn Typed.is_like_the_one_above(self, at: Size) -> Bool {
  0 < at < @rows.size
    and @rows[at].cents == @rows[at - 1].cents
    and @rows[at].before.words().list() == @rows[at - 1].before.words().list()
}

fn Typed.repeats(self) -> List<Size> {
  List
    .filled_by(@rows.size, at => Size(at))
    .filter(at => @is_like_the_one_above(at))
    .filter(at => not @is_like_the_one_above(at + 1) or @frames[at + 1].above.has('#'))
}

fn Typed.undone(self, slip: Slip) -> Typed {
  var page = copy self
  page.undo(slip)
  page
}

fn Typed.undo(edit self, slip: Slip) {
  match slip {
    :miscopied(at, correct) if @is_left_off(at, correct) =>
      @rows[at] = @rows[at].followed_by(correct)
    :miscopied(at, correct) => @rows[at] = @rows[at].corrected(correct)
    :exchanged(first, second) => @rows.swap(first, second)
    :omitted(at, cents) => {
      @rows.insert(at, Row { before: "(omitted line) ", word: money(cents), after: "", cents })
      @frames.insert(at + 1, Margins { above: "", ending: @frames[at].ending })
    }
    :repeated(at) => {
      _ = @rows.remove(at)
      frame = @frames.remove(at)
      @frames[at].above = frame.above + @frames[at].above
    }
  }
}

// `earlier` is the text of the pages above this one.
fn Typed.line_number(self, at: Size, earlier: Str) -> Int {
  above = (earlier + @above(at) + @frames[at].above).replace("\r\n", "\n")
  above.count("\n") + above.count("\r") + 1
}

fn Typed.quote(self, at: Size, earlier: Str) -> Text {
  "line {@line_number(at, earlier)} ({@rows[at].text().words().list().join(" ")})"
}

// Quotes the headings that are just above a row or the footer, apart from the ledger's title.
fn Typed.headings(self, at: Size, earlier: Str) -> List<Text> {
  notes = @frames[at].above.replace("\u{feff}", "").replace("\r\n", "\n").replace("\r", "\n")
  first = @line_number(at, earlier) - notes.count("\n")
  var quotes = List<Text>()
  for index, line in notes.lines() {
    if line.has('#') {
      quotes.push("line {first + index} ({line.words().list().join(" ")})")
    }
  }

  if at == 0 and earlier.is_empty() and not quotes.is_empty() { _ = quotes.remove(0) }
  quotes
}

// What else a skipped line may be, and each place where it may have been.
fn Typed.omissions(self, at: Size, cents: Int, earlier: Str) -> List<Text> {
  var marks = @headings(at, earlier), places = List<Text>()
  if at > 0 { marks.insert(0, @quote(at - 1, earlier)) }
  if at < @rows.size { marks.push(@quote(at, earlier)) }
  for i in 1..marks.size { places.push(" between {marks[i - 1]} and {marks[i]}") }
  if marks.is_empty() {
    places.push(", and it was the page's only one")
  } else {
    if at == 0 {
      places.insert(0, " at the top of the page, before {marks[0]}")
    }

    if at == @rows.size {
      places.push(" at the foot of the page, after {marks[marks.size - 1]}")
    }
  }

  var mentions = places.map(place => "A line for {money(cents)} was skipped{place}.")
  if @rows.is_empty() and @like_footer is some(line) {
    doubled = "A footer was typed twice: line {@line_number(0, earlier)} repeats line {line}."
    mentions.insert(0, doubled)
  }

  mentions
}

fn Typed.mention(self, slip: Slip, earlier: Str) -> Text { @mentions(slip, earlier)[0] }

fn Typed.mentions(self, slip: Slip, earlier: Str) -> List<Text> {
  match slip {
    :miscopied(at, correct) => {
      is_missing = @rows[at].cents is none or @is_left_off(at, correct)
      reason = if is_missing { " It's garbled or was left out." } else { "" }
      ["The amount on {@quote(at, earlier)} should be {money(correct)}.{reason}"]
    }
    :exchanged(first, second) => @exchanges(first, second, earlier)
    :omitted(at, cents) => @omissions(at, cents, earlier)
    :repeated(at) => {
      above = @line_number(at - 1, earlier)
      ["A line was typed twice: {@quote(at, earlier)} repeats line {above}."]
    }
  }
}

// An exchange has a second explanation, unless its descriptions differ only in their spacing.
fn Typed.exchanges(self, first: Size, second: Size, earlier: Str) -> List<Text> {
  of_lines = "changed places: {@quote(first, earlier)} and {@quote(second, earlier)}."
  (upper, lower) = (@rows[first], @rows[second])
  if upper.before.words().list() == lower.before.words().list() { return [of_lines] }
  (some(above), some(below)) = (upper.cents, lower.cents) else panic("both amounts can be read")
  [
    of_lines,
    "Only the amounts changed places: {@quote(first, earlier)} should be {money(below)}, "
      + "and {@quote(second, earlier)} should be {money(above)}.",
  ]
}

// `mentions` has a part of each line of the page's report, starting with its headline.
data Outcome {
  agrees: Bool = false,
  fitting: List<Slip> = [],
  doubts_footer: Bool = false,
  corrected: Typed? = none,
  mentions: List<Text>,
}

fn Typed.outcome(self, earlier: Str) -> Outcome {
  footer = @footer else return Outcome {
    mentions: ["the footer can't be read", "(= lines ?)", "A footer looks like"],
  }

  amounts = @rows.filter_map(row => row.cents)
  actual = model.totals_of(amounts)
  unreadable = List.filled_by(@rows.size, at => at).filter(at => @rows[at].cents is none)
  var fitting = model.fitting_slips(amounts, footer, @repeats())
  if unreadable is [gap]
      and fitting.first_where(slip => slip is :omitted(at, _) and at == gap)
        is some(:omitted(_, cents)) {
    slip = Slip.miscopied(gap, cents)
    return Outcome {
      fitting: [slip],
      corrected: @undone(slip),
      mentions: ["one slip explains", @mention(slip, earlier)],
    }
  }

  if not unreadable.is_empty() {
    headline = if actual == footer { "some lines have no amount" } else { "can't be read" }
    return Outcome { mentions: ["{headline}"] + unreadable.map(at => @quote(at, earlier)) }
  }

  if actual == footer {
    return Outcome { agrees: true, mentions: ["the totals agree."] }
  }

  var details = fitting.flat_map(slip => @mentions(slip, earlier))
  differences = Int(actual.lines != footer.lines)
    + Int(actual.plain != footer.plain)
    + Int(actual.weighted != footer.weighted)
    + Int(actual.squared != footer.squared)
  doubts_footer = differences == 1
  if doubts_footer { details.insert(0, footer_doubt) }
  if details.is_empty() {
    return Outcome { mentions: ["no single slip", "with a total of {money(actual.plain)}, and"] }
  }

  corrected = if details.size == 1 { fitting.first().map(slip => @undone(slip)) } else { none }
  Outcome { fitting, doubts_footer, corrected, mentions: with_headline(details) }
}

const footer_doubt = "and may be a miscopy of"
const whole_page = "Compare the descriptions, and the footer's names, with the paper."

fn with_headline(details: [Text]) -> List<Text> {
  headline = if details.size > 1 {
    ": {details.size} explanations fit"
  } else if details[0] == footer_doubt {
    "only one of the footer's figures"
  } else {
    "one slip explains"
  }

  [headline] + details
}

fn Typed.names_agree(self) -> Bool { @names is none or @names == model.names_of(codes_of(@rows)) }

// Whether some code at this position, in place of the one that's there, would make the names agree.
fn Typed.has_code_for(self, at: Size) -> Bool {
  var codes = codes_of(@rows)
  codes[at] += (@names?.plain else panic("the page has names")) - codes.sum()
  0 <= codes[at] < 10_000 and @names == model.names_of(codes)
}

fn Typed.pointer(self, restored: Typed, earlier: Str) -> Text {
  at = List.filled_by(@rows.size, i => i).first_where(i => restored.has_code_for(i))
    else return whole_page
  "The description on {@quote(at, earlier)} differs from the paper."
}

data Explained { mention: Text, corrected: Typed }

fn Typed.with_row(self, at: Size, take row: Row) -> Typed {
  var page = copy self
  page.rows[at] = row
  page
}

fn Typed.confirmed(self, slip: Slip, earlier: Str) -> List<Explained> {
  mentions = @mentions(slip, earlier)
  usual = Explained { mention: mentions[0], corrected: @undone(slip) }
  match slip {
    :miscopied(at, correct) => {
      row = @rows[at]
      lead = "The amount on {@quote(at, earlier)} should be {money(correct)}."
      missing = "{lead} It's garbled or was left out."
      ways: List<Explained> = [
        Explained {
          mention: if row.cents is none { missing } else { lead },
          corrected: @with_row(at, row.replaced(correct)),
        },
        Explained {
          mention: missing,
          corrected: @with_row(
            at,
            if row.word.is_empty() { row.corrected(correct) } else { row.followed_by(correct) },
          ),
        },
      ]

      has_one_way = row.text().trim_start().starts_with("=")
      agreeing = ways[..2 - Int(has_one_way)].filter(way => way.corrected.names_agree())
      if agreeing.size == 2 { [usual] } else { agreeing }
    }
    :exchanged(first, second) => {
      var both: List<Explained> = [usual]
      if mentions.size == 2
          and (@rows[first].cents, @rows[second].cents) is (some(above), some(below)) {
        corrected = @with_row(first, @rows[first].replaced(below))
          .with_row(second, @rows[second].replaced(above))
        both.push(Explained { mention: mentions[1], corrected })
      }

      both.filter(each_one => each_one.corrected.names_agree())
    }
    :omitted(at, _) => {
      if not usual.corrected.has_code_for(at) { return [] }
      mentions.map(mention => Explained { ..usual, mention })
    }
    :repeated(_) => if usual.corrected.names_agree() { [usual] } else { [] }
  }
}

fn Typed.outcome_if_totals_agree(self, earlier: Str) -> Outcome {
  if @names_agree() {
    return Outcome { agrees: true, mentions: ["the totals and names agree."] }
  }

  var exchanges = List<Slip>()
  for first in 0..@rows.size {
    for second in first + 1..@rows.size {
      slip = Slip.exchanged(first, second)
      if @rows[first].cents == @rows[second].cents and @undone(slip).names_agree() {
        exchanges.push(slip)
      }
    }
  }

  var details = exchanges.map(slip => @mention(slip, earlier))
  if details.is_empty() { details.push(@pointer(self, earlier)) }
  Outcome {
    corrected: if exchanges is [only] { @undone(only) } else { none },
    mentions: ["the totals agree, but the names don't."] + details,
  }
}

fn Typed.outcome_with_names(self, earlier: Str) -> Outcome {
  by_totals = @outcome(earlier)
  if @names is none { return by_totals }
  if by_totals.agrees { return @outcome_if_totals_agree(earlier) }
  if by_totals.fitting.is_empty() and not by_totals.doubts_footer { return by_totals }

  confirmed = by_totals.fitting.flat_map(slip => @confirmed(slip, earlier))
  var details = confirmed.map(each_one => each_one.mention)
  if by_totals.doubts_footer and @names_agree() { details.insert(0, footer_doubt) }
  if not details.is_empty() {
    corrected = if details.size == 1 { confirmed.first()?.corrected } else { none }
    return Outcome { corrected, mentions: with_headline(details) }
  }

  if by_totals.fitting is [:miscopied(_, _)] and by_totals.corrected is some(restored) {
    return Outcome { ..by_totals, mentions: by_totals.mentions + [@pointer(restored, earlier)] }
  }

  Outcome { mentions: by_totals.mentions + [whole_page] }
}

fn Outcome.passes_once_fixed(self) -> Bool {
  @agrees or (@corrected is some(page) and page.names_agree())
}

fn Outcome.mentions_by_fix(self) -> List<Text> {
  if @agrees { return [] }
  has_placeholder = @corrected is some(page) and page.text().contains("(omitted line)")
  if has_placeholder and not @passes_once_fixed() {
    @mentions + ["Type its description"]
  } else {
    @mentions
  }
}

fn expect_mentions(report: Str, mentions: [Text]) {
  lines = report.lines()
  expect lines.size == mentions.size
  for at, mention in mentions { expect lines[at].contains(mention) }
}

fn compare_with_model(pages: [Typed]) {
  var typed = "", corrected = "", outcomes = List<Outcome>()
  var footer_line = 0
  for at, each_page in pages {
    is_like = at > 0 and pages[at - 1].footer_text() == each_page.footer_text()
    page = Typed { ..each_page, like_footer: if is_like { footer_line } else { none } }
    outcome = page.outcome_with_names(typed)
    footer_line = page.line_number(page.rows.size, typed)
    typed.add(page.text())
    corrected.add((outcome.corrected else page).text())
    outcomes.push(outcome)
  }

  checked = review.check(typed + "# The end")
  expect checked.all_agree == outcomes.all(outcome => outcome.agrees)
  expect_mentions(checked.report, outcomes.flat_map(outcome => outcome.mentions))

  fixed = review.fix(typed + "# The end")
  expect fixed.ledger.utf8_lossy() == corrected + "# The end"
  expect fixed.all_agree == outcomes.all(outcome => outcome.passes_once_fixed())
  expect review.check(fixed.ledger).all_agree == fixed.all_agree
  expect_mentions(fixed.report, outcomes.flat_map(outcome => outcome.mentions_by_fix()))
  expect fixed.report.count("has been corrected")
    == outcomes.count(outcome => outcome.corrected is not none)
}

test "check and fix print what the model does" (sheets: Sheets) {
  compare_with_model(sheets.flat_map(sheet => sheet.retyped()))
}

// Generated pages seldom have several explanations, so this tries all the smallest ones.
test "check and fix match the model for every omission and exchange on a small page" {
  frame = Frame { above: each(Above.heading, :blank), ending: :cr }
  descriptions = each([Description.word; 4], [Description.column, :word, :absent, :close])
  figures: Figures = List.filled_by(4, at => Figure {
    frame,
    description: descriptions[at],
    sample: each(Sample.small(-2), :zero, :small(1)),
    has_space_after: false,
  })

  has_names = each(false, true)
  var pages = List<Typed>()
  for first in u8(0)..4 {
    for second in first..4 {
      accidents: List<Accident> = if first == second {
        [:omit(first)]
      } else {
        [:exchange(first, second), :exchange_amounts(first, second)]
      }

      for accident in accidents {
        var page = Sheet { figures, footer_frame: frame, has_names, accidents: [] }.faithful()
        page.suffer(accident)
        pages.push(page)
      }
    }
  }

  compare_with_model(pages)
}

test "check and fix match the model for every line that's typed twice on a small page" {
  frame = Frame { above: each(Above.heading, :blank), ending: :cr }
  descriptions = each(
    [Description.word; 4],
    [Description.column, :close, :word, :capitals],
    [Description.absent, :absent, :word, :word],
  )

  figures: Figures = List.filled_by(4, at => Figure {
    frame,
    description: descriptions[at],
    sample: each(Sample.small(-2), :zero, :small(1)),
    has_space_after: false,
  })

  faithful =
    Sheet { figures, footer_frame: frame, has_names: each(false, true), accidents: [] }.faithful()
  var pages = List<Typed>()
  for at in u8(0)..4 {
    var page = copy faithful
    page.suffer(:repeat(at, Frame { above: :mark, ending: :lf }, none))
    pages.push(page)
    page.suffer(:misname(0, :accent))
    pages.push(page)
  }

  var miscounted = copy faithful
  miscounted.suffer(:undercount)
  compare_with_model(pages + [faithful, miscounted])
}

test "seal adds the model's footers, and changes nothing else" (sheets: Sheets, has_names: Bool) {
  var ledger = "# Top\r\n", sealed = "# Top\r\n"
  for sheet in sheets {
    page = Sheet { ..sheet, has_names }.faithful()
    body = page.above(page.rows.size)
    ledger.add("{body} ={sheet.footer_frame.ending.text}")
    sealed.add("{body}{page.footer_text()}\r\n")
  }

  expect seal.sealed(ledger, none, has_names).utf8_lossy() == sealed
}
