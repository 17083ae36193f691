// Splits a retyped ledger into pages, and examines each.
import ./amount
import ./footer { Footer }
import ./lines { Line }
import ./modular
import ./names { Names }
import ./reading { Item, all_pages_agree, explains, items, leads_to_line, totals_agree }
import ./slips { Slip }
import ./totals { Cents, Totals, max_lines }
import ./verdict { Verdict }

part proofs/pages

// A page's text runs from `start` to the end of the line `last`. Before the first turn, it's empty.
pub data Page {
  number: Size = 0,
  start: Size = 0,
  last: Line = lines.top,
  previous: Line = lines.top,  // the footer of the page before
  figures: List<Line> = [],
  amounts: List<Cents> = [],    // of the figures that can be read
  unreadable: List<Size> = [],  // the positions of the other figures
  footer: Line? = none,
  expected: Footer? = none,  // what that line says, if it can be read
}

pub type Finding =
  | judged(Verdict, footer: Totals)
  | doubtful_exchange(first: Size, second: Size)  // it alone fits, but has two readings
  | filled_in(at: Size, correct: Cents)           // the only amount that can't be read
  | stray_lines                                   // they have no amounts, and the rest agree
  | unreadable_amounts
  | unreadable_footer(Line)
  | no_footer

pub type NoPages {}

pub spec fn Page.text(self, ledger: [u8]) -> [u8] { ledger.slice(@start, @last.next) else [] }

pub spec fn Page.description(self, at: Int, ledger: [u8]) -> List<List<u8>> {
  line = @figures.get(at) else return []
  reading.description(ledger.slice(line.start, line.end) else [])
}

pub spec fn Page.last_word(self, at: Int, ledger: [u8]) -> [u8] {
  line = @figures.get(at) else return []
  reading.last_word(ledger.slice(line.start, line.end) else [])
}

// How many headings come after `at` figures, and before the next or the footer. A title isn't one.
pub spec fn Page.heading_count(self, at: Int, ledger: [u8]) -> Int {
  from = (@figures.get(at - 1) else @previous).next
  count = reading.leading_headings(ledger.slice(from, ledger.size) else [])
  if at == 0 and @start == 0 { max(count - 1, 0) } else { count }
}

// The figure is like the one above it, and is the last of those in a row or before a heading.
pub spec fn Page.is_repeat(self, at: Int, ledger: [u8]) -> Bool {
  said = items(@text(ledger))
  reading.is_like_the_one_above(at, said)
    and (said[at] != said[at + 1] or @heading_count(at + 1, ledger) > 0)
}

// Undoing the slip makes the totals agree, and takes out no line but a repeat.
pub spec fn Page.is_explained_by(self, slip: Slip, ledger: [u8]) -> Bool {
  explains(slip, items(@text(ledger))) and if slip is :repeated(at) { @is_repeat(at, ledger) }
}

pub spec fn Page.is_footer_again(self, ledger: [u8]) -> Bool {
  @figures.is_empty()
    and @expected is not none
    and @expected == footer.footer_in(ledger.slice(@previous.start, @previous.end) else [])
}

// The page's fields say just what its text does.
pub spec fn Page.is_in(self, ledger: [u8]) -> Bool {
  @has_lines_of(ledger)
    and if @footer is some(line) {
      @expected == footer.footer_in(ledger[line.start..line.end])
    } else {
      @expected is none
    }
}

pub spec fn Page.has_lines_of(self, ledger: [u8]) -> Bool {
  said = items(@text(ledger))
  @previous.next == @start <= @last.next <= ledger.size
    and said.size == @figures.size + Int(@footer is not none)
    and (every at, line in @figures {
      line.kind is :figure
        and line.next <= @last.next
        and is_placed(line, at, @start, ledger)
        and said[at] == :figure(
          amount.value_of(reading.last_word(ledger[line.start..line.end])),
          reading.description(ledger[line.start..line.end]),
        )
    })
    and (if @footer is some(line) {
      line == @last
        and line.kind is :footer
        and is_placed(line, @figures.size, @start, ledger)
        and said[@figures.size] == :footer(footer.footer_in(ledger[line.start..line.end]))
    })
    and (every at in 1..@figures.size { @figures[at - 1].end < @figures[at].start })
    and are_sorted_out(said[..@figures.size], @amounts, @unreadable)
}

// The line has `count` figures between it and the page's start.
pub spec fn is_placed(line: Line, count: Int, start: Int, ledger: [u8]) -> Bool {
  line.is_in(ledger)
    and 0 <= start <= line.start
    and leads_to_line(ledger[start..line.start])
    and items(ledger[start..line.start]).size == count
}

pub spec fn are_sorted_out(figures: [Item], amounts: [Cents], unreadable: [Size]) -> Bool {
  amounts.size + unreadable.size == figures.size
    and (every at in unreadable { at < figures.size and figures[at] is :figure(none, _) })
    and (every i in 1..unreadable.size { unreadable[i - 1] < unreadable[i] })
    and (if unreadable.size <= 1 {
      gap = unreadable.first() else figures.size
      every at, cents in amounts {
        figures[if at < gap { at } else { at + 1 }].amount() == cents
      }
    })
}

// Moves on to the next page, or returns false if only notes are left. Each footer ends a page, and
// any figures after the last one make a page that has none.
pub fn Page.turn(edit self, ledger: [u8]) -> Bool {
  proved require @last.next <= ledger.size
  claim @is_in(ledger), @previous == old @last, @start == old @last.next, @number == old @number + 1
  claim @footer is not none or @last.next == ledger.size
  claim if succeeds { result == (items(@text(ledger)).size > 0) }
  claim fails == (old @number == 0 and items(@text(ledger)).is_empty())

  // The last page's memory is reused.
  @number += 1
  @start = @last.next
  @previous = @last
  @figures.clear()
  @amounts.clear()
  @unreadable.clear()
  @footer = none
  while @footer is none and @last.next < ledger.size { @add_line(ledger) }

  // Reading the footer inside that loop would slow down every line.
  @expected = if @footer is some(line) { footer.read(line.text(ledger)) } else { none }

  is_page = @footer is not none or not @figures.is_empty()
  if not is_page and @number == 1 { fail NoPages {} }
  is_page
}

inline fn Page.add_line(edit self, ledger: [u8]) {
  proved require @has_lines_of(ledger), @footer is none, @last.next < ledger.size
  proved require leads_to_line(@text(ledger))
  claim @has_lines_of(ledger),
    @start == old @start,
    @previous == old @previous,
    @number == old @number,
    @last.next > old @last.next
  claim @last.next == ledger.size or leads_to_line(@text(ledger))

  line = @last.following(ledger)
  proof reading.one_more_line(ledger, @start, @last.next, line)
  @last = line
  match line.kind {
    :note => {}
    :footer => @footer = line
    :figure => {
      if amount.read(lines.last_word(line.text(ledger))) is some(cents) {
        @amounts.push(cents)
      } else {
        @unreadable.push(@figures.size)
      }

      @figures.push(line)
    }
  }
}

pub fn Page.names(self) -> Names? { @expected?.names }

pub spec fn Finding.suggestions(self) -> [Slip] {
  match self {
    :judged(judged, _) => verdict.suggestions(judged)
    :doubtful_exchange(first, second) => [Slip.exchanged(first, second)]
    :filled_in(at, correct) => [Slip.miscopied(at, correct)]
    :stray_lines | :unreadable_amounts | :unreadable_footer(_) | :no_footer => []
  }
}

// What's known of the finding that `examine` gives for a page.
pub spec fn Finding.is_about(self, page: Page, ledger: [u8]) -> Bool {
  said = items(page.text(ledger))
  page.is_in(ledger)
    and @agrees() == totals_agree(said)
    and (every slip: Slip {
      @suggestions().has(slip) == page.is_explained_by(slip, ledger)
    })
    and slips.are_in_order(@suggestions())
    and (every slip in @suggestions() { slip is not :miscopied(_, _) or @correction() == slip })
    and if self is :judged(:certain(:exchanged(first, second)), _) {
      page.description(first, ledger) == page.description(second, ledger)
    }
}

pub fn Page.examine(self, ledger: [u8]) -> Finding {
  proved require @is_in(ledger)
  claim result.is_about(self, ledger)
  claim result.agrees() == totals_agree(items(@text(ledger)))

  // Every suggestion makes the totals agree, and every slip that does so is suggested.
  claim every slip: Slip {
    result.suggestions().has(slip) == @is_explained_by(slip, ledger)
  }

  // The promises in verdict.stet apply whenever the whole page can be read.
  claim (result is :judged(_, _) | :doubtful_exchange(_, _))
    == (@unreadable.is_empty() and items(@text(ledger)).last() is some(:footer(some(_))))
  claim if result is :judged(judged, expected) {
    items(@text(ledger)).last() is some(:footer(some(typed)))
      and typed.totals == expected
      and judged == verdict.judge(@amounts, expected, @repeats(ledger))
  }

  // An exchange that the totals are certain of is held back just if the descriptions differ.
  claim if result is :judged(:certain(:exchanged(first, second)), _) {
    @description(first, ledger) == @description(second, ledger)
  }

  claim if result is :doubtful_exchange(first, second) {
    @description(first, ledger) != @description(second, ledger)
  }

  proof when_it_agrees(self, ledger)
  prove every slip: Slip {
    explains(slip, items(@text(ledger))) == fits(slip, self, items(@text(ledger)))
  } by {
    when_a_slip_explains(slip, self, ledger)
  }

  footer_line = @footer else return :no_footer
  expected = @expected?.totals else return :unreadable_footer(footer_line)
  if @unreadable.is_empty() {
    judged = verdict.judge(@amounts, expected, @repeats(ledger))

    // The totals can't tell whether two amounts changed places with their descriptions or without.
    if judged is :certain(:exchanged(first, second))
        and @descriptions_differ(first, second, ledger) {
      return :doubtful_exchange(first, second)
    }

    return :judged(judged, footer: expected)
  }

  if @unreadable is [at] and verdict.fill_in(@amounts, at, expected) is some(correct) {
    return :filled_in(at, correct)
  }

  if Totals.of(@amounts) == expected { :stray_lines } else { :unreadable_amounts }
}

// The headings on this page that come after `at` figures. One that opens the ledger is its title,
// and is left out.
pub fn Page.headings_after(self, at: Size, ledger: [u8]) -> List<Line> {
  claim result.size == @heading_count(at, ledger)

  if at > 0 { return @figures[at - 1].headings_below(ledger) }
  headings = @previous.headings_below(ledger)
  if @start == 0 and not headings.is_empty() { copy headings[1..] } else { headings }
}

// The page has no figures, and its footer has the totals and the names of the one before it.
pub fn Page.has_doubled_footer(self, ledger: [u8]) -> Bool {
  claim result == @is_footer_again(ledger)

  @figures.is_empty() and @expected is not none and @expected == footer.read(@previous.text(ledger))
}

// Every figure can be read, and there's one more than the footer says.
pub fn Page.has_one_too_many(self) -> Bool {
  @unreadable.is_empty() and @expected?.totals.lines == @figures.size - 1
}

// The positions of the repeats, on a page where taking one out could mend the totals.
pub fn Page.repeats(self, ledger: [u8]) -> Set<Size> {
  spec said = items(@text(ledger))

  proved require @is_in(ledger)
  claim every at: Size {
    result.has(at) == (@has_one_too_many() and @is_repeat(at, ledger))
  }

  var found = Set<Size>()
  if not @has_one_too_many() { return found }
  var follows_its_like = false
  for at in 0..@figures.size {
    invariant follows_its_like == (at > 0 and said[at] == said[at - 1])
    invariant every line: Size { found.has(line) == (line < at and @is_repeat(line, ledger)) }

    precedes_its_like = at + 1 < @figures.size
      and @amounts[at] == @amounts[at + 1]
      and not @descriptions_differ(at, at + 1, ledger)

    // It makes a difference which of those alike goes, if there's a heading among them.
    if follows_its_like and not (precedes_its_like and @headings_after(at + 1, ledger).is_empty()) {
      found.add(at)
    }

    follows_its_like = precedes_its_like
  }

  found
}

// Word for word, so spacing makes no difference, but capitals do.
pub fn Page.descriptions_differ(self, first: Size, second: Size, ledger: [u8]) -> Bool {
  claim result == (@description(first, ledger) != @description(second, ledger))

  lines.description(@figures[first].text(ledger)).words().list()
    != lines.description(@figures[second].text(ledger)).words().list()
}

pub fn Finding.agrees(self) -> Bool { self is :judged(:agrees, _) }

pub fn Finding.correction(self) -> Slip? {
  // A page is corrected only when that's all there is to suggest.
  claim if result is some(slip) { @suggestions() == [slip] }

  match self {
    :judged(:certain(slip), _) => slip
    :filled_in(at, correct) => :miscopied(at, correct)
    else => none
  }
}

// The page was sealed with these amounts, and it has as many figures and the same footer now.
pub spec fn is_copy_of(said: [Item], original: [Cents]) -> Bool {
  said.size == original.size + 1
    and said[original.size] is :footer(some(expected))
    and totals.all_agree(original, expected.totals)
}

// It makes no difference whether the amount is a wrong number, or can't be read.
pub proof fn one_wrong_amount_is_restored(page: Page, ledger: [u8], original: [Cents], at: Size) {
  spec said = items(page.text(ledger))

  require page.is_in(ledger), is_copy_of(said, original), at < original.size <= max_lines
  require every i, cents in original { (said[i].amount() != cents) == (i == at) }

  claim if page.examine(ledger) returns finding {
    finding.correction() == Slip.miscopied(at, original[at])
  }

  prove page.expected?.totals == Totals.of(original)
  if page.unreadable.is_empty() {
    verdict.one_wrong_amount_is_restored(original, page.amounts, at, page.repeats(ledger))
  } else {
    after = said.with_item_at(at, :figure(original[at], said[at].words()))
    reading.with_amounts(after, original)
    prove explains(:miscopied(at, original[at]), said)
  }
}

// Either of the two may be unreadable, too. As `examine` goes by these two tests, it neither passes
// such a page nor suggests changing one amount on it.
pub proof fn two_wrong_amounts_never_pass_for_fewer(
  said: [Item],
  original: [Cents],
  first: Size,
  second: Size,
) {
  require is_copy_of(said, original), first < second < original.size <= max_lines
  require every i, cents in original {
    said[i] is :figure(_, _) and (said[i].amount() != cents) == (i == first or i == second)
  }

  claim not totals_agree(said), not all_pages_agree(said)
  claim every slip: Slip { not (slip is :miscopied(_, _) and explains(slip, said)) }

  two_errors_remain(said, original, first, second, 0, said[0])
  prove every slip: Slip { not (slip is :miscopied(_, _) and explains(slip, said)) } by {
    if slip is :miscopied(at, correct) and at < original.size {
      two_errors_remain(said, original, first, second, at, :figure(correct, said[at].words()))
    }
  }
}
