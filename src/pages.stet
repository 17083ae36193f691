// Splits a retyped ledger into pages.
import ./amount
import ./footer { Footer }
import ./line_codes { Names }
import ./lines { Line }
import ./reading { Item, all_pages_agree, items, leads_to_line, totals_agree }
import ./totals { Cents }

part proofs/pages

// A page's text runs from `start` to the end of the line `last`. Before the first turn, it's empty.
pub data Page {
  number: Size = 0,
  start: Size = 0,
  last: Line = lines.top,
  previous: Line = lines.top,  // the footer of the page before
  figures: List<Line> = [],
  amounts: List<Cents> = [],    // of the figures that can be read
  unreadable: List<Size> = [],  // the positions of the other figures
  footer: Line? = none,
  expected: Footer? = none,  // what that line says, if it can be read
}

pub type NoPages {}

pub spec fn Page.text(self, ledger: [u8]) -> [u8] { ledger.slice(@start, @last.next) else [] }

pub spec fn Page.description(self, at: Int, ledger: [u8]) -> List<List<u8>> {
  line = @figures.get(at) else return []
  reading.description(ledger.slice(line.start, line.end) else [])
}

pub spec fn Page.last_word(self, at: Int, ledger: [u8]) -> [u8] {
  line = @figures.get(at) else return []
  reading.last_word(ledger.slice(line.start, line.end) else [])
}

// How many headings come after `at` figures, and before the next or the footer. A title isn't one.
pub spec fn Page.heading_count(self, at: Int, ledger: [u8]) -> Int {
  from = (@figures.get(at - 1) else @previous).next
  count = reading.leading_headings(ledger.slice(from, ledger.size) else [])
  if at == 0 and @start == 0 { max(count - 1, 0) } else { count }
}

pub spec fn Page.has_doubled_footer_spec(self, ledger: [u8]) -> Bool {
  @figures.is_empty()
    and @expected is not none
    and @expected == footer.footer_in(ledger.slice(@previous.start, @previous.end) else [])
}

// The page's fields say just what its text does.
pub spec fn Page.is_in(self, ledger: [u8]) -> Bool {
  @has_lines_of(ledger)
    and if @footer is some(line) {
      @expected == footer.footer_in(ledger[line.start..line.end])
    } else {
      @expected is none
    }
}

pub spec fn Page.has_lines_of(self, ledger: [u8]) -> Bool {
  said = items(@text(ledger))
  @previous.next == @start <= @last.next <= ledger.size
    and said.size == @figures.size + Int(@footer is not none)
    and (every at, line in @figures {
      line.kind is :figure
        and line.next <= @last.next
        and has_figures_above(line, at, @start, ledger)
        and said[at] == :figure(
          amount.value_of(reading.last_word(ledger[line.start..line.end])),
          reading.description(ledger[line.start..line.end]),
        )
    })
    and (if @footer is some(line) {
      line == @last
        and line.kind is :footer
        and has_figures_above(line, @figures.size, @start, ledger)
        and said[@figures.size] == :footer(footer.footer_in(ledger[line.start..line.end]))
    })
    and (every at in 1..@figures.size { @figures[at - 1].end < @figures[at].start })
    and are_sorted_out(said[..@figures.size], @amounts, @unreadable)
}

// The line has `count` figures between it and the page's start.
pub spec fn has_figures_above(line: Line, count: Int, start: Int, ledger: [u8]) -> Bool {
  line.is_in(ledger)
    and 0 <= start <= line.start
    and leads_to_line(ledger[start..line.start])
    and items(ledger[start..line.start]).size == count
}

pub spec fn are_sorted_out(figures: [Item], amounts: [Cents], unreadable: [Size]) -> Bool {
  amounts.size + unreadable.size == figures.size
    and (every at in unreadable { at < figures.size and figures[at] is :figure(none, _) })
    and (every i in 1..unreadable.size { unreadable[i - 1] < unreadable[i] })
    and (if unreadable.size <= 1 {
      gap = unreadable.first() else figures.size
      every at, cents in amounts {
        figures[if at < gap { at } else { at + 1 }].amount() == cents
      }
    })
}

// Moves on to the next page, or returns false if only notes are left. Each footer ends a page, and
// any figures after the last one make a page that has none.
pub fn Page.turn(edit self, ledger: [u8]) -> Bool {
  proved require @last.next <= ledger.size
  claim @is_in(ledger), @previous == old @last, @start == old @last.next, @number == old @number + 1
  claim @footer is not none or @last.next == ledger.size
  claim if succeeds { result == (items(@text(ledger)).size > 0) }
  claim fails == (old @number == 0 and items(@text(ledger)).is_empty())

  // The last page's memory is reused.
  @number += 1
  @start = @last.next
  @previous = @last
  @figures.clear()
  @amounts.clear()
  @unreadable.clear()
  @footer = none
  while @footer is none and @last.next < ledger.size { @add_line(ledger) }

  // Reading the footer inside that loop would slow down every line.
  @expected = if @footer is some(line) { footer.read(line.text(ledger)) } else { none }

  is_page = @footer is not none or not @figures.is_empty()
  if not is_page and @number == 1 { fail NoPages {} }
  is_page
}

inline fn Page.add_line(edit self, ledger: [u8]) {
  proved require @has_lines_of(ledger), @footer is none, @last.next < ledger.size
  proved require leads_to_line(@text(ledger))
  claim @has_lines_of(ledger),
    @start == old @start,
    @previous == old @previous,
    @number == old @number,
    @last.next > old @last.next
  claim @last.next == ledger.size or leads_to_line(@text(ledger))

  line = @last.following(ledger)
  proof reading.one_more_line(ledger, @start, @last.next, line)
  @last = line
  match line.kind {
    :note => {}
    :footer => @footer = line
    :figure => {
      if amount.read(lines.last_word(line.text(ledger))) is some(cents) {
        @amounts.push(cents)
      } else {
        @unreadable.push(@figures.size)
      }

      @figures.push(line)
    }
  }
}

pub fn Page.names(self) -> Names? { @expected?.names }

// The headings on this page that come after `at` figures. One that opens the ledger is its title,
// and is left out.
pub fn Page.headings_after(self, at: Size, ledger: [u8]) -> List<Line> {
  claim if @is_in(ledger) { result.size == @heading_count(at, ledger) }

  proof if @is_in(ledger) and at < @figures.size {
    reading.headings_from_line(@figures[at], ledger)
  }

  end = @figures.get(at)?.start
  if at > 0 { return @figures[at - 1].headings_below(end, ledger) }
  headings = @previous.headings_below(end, ledger)
  if @start == 0 and not headings.is_empty() { copy headings[1..] } else { headings }
}

// The page has no figures, and its footer has the totals and the names of the one before it.
pub fn Page.has_doubled_footer(self, ledger: [u8]) -> Bool {
  claim result == @has_doubled_footer_spec(ledger)

  @figures.is_empty() and @expected is not none and @expected == footer.read(@previous.text(ledger))
}

// Word for word, so spacing makes no difference, but capitals do.
pub fn Page.descriptions_differ(self, first: Size, second: Size, ledger: [u8]) -> Bool {
  claim result == (@description(first, ledger) != @description(second, ledger))

  lines.description(@figures[first].text(ledger)).words().list()
    != lines.description(@figures[second].text(ledger)).words().list()
}
