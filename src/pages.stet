// Splits a retyped ledger into pages, and examines each.
import ./amount
import ./footer
import ./lines { Line }
import ./totals { Cents, Totals }
import ./verdict { Verdict }

pub data Page {
  number: Size,
  figures: List<Line> = [],
  amounts: List<Cents> = [],    // of the figures that can be read
  unreadable: List<Size> = [],  // the positions of the other figures
  footer: Line? = none,
}

pub type Finding =
  | judged(Verdict, footer: Totals)
  | filled_in(at: Size, correct: Cents)  // the only amount that can't be read
  | stray_lines                          // they have no amounts, and the totals agree without them
  | unreadable_amounts
  | unreadable_footer(Line)
  | no_footer

pub type NoPages {}

// Each footer ends a page. Any figures after the last one make a page that has none.
pub inline fn for_each(ledger: [u8], visit: fn(Page)) {
  var page = Page { number: 1 }
  lines.for_each(ledger, line => {
    match line.kind {
      :note => {}
      :figure => page.add_figure(line, ledger)
      :footer => {
        page.footer = line
        visit(page)
        page.turn()
      }
    }
  })

  if not page.figures.is_empty() { visit(page) } else if page.number == 1 { fail NoPages {} }
}

fn Page.add_figure(edit self, line: Line, ledger: [u8]) {
  if amount.read(lines.last_word(line.text(ledger))) is some(cents) {
    @amounts.push(cents)
  } else {
    @unreadable.push(@figures.size)
  }

  @figures.push(line)
}

// Starts the next page, and reuses this one's memory.
fn Page.turn(edit self) {
  @number += 1
  @figures.clear()
  @amounts.clear()
  @unreadable.clear()
  @footer = none
}

pub fn Page.examine(self, ledger: [u8]) -> Finding {
  footer_line = @footer else return :no_footer
  expected = footer.read(footer_line.text(ledger)) else return :unreadable_footer(footer_line)
  if @unreadable.is_empty() {
    return :judged(verdict.judge(@amounts, expected), footer: expected)
  }

  if @unreadable is [at] and verdict.fill_in(@amounts, at, expected) is some(correct) {
    return :filled_in(at, correct)
  }

  if Totals.of(@amounts) == expected { :stray_lines } else { :unreadable_amounts }
}

pub fn Finding.agrees(self) -> Bool { self is :judged(:agrees, _) }
