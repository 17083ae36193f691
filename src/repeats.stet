// Finds the figures that may have been typed twice. The totals then say which of them were.
import ./pages { Page }
import ./reading { items }

// The figure is like the one above it, and is the last of those in a row or before a heading.
pub spec fn is_repeat(at: Int, page: Page, ledger: [u8]) -> Bool {
  said = items(page.text(ledger))
  reading.is_like_the_one_above(at, said)
    and (said[at] != said[at + 1] or page.heading_count(at + 1, ledger) > 0)
}

// Every figure can be read, and there's one more than the footer says.
pub fn has_one_too_many(page: Page) -> Bool {
  page.unreadable.is_empty() and page.expected?.totals.lines == page.figures.size - 1
}

// The positions of the repeats, on a page where taking one out could mend the totals.
pub fn find(page: Page, ledger: [u8]) -> Set<Size> {
  spec said = items(page.text(ledger))

  proved require page.is_in(ledger)
  claim every at: Size {
    result.has(at) == (has_one_too_many(page) and is_repeat(at, page, ledger))
  }

  var found = Set<Size>()
  if not has_one_too_many(page) { return found }
  var follows_its_like = false
  for at in 0..page.figures.size {
    invariant follows_its_like == (at > 0 and said[at] == said[at - 1])
    invariant every line: Size {
      found.has(line) == (line < at and is_repeat(line, page, ledger))
    }

    precedes_its_like = at + 1 < page.figures.size
      and page.amounts[at] == page.amounts[at + 1]
      and not page.descriptions_differ(at, at + 1, ledger)

    // It makes a difference which of those alike goes, if there's a heading among them.
    if follows_its_like
        and not (precedes_its_like and page.headings_after(at + 1, ledger).is_empty()) {
      found.add(at)
    }

    follows_its_like = precedes_its_like
  }

  found
}
