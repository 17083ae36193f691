// Turns an explanation into changes to the ledger's text.
import unicode
import ./amount
import ./explanations { Explanation }
import ./lines { Line }
import ./pages { Page }
import ./placements { Placement }
import ./reading {
  Item, is_break, is_line, items, items_on, last_word_end, last_word_start, leads_to_line,
}
import ./slips { Slip }
import ./totals { Cents }

part proofs/corrections

// Replaces the ledger's bytes from `start` to `end`.
pub data Edit { start: Size, end: Size, text: List<u8> }

// The edits are between `from` and `to`, are in order, and don't overlap.
pub spec fn are_in_order(edits: [Edit], from: Int, to: Int) -> Bool {
  claim if result { from <= to }

  first = edits.first() else return from <= to
  from <= first.start <= first.end and are_in_order(edits[1..], first.end, to)
}

// The ledger's text between `from` and `to`, once the edits are made.
pub spec fn edited(ledger: [u8], from: Int, to: Int, edits: [Edit]) -> [u8] {
  first = edits.first() else return ledger.slice(from, to) else []
  (ledger.slice(from, first.start) else []) + first.text + edited(ledger, first.end, to, edits[1..])
}

// The edits touch only the lines that the explanation names, and leave every line ending in place
// but a repeat's.
pub spec fn are_confined_to(
  explanation: Explanation,
  edits: [Edit],
  page: Page,
  ledger: [u8],
) -> Bool {
  match (explanation, edits) {
    (:wrong_amount(at, _, some(placement)), [change]) => {
      page.figures.get(at) is some(line) and rewrites_amount(change, line, placement, ledger)
    }
    (:amounts_exchanged(first, second), [above, below]) => {
      page.figures.get(first) is some(upper)
        and page.figures.get(second) is some(lower)
        and rewrites_amount(above, upper, :instead, ledger)
        and rewrites_amount(below, lower, :instead, ledger)
    }
    (:lines_exchanged(first, second), [above, below]) => {
      page.figures.get(first) is some(upper)
        and page.figures.get(second) is some(lower)
        and (above.start, above.end) == (upper.start, upper.end)
        and (below.start, below.end) == (lower.start, lower.end)
        and some(above.text) == ledger.slice(lower.start, lower.end)
        and some(below.text) == ledger.slice(upper.start, upper.end)
    }
    (:skipped_line(at, _, _), [change]) => {
      (page.figures.get(at) else page.footer) is some(below)
        and change.start == change.end == below.start
    }
    (:repeated_line(at), [change]) => {
      page.figures.get(at) is some(line)
        and (change.start, change.end) == (line.start, line.next)
        and change.text.is_empty()
    }
    else => false
  }
}

// The edit adds nothing but spaces and an amount. It removes at most the line's last word with some
// spaces, and nothing at all if the amount goes after that word.
spec fn rewrites_amount(change: Edit, line: Line, placement: Placement, ledger: [u8]) -> Bool {
  if not line.is_in(ledger) { return false }
  text = ledger[line.start..line.end]
  (start, end) = (change.start - line.start, change.end - line.start)
  0 <= start <= end
    and end == last_word_end(text)
    and (every at in start..last_word_start(text) { text[at] == ' ' })
    and (start == end or placement is :instead)
    and every byte in change.text { byte is ' ' | '0'..='9' | '-' | '.' }
}

pub fn edits_for(correction: Explanation?, page: Page, ledger: [u8]) -> List<Edit> {
  proved require page.is_in(ledger),
    if correction is some(explanation) { explanation.can_be_undone(page, ledger) }

  claim are_in_order(result, page.start, page.last.next)
  claim result.is_empty() == (correction is none)

  // The page then reads as it did before the slip.
  claim if correction is some(explanation) {
    items(edited(ledger, page.start, page.last.next, result)) == explanation.undone(page, ledger)
      and are_confined_to(explanation, result, page, ledger)
  }

  spec said = items(page.text(ledger))
  explanation = correction else return []
  match explanation {
    :miscopied_footer(_) | :doubled_footer(_) | :wrong_amount(_, _, none) => {
      panic("that explanation can't be undone")
    }
    :wrong_amount(at, correct, some(placement)) => {
      change = set_amount(page.figures[at], correct, placement, ledger)
      proof after_rewriting(
        page,
        ledger,
        at,
        change,
        with_amount(page.figures[at], correct, placement, ledger),
      )
      [change]
    }
    :lines_exchanged(first, second) => {
      (upper, lower) = (page.figures[first], page.figures[second])
      (above, below) = (set_line(upper, lower.text(ledger)), set_line(lower, upper.text(ledger)))
      proof after_rewriting_two(
        page,
        ledger,
        first,
        second,
        above,
        below,
        said[second],
        said[first],
      )
      [above, below]
    }
    :amounts_exchanged(first, second) => {
      above = set_amount(page.figures[first], page.amounts[second], :instead, ledger)
      below = set_amount(page.figures[second], page.amounts[first], :instead, ledger)
      proof after_rewriting_two(
        page,
        ledger,
        first,
        second,
        above,
        below,
        :figure(said[second].amount(), said[first].words()),
        :figure(said[first].amount(), said[second].words()),
      )
      [above, below]
    }
    :skipped_line(at, missing, _) => {
      below =
        page.figures.get(at) else page.footer else panic("a page that was explained has a footer")
      change = insert_above(below, missing, ledger)
      proof after_inserting(page, ledger, at, below, change, missing)
      [change]
    }
    :repeated_line(at) => {
      line = page.figures[at]
      change = Edit { start: line.start, end: line.next, text: [] }
      proof after_removing(page, ledger, at, change)
      [change]
    }
  }
}

// Adds the page's text to the output, with the edits made.
pub fn add_page(edit output: List<u8>, page: Page, edits: [Edit], ledger: [u8]) {
  spec whole = edited(ledger, page.start, page.last.next, edits)

  proved require page.last.next <= ledger.size, are_in_order(edits, page.start, page.last.next)
  claim output == old output + whole

  var copied = page.start
  for done, change in edits {
    // This is why `copied` never passes the next edit's start.
    invariant are_in_order(edits[done..], copied, page.last.next)
    invariant output + edited(ledger, copied, page.last.next, edits[done..]) == old output + whole

    output.extend(ledger[copied..change.start])
    output.extend(change.text)
    copied = change.end
  }

  output.extend(ledger[copied..page.last.next])
}

fn set_line(line: Line, text: [u8]) -> Edit { Edit { start: line.start, end: line.end, text } }

// A footer can't restore a description, so the new line has a placeholder.
fn insert_above(line: Line, cents: Cents, ledger: [u8]) -> Edit {
  proved require line.is_in(ledger)
  claim result.start == result.end == line.start
  claim items(result.text) == [Item.figure(cents, reading.placeholder())],
    leads_to_line(result.text)

  ending = if line.end < line.next {
    ledger[line.end..line.next]
  } else {
    lines.usual_ending(ledger)
  }

  proof omitted_line_reads_back(amount.text(cents), ending)
  Edit {
    start: line.start,
    end: line.start,
    text: concat(["(omitted line) {amount.text(cents)}", ending]),
  }
}

fn set_amount(line: Line, cents: Cents, placement: Placement, ledger: [u8]) -> Edit {
  proved require line.is_in(ledger), line.kind is :figure
  proved require placement is :instead
    or not reading.starts_with_equals(ledger[line.start..line.end])
  claim leaves_line(result, line, with_amount(line, cents, placement, ledger), ledger)
  claim rewrites_amount(result, line, placement, ledger)

  spec whole = ledger[line.start..line.end]
  proof about_the_last_word(whole)
  typed = line.text(ledger).trim_end()
  end = line.start + typed.size
  word = lines.last_word(typed)
  prove typed == whole[..last_word_end(whole)]
  prove word == reading.last_word(whole)
  if placement is :after {
    proof kept_words(whole, typed.size)
    proof with_new_amount(whole, typed.size, 1, amount.text(cents))
    return Edit { start: end, end, text: " {amount.text(cents)}".bytes }
  }

  start = end - word.size

  var gap = start
  while gap > line.start and ledger[gap - 1] == ' ' {
    invariant line.start <= gap <= start and every at in gap..start { ledger[at] == ' ' }

    gap -= 1
  }

  // One space has to stay after any other text. An amount that has spaces to spare is in a column,
  // so it keeps its right edge.
  column = if gap == line.start { gap } else { gap + 1 }
  if start <= column {
    proof kept_words(whole, start - line.start)
    proof with_new_amount(whole, start - line.start, 0, amount.text(cents))
    return Edit { start, end, text: amount.text(cents).into_bytes() }
  }

  width = start - column + unicode.display_width(word.utf8_lossy())
  proof kept_words(whole, column - line.start)
  proof with_new_amount(
    whole,
    column - line.start,
    width - amount.text(cents).char_count(),
    amount.text(cents),
  )
  Edit { start: column, end, text: amount.text(cents).pad_start(width).into_bytes() }
}
