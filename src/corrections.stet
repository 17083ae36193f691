// Turns a finding into changes to the ledger's text.
import ./amount
import ./lines { Line }
import ./pages { Finding, Page }
import ./totals { Cents }

// Replaces the ledger's bytes from `start` to `end`.
pub data Edit { start: Size, end: Size, text: List<u8> }

// The edits are in order, and don't overlap.
pub fn edits_for(finding: Finding, page: Page, ledger: [u8]) -> List<Edit> {
  // A page is changed if one slip is certain, and otherwise is left alone.
  claim result.is_empty() == (finding is not :judged(:certain(_), _) | :filled_in(_, _))

  if finding is :filled_in(at, correct) { return [set_amount(page.figures[at], correct, ledger)] }
  :judged(:certain(slip), _) = finding else return []
  match slip {
    :miscopied(at, correct) => [set_amount(page.figures[at], correct, ledger)]
    :exchanged(first, second) => {
      (upper, lower) = (page.figures[first], page.figures[second])
      [set_line(upper, lower.text(ledger)), set_line(lower, upper.text(ledger))]
    }
    :omitted(at, missing) => {
      below =
        page.figures.get(at) else page.footer else panic("a page that was judged has a footer")
      [insert_above(below, missing, ledger)]
    }
  }
}

fn set_line(line: Line, text: [u8]) -> Edit { Edit { start: line.start, end: line.end, text } }

// The totals don't cover descriptions, so the new line has a placeholder.
fn insert_above(line: Line, cents: Cents, ledger: [u8]) -> Edit {
  ending = if line.end < line.next {
    ledger[line.end..line.next]
  } else {
    lines.usual_ending(ledger)
  }

  Edit {
    start: line.start,
    end: line.start,
    text: concat(["(omitted line) {amount.text(cents)}", ending]),
  }
}

fn set_amount(line: Line, cents: Cents, ledger: [u8]) -> Edit {
  typed = line.text(ledger).trim_end()
  end = line.start + typed.size
  word = lines.last_word(typed)
  if not resembles_amount(word) {
    return Edit { start: end, end, text: " {amount.text(cents)}".bytes }
  }

  start = end - word.size

  // An amount that has several spaces before it is in a column, so it keeps its right edge.
  var gap = start
  while gap > line.start and ledger[gap - 1] == ' ' { gap -= 1 }
  if start - gap < 2 {
    return Edit { start, end, text: amount.text(cents).into_bytes() }
  }

  Edit { start: gap + 1, end, text: amount.text(cents).pad_start(end - gap - 1).into_bytes() }
}

// Tells a garbled amount, such as 4S.00, from the end of a description whose amount was left out.
// A word that's in doubt is kept.
fn resembles_amount(word: [u8]) -> Bool {
  for at in 1..word.size {
    if word[at - 1].is_letter() and word[at].is_letter() { return false }
  }

  word.any(byte => byte.is_digit())
}
