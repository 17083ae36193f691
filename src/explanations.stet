// A slip says only what happened to the amounts. An explanation also says what happened to the text
// beside them, which is what the report shows and what `fix` undoes.
import ./amount
import ./garbled
import ./lines
import ./pages { Page }
import ./reading
import ./slips { Slip }
import ./totals { Cents }

// Where the right amount goes, in relation to the line's last word.
pub type Place = instead | after

pub fn Place.other(self) -> Place {
  if self is :instead { :after } else { :instead }
}

pub type Explanation =
  | wrong_amount(at: Size, correct: Cents, Place)
  | lines_exchanged(first: Size, second: Size)
  | amounts_exchanged(first: Size, second: Size)  // the descriptions stayed where they were
  | skipped_line(at: Size, missing: Cents)

pub spec fn Explanation.slip(self) -> Slip {
  match self {
    :wrong_amount(at, correct, _) => :miscopied(at, correct)
    :lines_exchanged(first, second) | :amounts_exchanged(first, second) => :exchanged(first, second)
    :skipped_line(at, missing) => :omitted(at, missing)
  }
}

// Each slip has one reading, and an exchange whose descriptions differ has a second.
pub spec fn Explanation.is_reading(self, page: Page, ledger: [u8]) -> Bool {
  match self {
    :wrong_amount(at, correct, place) => likely_place(at, correct, page, ledger) returns _
      and place == likely_place(at, correct, page, ledger)
    :amounts_exchanged(first, second) =>
      page.description(first, ledger) != page.description(second, ledger)
    :lines_exchanged(_, _) | :skipped_line(_, _) => true
  }
}

pub fn readings(slips: [Slip], page: Page, ledger: [u8]) -> List<Explanation> {
  claim every explanation: Explanation {
    result.has(explanation)
      == (slips.has(explanation.slip()) and explanation.is_reading(page, ledger))
  }

  claim result.size
    == slips.size + slips.count(slip => {
      slip is :exchanged(first, second)
        and page.description(first, ledger) != page.description(second, ledger)
    })

  var found = List<Explanation>()
  for slip in slips {
    found.push(first_reading(slip, page, ledger))
    if slip is :exchanged(first, second) and page.has_two_readings(first, second, ledger) {
      found.push(:amounts_exchanged(first, second))
    }
  }

  found
}

pub fn first_reading(slip: Slip, page: Page, ledger: [u8]) -> Explanation {
  match slip {
    :miscopied(at, correct) => :wrong_amount(at, correct, likely_place(at, correct, page, ledger))
    :exchanged(first, second) => :lines_exchanged(first, second)
    :omitted(at, missing) => :skipped_line(at, missing)
  }
}

// Goes by how the last word looks, and keeps one that's in doubt.
pub fn likely_place(at: Size, correct: Cents, page: Page, ledger: [u8]) -> Place {
  claim if result is :instead {
    could_be_amount(reading.last_word(page.figures[at].text(ledger)))
  }

  if page.is_left_off(at, correct, ledger) { return :after }
  word = lines.last_word(page.figures[at].text(ledger))
  if resembles_amount(word) and stands_for(word, correct) { :instead } else { :after }
}

// Otherwise the word ends a description whose amount was left out, and has to be kept.
fn stands_for(word: [u8], cents: Cents) -> Bool {
  amount.read(word) is not none or garbled.is_copy_of(word, cents)
}

pub spec fn could_be_amount(word: [u8]) -> Bool {
  (any byte in word { byte.is_digit() })
    and not any at in 1..word.size { word[at - 1].is_letter() and word[at].is_letter() }
}

// This is the proved limit on what's deleted, whatever `stands_for` says.
fn resembles_amount(word: [u8]) -> Bool {
  claim result == could_be_amount(word)

  for at in 1..word.size {
    if word[at - 1].is_letter() and word[at].is_letter() { return false }
  }

  word.any(byte => byte.is_digit())
}
