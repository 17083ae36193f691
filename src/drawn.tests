// What the tests that retype whole ledgers draw from: amounts, layouts and the typist's accidents.
import ./totals { Cents, Column }

pub table Ending | text: Str {
  lf             | "\n"
  cr_lf          | "\r\n"
  cr             | "\r"
}

pub table Description | text: Str {
  word                | "Subs "
  capitals            | "SUBS "
  column              | "  Pitch hire      "
  close               | "Pitch hire "
  numbered            | "Raffle week 1 "
  tabbed              | "#104 cheque\t"
  accent              | "Café = 2 teas  "
  absent              | ""
  one_space           | " "
  spaces              | "    "
}

// What's between a figure or a footer and the line above it.
pub table Above | text: Str {
  nothing       | ""
  blank         | " \n"
  heading       | "# March 2026\r\n"
  headings      | "\u{feff}##  Away\n\n #\r"
  mark          | "\u{feff}"
}

// Mostly small amounts, so that pages often have the coincidences that make a slip ambiguous.
type Small = Int where -2 <= it <= 2
pub type Sample = small(Small) | zero | large(Cents)
pub data Frame { above: Above, ending: Ending }

pub type Accident =
  | miscopy(u8, Sample)
  | garble(u8)
  | garble_last_digit(u8)
  | hit_equals(u8)  // on a line with no description, in place of the amount's first character
  | leave_off(u8)
  | exchange(u8, u8)
  | exchange_amounts(u8, u8)
  | omit(u8)
  | repeat(u8, Frame, Description?)  // with another description, it may be just an extra line
  | miscopy_footer(Column)
  | undercount
  | garble_footer
  | misname(u8, Description)
  | miscopy_names
  | repeat_footer(Frame)
