// The sample pages and the helpers that several test files share.
import ./review { Checked }
import ./seal

pub const good_footer = "= lines 3  total 8.25  weighted 7.25  squared 6.75\n"
pub const good = "Subs 10.00\nPitch -2.50\nRaffle 0.75\n" + good_footer

// These are the footers of Ann 5.00, Bob 7.00 and Cat 9.00.
const members_totals = "= lines 3  total 21.00  weighted 46.00  squared 114.00"
pub const members_footer = "{members_totals}\n"
pub const members_named_footer = "{members_totals}  names 15652 28281 61245\n"

pub fn disagreement(report: Str) -> Checked { Checked { report, all_agree: false } }

// The footer that seal adds to one page, whose last line has to have an ending.
pub fn footer_for(paper: Str, with_names: Bool = false) -> Text {
  sealed = seal.sealed(paper, none, with_names)
  (sealed.strip_prefix(paper) else panic("seal keeps the page")).utf8_lossy()
}

pub fn expect_unchanged(typed: [u8]) {
  fixed = review.fix(typed)
  expect fixed.ledger == typed and not fixed.all_agree
}

// Returns what fix makes of the typed line, on a page whose only amount is `correct`.
pub fn fixed_line(typed: [u8], correct: Str) -> List<u8> {
  footer = "\n" + footer_for("{correct}\n")
  fixed = review.fix(concat([typed, footer])).ledger
  copy (fixed.strip_suffix(footer) else panic("fix keeps the footer"))
}
