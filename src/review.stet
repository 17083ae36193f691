// Goes through a retyped ledger, a page at a time.
import ./pages
import ./report

pub data Checked { report: Text = "", all_agree: Bool = true }

pub fn check(ledger: [u8]) -> Checked {
  var checked = Checked {}
  pages.for_each(ledger, page => {
    finding = page.examine(ledger)
    report.Entry.of(finding, page, ledger).add_to(edit checked.report, page)
    if not finding.agrees() { checked.all_agree = false }
  })

  checked
}
