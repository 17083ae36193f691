// Goes through a retyped ledger, a page at a time.
import ./corrections
import ./pages { Page }
import ./reading { all_pages_agree, items }
import ./report

pub data Checked { report: Text = "", all_agree: Bool = true }

pub fn check(ledger: [u8]) -> Checked {
  claim fails == items(ledger).is_empty()
  claim if succeeds { result.all_agree == all_pages_agree(items(ledger)) }

  var checked = Checked {}, page = Page {}
  while page.turn(ledger) {
    invariant page.last.next <= ledger.size
    invariant if page.number == 0 { page.last.next == 0 } else { not items(ledger).is_empty() }
    invariant all_pages_agree(items(ledger))
      == (checked.all_agree and all_pages_agree(items(ledger[page.last.next..])))

    proof pages.page_and_rest(page, ledger)
    finding = page.examine(ledger)
    report.Entry.of(finding, page, ledger).add_to(edit checked.report, page)
    if not finding.agrees() { checked.all_agree = false }
  }

  proof pages.page_and_rest(page, ledger)
  checked
}

// The report names only the pages that didn't agree.
pub data Fixed { ledger: List<u8> = [], report: Text = "", all_agree: Bool = true }

pub fn fix(ledger: [u8]) -> Fixed {
  var fixed = Fixed {}, copied: Size = 0, page = Page {}
  while page.turn(ledger) {
    finding = page.examine(ledger)
    if not finding.agrees() {
      edits = corrections.edits_for(finding, page, ledger)
      for change in edits {
        fixed.ledger.extend(ledger[copied..change.start])
        fixed.ledger.extend(change.text)
        copied = change.end
      }

      var entry = report.Entry.of(finding, page, ledger)
      entry.headline += if edits.is_empty() {
        ". The page is left unchanged"
      } else {
        ". The page has been corrected"
      }

      entry.add_to(edit fixed.report, page)
      if edits.is_empty() { fixed.all_agree = false }
    }
  }

  fixed.ledger.extend(ledger[copied..])
  fixed
}
