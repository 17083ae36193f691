// Goes through a retyped ledger, a page at a time.
import ./corrections { Edit }
import ./evidence
import ./pages { Finding, Page }
import ./reading { all_pages_agree, ends_between_pages, items }
import ./report
import ./slips { Slip }

part proofs/review

pub data Checked { report: Text = "", all_agree: Bool = true }

pub fn check(ledger: [u8]) -> Checked {
  claim fails == items(ledger).is_empty()
  claim if succeeds { result.all_agree == all_pages_agree(items(ledger)) }

  var checked = Checked {}, page = Page {}
  while page.turn(ledger) {
    invariant if page.number == 0 { page.last.next == 0 } else { not items(ledger).is_empty() }
    invariant all_pages_agree(items(ledger))
      == (checked.all_agree and all_pages_agree(items(ledger[page.last.next..])))

    proof pages.page_and_rest(page, ledger)
    finding = page.examine(ledger)
    names = evidence.weigh(finding, page, ledger)
    report.Entry.of(finding, names, page, ledger).add_to(edit checked.report, page)
    if not names.passes(finding) { checked.all_agree = false }
  }

  checked
}

// The report names only the pages that didn't agree.
pub data Fixed { ledger: List<u8> = [], report: Text = "", all_agree: Bool = true }

// What `fix` made of one page.
pub spec data Repair { page: Page, finding: Finding, edits: [Edit] }

pub spec fn Repair.output(self, ledger: [u8]) -> [u8] {
  corrections.edited(ledger, @page.start, @page.last.next, @edits)
}

// The page is copied byte for byte, unless just one slip explains it. Then it reads as it did
// before that slip, and only the lines that the slip names are touched.
pub spec fn Repair.is_right(self, ledger: [u8]) -> Bool {
  said = items(@page.text(ledger))
  @page.is_in(ledger)
    and (@page.footer is not none or @page.last.next == ledger.size)
    and if @finding.correction() is some(slip) {
      (every other: Slip { reading.explains(other, said) == (other == slip) })
        and corrections.are_confined_to(slip, @edits, @page, ledger)
        and items(@output(ledger)) == reading.undone(slip, said)
    } else {
      @output(ledger) == @page.text(ledger)
    }
}

pub spec data Repairs { all: [Repair], end: Int }

// The pages follow one another from the top of the ledger to `end`, and give this output.
pub spec fn Repairs.give(self, output: [u8], ledger: [u8]) -> Bool {
  0 <= @end <= ledger.size
    and ledger[..@end] == @all.flat_map(repair => repair.page.text(ledger))
    and output == @all.flat_map(repair => repair.output(ledger)) + ledger[@end..]
    and every repair in @all { repair.is_right(ledger) }
}

pub fn fix(ledger: [u8]) -> Fixed {
  claim fails == items(ledger).is_empty()

  // It reports success just when what it prints would pass.
  claim if succeeds { result.all_agree == all_pages_agree(items(result.ledger)) }
  claim if succeeds and all_pages_agree(items(ledger)) { result.ledger == ledger }

  // Each page is dealt with as `examine` decides, and any notes after the last are copied.
  claim if succeeds {
    any repairs: Repairs {
      repairs.give(result.ledger, ledger)
        and items(ledger[repairs.end..]).is_empty()
        and every repair in repairs.all {
          repair.page.examine(ledger) returns _ and repair.finding == repair.page.examine(ledger)
        }
    }
  }

  var fixed = Fixed {}, page = Page {}
  fixed.ledger.reserve(ledger.size)
  spec var done: [Repair] = []
  proof reading.no_items()
  proof reading.one_page([], [])
  while page.turn(ledger) {
    invariant page.last.next <= ledger.size
    invariant if page.number == 0 { page.last.next == 0 } else { not items(ledger).is_empty() }
    invariant page.last.next == ledger.size or ends_between_pages(fixed.ledger)
    invariant fixed.all_agree == all_pages_agree(items(fixed.ledger))
    invariant if all_pages_agree(items(ledger)) {
      fixed.ledger == ledger[..page.last.next] and all_pages_agree(items(ledger[page.last.next..]))
    }

    invariant ledger[..page.last.next] == done.flat_map(repair => repair.page.text(ledger))
    invariant fixed.ledger == done.flat_map(repair => repair.output(ledger))
    invariant every repair in done { repair.is_right(ledger) }
    invariant every repair in done {
      repair.page.examine(ledger) returns _ and repair.finding == repair.page.examine(ledger)
    }

    finding = page.examine(ledger)
    names = evidence.weigh(finding, page, ledger)
    correction = names.correction(finding, page, ledger)
    edits = corrections.edits_for(correction, page, ledger)
    spec repair = Repair { page, finding, edits }
    proof pages.page_and_rest(page, ledger)
    proof keeps_its_footer(repair, ledger)
    proof reading.one_more_page(fixed.ledger, repair.output(ledger))
    printed_from = fixed.ledger.size
    corrections.add_page(edit fixed.ledger, page, edits, ledger)
    spec done += [repair]
    if not names.passes(finding) {
      // A correction always mends the totals, but it may leave a description that's wrong.
      is_mended = correction is not none
        and (page.names() is none or check(fixed.ledger[printed_from..]).all_agree)

      var entry = report.Entry.of(finding, names, page, ledger)
      entry.add_outcome(correction, is_mended)
      entry.add_to(edit fixed.report, page)
      if not is_mended { fixed.all_agree = false }
    }
  }

  proof if page.start < ledger.size {
    reading.split_before_line(fixed.ledger, ledger[page.start..])
  }

  fixed.ledger.extend(ledger[page.start..])
  prove Repairs { all: done, end: page.start }.give(fixed.ledger, ledger)
  fixed
}
