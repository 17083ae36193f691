// Goes through a retyped ledger, a page at a time.
import ./corrections { Edit }
import ./evidence { Evidence, is_certain, is_confirmed, weigh }
import ./explanations { Explanation }
import ./findings { Finding }
import ./pages { Page }
import ./reading { Item, all_pages_agree, ends_between_pages, items }
import ./repeats
import ./report

part proofs/review

pub data Checked { report: Text = "", all_agree: Bool = true }

pub fn check(ledger: [u8]) -> Checked {
  claim fails == items(ledger).is_empty()
  claim if succeeds { result.all_agree == all_pages_agree(items(ledger)) }

  // Without names, a page's report has no lines but those that `Entry.of` gave it.
  claim before report.Entry.add_to(entry, _, shown) {
    if shown.names() is none {
      last report.Entry.of(page: shown) returned made and entry.details == made.details
    }
  }

  var checked = Checked {}, page = Page {}
  while page.turn(ledger) {
    invariant if page.number == 0 { page.last.next == 0 } else { not items(ledger).is_empty() }
    invariant all_pages_agree(items(ledger))
      == (checked.all_agree and all_pages_agree(items(ledger[page.last.next..])))

    proof pages.page_and_rest(page, ledger)
    finding = findings.examine(page, ledger)
    evidence = weigh(finding, page, ledger)
    report.Entry.of(finding, evidence, page, ledger).add_to(edit checked.report, page)
    if not evidence.passes(finding) { checked.all_agree = false }
  }

  checked
}

// The report names only the pages that didn't agree.
pub data Fixed { ledger: List<u8> = [], report: Text = "", all_agree: Bool = true }

// What `fix` made of one page.
pub spec data Repair {
  page: Page,
  finding: Finding,
  evidence: Evidence,
  correction: Explanation?,
  edits: [Edit],
}

pub spec fn Repair.output(self, ledger: [u8]) -> [u8] {
  corrections.edited(ledger, @page.start, @page.last.next, @edits)
}

// The page is copied byte for byte, unless one explanation is certain. Then it reads as it did
// before that slip, and only the lines that the explanation names are touched.
pub spec fn Repair.is_right(self, ledger: [u8]) -> Bool {
  @finding.is_about(@page, ledger)
    and @evidence.is_right(@finding, @page, ledger)
    and (@page.footer is not none or @page.last.next == ledger.size)
    and if @correction is some(explanation) {
      is_certain(explanation, @page, ledger)
        and corrections.are_confined_to(explanation, @edits, @page, ledger)
        and items(@output(ledger)) == explanation.undone(@page, ledger)
    } else {
      @output(ledger) == @page.text(ledger)
    }
}

// A page that passes is never changed. No page loses a figure, unless that's a repeat and the page
// then passes.
pub spec fn Repair.loses_nothing(self, ledger: [u8]) -> Bool {
  (before, after) = (items(@page.text(ledger)), items(@output(ledger)))
  (if all_pages_agree(before) { @output(ledger) == @page.text(ledger) })
    and if after.size < before.size {
      all_pages_agree(after) and any at in 0..before.size {
        repeats.is_repeat(at, @page, ledger) and after == before[..at] + before[at + 1..]
      }
    }
}

// A page isn't changed if it has no figures, and its footer says just what the one above it does.
pub spec fn Repair.invents_nothing(self, ledger: [u8]) -> Bool {
  if items(@page.text(ledger)) is [:footer(typed)]
      and items(ledger.slice(0, @page.start) else []).last() == Item.footer(typed) {
    @output(ledger) == @page.text(ledger)
  }
}

// A page isn't changed if a skipped line fits beside a heading, or if a repeat fits just above one
// that has the same figure below it.
pub spec fn Repair.moves_nothing(self, ledger: [u8]) -> Bool {
  said = items(@page.text(ledger))
  every explanation: Explanation {
    is_in_doubt = match explanation {
      :skipped_line(at, _, _) => @page.heading_count(at, ledger) > 0
      :repeated_line(at) =>
        @page.heading_count(at + 1, ledger) > 0 and said.get(at) == said.get(at + 1)
      else => false
    }

    if is_in_doubt
        and explanation.slip() is some(slip)
        and reading.explains(slip, said)
        and (@page.names() is none or is_confirmed(explanation, @page, ledger)) {
      @output(ledger) == @page.text(ledger)
    }
  }
}

pub spec data Repairs { all: [Repair], end: Int }

// The pages follow one another from the top of the ledger to `end`, and give this output.
pub spec fn Repairs.give(self, output: [u8], ledger: [u8]) -> Bool {
  0 <= @end <= ledger.size
    and ledger[..@end] == @all.flat_map(repair => repair.page.text(ledger))
    and output == @all.flat_map(repair => repair.output(ledger)) + ledger[@end..]
    and every repair in @all {
      repair.is_right(ledger)
        and repair.loses_nothing(ledger)
        and repair.invents_nothing(ledger)
        and repair.moves_nothing(ledger)
    }
}

pub fn fix(ledger: [u8]) -> Fixed {
  claim fails == items(ledger).is_empty()

  // It reports success just when what it prints would pass.
  claim if succeeds { result.all_agree == all_pages_agree(items(result.ledger)) }
  claim if succeeds and all_pages_agree(items(ledger)) { result.ledger == ledger }

  // Each page is dealt with as `examine` and its names decide, and any notes after the last are
  // copied.
  claim if succeeds {
    any repairs: Repairs {
      repairs.give(result.ledger, ledger)
        and items(ledger[repairs.end..]).is_empty()
        and every repair in repairs.all {
          findings.examine(repair.page, ledger) returns _
            and repair.finding == findings.examine(repair.page, ledger)
            and repair.evidence.correction(repair.finding, repair.page, ledger) returns _
            and repair.correction == repair.evidence.correction(repair.finding, repair.page, ledger)
        }
    }
  }

  // Without names, a page's report has no lines but those that `Entry.of` gave it.
  claim before report.Entry.add_to(entry, _, shown) {
    if shown.names() is none {
      last report.Entry.of(page: shown) returned made and entry.details == made.details
    }
  }

  var fixed = Fixed {}, page = Page {}
  fixed.ledger.reserve(ledger.size)
  spec var done: [Repair] = []
  proof reading.no_items()
  proof reading.one_page([])
  while page.turn(ledger) {
    invariant if page.number == 0 { page.last.next == 0 } else { not items(ledger).is_empty() }
    invariant page.last.next == ledger.size or ends_between_pages(fixed.ledger)
    invariant fixed.all_agree == all_pages_agree(items(fixed.ledger))
    invariant if all_pages_agree(items(ledger)) {
      fixed.ledger == ledger[..page.last.next] and all_pages_agree(items(ledger[page.last.next..]))
    }

    invariant ledger[..page.last.next] == done.flat_map(repair => repair.page.text(ledger))
    invariant fixed.ledger == done.flat_map(repair => repair.output(ledger))
    invariant every repair in done { repair.is_right(ledger) }
    invariant every repair in done {
      repair.invents_nothing(ledger) and repair.moves_nothing(ledger)
    }

    invariant page.last.next == ledger.size or reading.ends_a_page(page.last, ledger)
    invariant every repair in done {
      findings.examine(repair.page, ledger) returns _
        and repair.finding == findings.examine(repair.page, ledger)
        and repair.evidence.correction(repair.finding, repair.page, ledger) returns _
        and repair.correction == repair.evidence.correction(repair.finding, repair.page, ledger)
    }

    finding = findings.examine(page, ledger)
    evidence = weigh(finding, page, ledger)
    correction = evidence.correction(finding, page, ledger)
    edits = corrections.edits_for(correction, page, ledger)
    spec repair = Repair { page, finding, evidence, correction, edits }
    proof pages.page_and_rest(page, ledger)
    proof keeps_its_footer(repair, ledger)
    proof passes_without_names(repair, ledger)
    proof removes_only_a_repeat(repair, ledger)
    proof follows_the_footer_above(repair, ledger)
    proof crosses_no_heading(repair, ledger)
    proof reading.one_more_page(fixed.ledger, repair.output(ledger))
    printed_from = fixed.ledger.size
    corrections.add_page(edit fixed.ledger, page, edits, ledger)
    spec done += [repair]
    if not evidence.passes(finding) {
      // A correction always mends the totals, but it may leave a description that's wrong.
      is_mended = correction is not none
        and (page.names() is none or check(fixed.ledger[printed_from..]).all_agree)

      var entry = report.Entry.of(finding, evidence, page, ledger)
      entry.add_outcome(correction, is_mended)
      entry.add_to(edit fixed.report, page)
      if not is_mended { fixed.all_agree = false }
    }
  }

  proof if page.start < ledger.size {
    reading.split_before_line(fixed.ledger, ledger[page.start..])
  }

  fixed.ledger.extend(ledger[page.start..])
  prove Repairs { all: done, end: page.start }.give(fixed.ledger, ledger)
  fixed
}
