// Adds a footer to each page of the treasurer's ledger.
import ./amount
import ./footer { Footer }
import ./line_codes { Names }
import ./lines
import ./modular { Residue }
import ./reading { Item, all_pages_agree, is_break, items, leads_to_line }
import ./totals { Cents, Totals, all_agree }

part proofs/seal

pub type PageLength = Int where it >= 1, "has to be at least 1"

pub type Refusal = no_figures | no_amount(line: Size) | already_sealed(line: Size)

pub Refusal is Shown {
  fn text(self) -> Text {
    match self {
      :no_figures => "there are no figures to seal"
      :no_amount(line) => "line {line} doesn't end with an amount such as -12.50, of at most "
        + "{amount.text(modular.largest)}. If it's a heading, start it with \"# \""
      :already_sealed(line) => "line {line} looks like a footer, and sealing a page again would "
        + "hide its slips. To end a page, write \"=\" alone"
    }
  }
}

pub spec fn figures(said: [Item]) -> [Item] { said.filter(item => item is :figure(_, _)) }

// The figures since the last footer. It has codes only if its footer is to have names.
data OpenPage { with_names: Bool, amounts: List<Cents> = [], codes: List<Residue> = [] }

// A page ends at a line that has only "=", after `page_length` figures, or with the ledger.
pub fn sealed(ledger: [u8], page_length: PageLength?, with_names: Bool = false) -> List<u8> {
  // What's printed passes, and has the ledger's descriptions and amounts in their order.
  claim if succeeds { all_pages_agree(items(result)) }
  claim if succeeds { figures(items(result)) == figures(items(ledger)) }

  // Every footer has names, or none has.
  claim if succeeds {
    every item in items(result) {
      if item is :footer(some(last)) { (last.names is not none) == with_names }
    }
  }

  // A ledger that has a footer is never sealed again, and one that's all amounts is always sealed.
  claim if succeeds {
    every item in items(ledger) { item is not :footer(some(_)) }
  }

  claim if items(ledger).size > 0 and items(ledger).all(item => item is :figure(some(_), _)) {
    succeeds
  }

  ending = lines.usual_ending(ledger)
  var output = List<u8>(), page = OpenPage { with_names }, copied: Size = 0, has_figures = false
  var line = lines.top
  proof reading.no_items()
  proof reading.one_page([])
  while line.next < ledger.size {
    invariant copied <= line.next <= ledger.size and leads_to_line(output)
    invariant line.next == ledger.size or leads_to_line(ledger[copied..line.next])
    invariant line.next == ledger.size or leads_to_line(ledger[..line.next])
    invariant has_open_page(items(output) + items(ledger[copied..line.next]), page)
    invariant page.with_names == with_names
    invariant figures(items(output) + items(ledger[copied..line.next]))
      == figures(items(ledger[..line.next]))
    invariant every item in items(ledger[..line.next]) { item is not :footer(some(_)) }
    invariant has_figures or items(ledger[..line.next]).all(item => item is :footer(_))

    spec from = line.next
    spec so_far = items(output) + items(ledger[copied..from])
    line = line.following(ledger)
    proof reading.one_more_line(ledger, copied, from, line)
    proof reading.one_more_line(ledger, 0, from, line)
    proof is_in_the_ledger(ledger, line.next)
    match line.kind {
      :note => {}
      :footer => {
        if line.text(ledger).trim() != "=" { fail Refusal.already_sealed(line.number) }
        proof a_page_mark_has_no_totals(line.text(ledger))
        proof reading.split_before_line(output, ledger[copied..line.start])
        proof reading.still_leads_to_line(output, ledger[copied..line.start])
        output.extend(ledger[copied..line.start])
        copied = line.next
        end_page(edit page, edit output, ending)
      }
      :figure => {
        word = lines.last_word(line.text(ledger))
        cents = amount.read(word) else fail Refusal.no_amount(line.number)
        spec figure = Item.figure(cents, reading.description(line.text(ledger)))
        spec before = page
        page.amounts.push(cents)
        if page.with_names {
          page.codes.push(line_codes.code(lines.description(line.text(ledger)), cents))
        }

        proof one_more_figure(so_far, before, figure, page)
        prove items(output) + items(ledger[copied..line.next]) == so_far + [figure]
        has_figures = true
        if page.amounts.size == page_length {
          proof reading.split_before_line(output, ledger[copied..line.next])
          output.extend(ledger[copied..line.next])
          copied = line.next
          end_page(edit page, edit output, ending)
        }
      }
    }
  }

  if not has_figures { fail Refusal.no_figures }
  proof reading.split_before_line(output, ledger[copied..])
  output.extend(ledger[copied..])
  end_page(edit page, edit output, ending)
  output
}

fn end_page(edit page: OpenPage, edit output: List<u8>, ending: [u8]) {
  proved require has_open_page(items(output), page)
  proved require ending.size > 0, every byte in ending { is_break(byte) }
  claim page.amounts.is_empty(),
    page.with_names == old page.with_names,
    has_open_page(items(output), page)
  claim figures(items(output)) == figures(items(old output))
  claim leads_to_line(output) or ((old page.amounts).is_empty() and output == old output)

  if page.amounts.is_empty() { return }
  proof reading.split_after_line(output, ending)
  proof reading.endings_say_nothing(ending)
  if not (output.ends_with("\n") or output.ends_with("\r")) { output.extend(ending) }
  sums = Footer {
    totals: Totals.of(page.amounts),
    names: if page.with_names { Names.of(page.codes) } else { none },
  }

  line = footer.text(sums)
  proof with_footer(output, page, sums, line, ending)
  output.extend(line)
  output.extend(ending)
  page.amounts.clear()
  page.codes.clear()
}
