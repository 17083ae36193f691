// Adds a footer to each page of the treasurer's ledger.
import ./amount
import ./footer
import ./lines
import ./modular
import ./totals { Cents, Totals }

pub type PageLength = Int where it >= 1, "has to be at least 1"

pub type Refusal = no_figures | no_amount(line: Size) | already_sealed(line: Size)

pub Refusal is Shown {
  fn text(self) -> Text {
    match self {
      :no_figures => "there are no figures to seal"
      :no_amount(line) => "line {line} doesn't end with an amount such as -12.50, of at most "
        + "{amount.text(modular.largest)}. If it's a heading, start it with \"# \""
      :already_sealed(line) => "line {line} looks like a footer, and sealing a page again would "
        + "hide its slips. To end a page, write \"=\" alone"
    }
  }
}

// A page ends at a line that has only "=", after `page_length` figures, or with the ledger.
pub fn sealed(ledger: [u8], page_length: PageLength?) -> List<u8> {
  ending = lines.usual_ending(ledger)
  var output = List<u8>(), page = List<Cents>(), copied: Size = 0, has_figures = false
  lines.for_each(ledger, line => {
    match line.kind {
      :note => {}
      :footer => {
        if line.text(ledger).trim() != "=" { fail Refusal.already_sealed(line.number) }
        output.extend(ledger[copied..line.start])
        copied = line.next
        end_page(edit page, edit output, ending)
      }
      :figure => {
        word = lines.last_word(line.text(ledger))
        page.push(amount.read(word) else fail Refusal.no_amount(line.number))
        has_figures = true
        if page.size == page_length {
          output.extend(ledger[copied..line.next])
          copied = line.next
          end_page(edit page, edit output, ending)
        }
      }
    }
  })

  if not has_figures { fail Refusal.no_figures }
  output.extend(ledger[copied..])
  end_page(edit page, edit output, ending)
  output
}

fn end_page(edit page: List<Cents>, edit output: List<u8>, ending: [u8]) {
  if page.is_empty() { return }
  if not (output.ends_with("\n") or output.ends_with("\r")) { output.extend(ending) }
  output.extend(footer.text(Totals.of(page)))
  output.extend(ending)
  page.clear()
}
