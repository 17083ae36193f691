import ./model

// Every page of at most four lines that can be made from these amounts.
fn small_pages(amounts: [Cents]) -> List<List<Cents>> {
  var pages: List<List<Cents>> = [[]], at = 0
  while pages[at].size < 4 {
    for amount in amounts { pages.push(pages[at] + [amount]) }
    at += 1
  }

  pages
}

test "the search finds just what trying everything does" {
  set_time_limit(120s)
  pages = small_pages(each([0, 1, 3], [-modular.largest, 1, modular.largest]))
  repeats: [Size] = [0, 2, 3]
  allowed = Set.of(repeats)
  for original in pages {
    footer = Totals.of(original)
    for typed in pages {
      expect fitting(typed, footer, allowed)
        == model.fitting_slips(typed.map(cents => Int(cents)), footer, repeats)
    }
  }
}
