// Slow and obvious versions of the rules, written from the spec. They call none of the real code.
import ./slips { Slip }
import ./totals { Totals }

const modulus = 999_999_999_989

pub fn remainder(n: i128) -> Int {
  positive = Int(n.floor_mod(modulus))
  if 2 * positive > modulus { positive - modulus } else { positive }
}

pub fn totals_of(amounts: [Int]) -> Totals {
  var plain = i128(0), weighted = i128(0), squared = i128(0)
  for at, amount in amounts {
    line = i128(at + 1)
    plain += amount
    weighted += line * amount
    squared += line * line * amount
  }

  Totals {
    lines: amounts.size,
    plain: remainder(plain),
    weighted: remainder(weighted),
    squared: remainder(squared),
  }
}

// Tries every correction, and adds the whole page up again after each.
pub fn explanations(typed: [Int], footer: Totals) -> List<Slip> {
  var found = List<Slip>()
  shortfall = footer.plain - typed.sum()
  for at in 0..typed.size {
    var page = copy typed
    page[at] = remainder(typed[at] + shortfall)
    if page != typed and totals_of(page) == footer { found.push(:miscopied(at, page[at])) }
  }

  for first in 0..typed.size {
    for second in first + 1..typed.size {
      var page = copy typed
      page.swap(first, second)
      if page != typed and totals_of(page) == footer { found.push(:exchanged(first, second)) }
    }
  }

  for at in 0..=typed.size {
    var page = copy typed
    page.insert(at, remainder(shortfall))
    if totals_of(page) == footer { found.push(:omitted(at, page[at])) }
  }

  found
}
