// Slow and obvious versions of the rules, written from the spec. They call none of the real code.
import ./totals { Totals }

const modulus = 999_999_999_989

pub fn remainder(n: i128) -> Int {
  positive = Int(n.floor_mod(modulus))
  if 2 * positive > modulus { positive - modulus } else { positive }
}

pub fn totals_of(amounts: [Int]) -> Totals {
  var plain = i128(0), weighted = i128(0), squared = i128(0)
  for at, amount in amounts {
    line = i128(at + 1)
    plain += amount
    weighted += line * amount
    squared += line * line * amount
  }

  Totals {
    lines: amounts.size,
    plain: remainder(plain),
    weighted: remainder(weighted),
    squared: remainder(squared),
  }
}
