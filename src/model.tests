// Slow and obvious versions of the rules, written from the spec. They call none of the real code.
import ./line_codes { Names }
import ./slips { Slip }
import ./totals { Totals }

const modulus = 999_999_999_989

pub fn remainder(n: i128) -> Int {
  positive = Int(n.floor_mod(modulus))
  if 2 * positive > modulus { positive - modulus } else { positive }
}

pub fn totals_of(amounts: [Int]) -> Totals {
  var plain = i128(0), weighted = i128(0), squared = i128(0)
  for at, amount in amounts {
    line = i128(at + 1)
    plain += amount
    weighted += line * amount
    squared += line * line * amount
  }

  Totals {
    lines: amounts.size,
    plain: remainder(plain),
    weighted: remainder(weighted),
    squared: remainder(squared),
  }
}

pub fn money(cents: Int) -> Text {
  digits = cents.abs().zero_pad(3)
  "{if cents < 0 { "-" } else { "" }}{digits[..digits.size - 2]}.{digits[digits.size - 2..]}"
}

// This works out the CRC a bit at a time.
pub fn code(description: [u8], cents: Int) -> Int {
  words = description.words().map(word => copy word) + [money(cents).into_bytes()]
  var register = ~u32(0)
  for byte in words.join(" ") {
    register ^= if byte is 'A'..='Z' { byte + 32 } else { byte }
    for _ in 0..8 { register = (register >> 1) ^ ((register & 1) * 0xedb8_8320) }
  }

  Int(~register) % 10_000
}

pub fn names_of(codes: [Int]) -> Names {
  sums = totals_of(codes)
  Names { plain: sums.plain, weighted: sums.weighted, squared: sums.squared }
}

// Tries every correction, and adds the whole page up again after each. Only the lines at the
// positions in `repeats` may be taken out.
pub fn fitting_slips(typed: [Int], footer: Totals, repeats: [Size] = []) -> List<Slip> {
  var found = List<Slip>()
  shortfall = footer.plain - typed.sum()
  for at in 0..typed.size {
    var page = copy typed
    page[at] = remainder(typed[at] + shortfall)
    if page != typed and totals_of(page) == footer { found.push(:miscopied(at, page[at])) }
  }

  for first in 0..typed.size {
    for second in first + 1..typed.size {
      var page = copy typed
      page.swap(first, second)
      if page != typed and totals_of(page) == footer { found.push(:exchanged(first, second)) }
    }
  }

  for at in 0..=typed.size {
    var page = copy typed
    page.insert(at, remainder(shortfall))
    if totals_of(page) == footer { found.push(:omitted(at, page[at])) }
  }

  for at in 0..typed.size {
    if repeats.has(at) and totals_of(typed[..at] + typed[at + 1..]) == footer {
      found.push(:repeated(at))
    }
  }

  found
}
