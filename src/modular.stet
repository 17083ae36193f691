// Arithmetic modulo the prime that all the totals use.

// The largest prime of 12 digits. Printed footers depend on it, so it can never change.
pub const prime = 999_999_999_989

// Remainders run from -largest to largest, and not from 0. So a debit stays negative, and a sum of
// everyday size is its own remainder, which keeps footers short and lets people check them by hand.
pub const largest = (prime - 1) / 2

pub type Residue = Int where -largest <= it <= largest

pub spec fn is_multiple(n: Int) -> Bool { n % prime == 0 }

pub spec fn congruent(a: Int, b: Int) -> Bool { is_multiple(a - b) }

pub fn add(a: Residue, b: Residue) -> Residue {
  claim congruent(result, a + b)

  sum = a + b
  if sum > largest { sum - prime } else if sum < -largest { sum + prime } else { sum }
}

pub fn subtract(a: Residue, b: Residue) -> Residue {
  claim congruent(result, a - b)

  add(a, -b)
}

pub fn times(factor: Int, a: Residue) -> Residue {
  claim congruent(result, factor * a)

  Int((i128(factor) * a + largest).floor_mod(prime)) - largest
}

type WithoutSmallFactor { number: Int } where every d in 2..1_000_000 { number % d != 0 }

// Making this value tests the `where`, so the build stops unless the trial division passes.
const tried = WithoutSmallFactor { number: prime }

proof fn no_small_factor(d: Int) {
  require 1 < d < 1_000_000
  claim prime % d != 0

  prove tried.number % d != 0
}

proof fn no_factor(d: Int) {
  require 1 < d < prime
  claim prime % d != 0

  // Of two factors of a 12-digit number, one is below a million.
  if d < 1_000_000 {
    no_small_factor(d)
  } else if prime % d == 0 {
    prove prime % (prime / d) == 0
    no_small_factor(prime / d)
  }
}

// Euclid's lemma. It's why the modulus is prime: a line number can't turn an error into zero.
pub proof fn cancel(factor: Int, n: Int) {
  require factor != 0, -prime < factor < prime, is_multiple(factor * n)
  decreases factor.abs()
  claim is_multiple(n)

  d = factor.abs()
  if d > 1 {
    no_factor(d)

    // The remainder is a smaller factor that also makes a multiple of the prime.
    prove (prime % d) * n == prime * n - (prime / d) * (d * n)
    cancel(prime % d, n)
  }
}
