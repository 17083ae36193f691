# What the scripts for large ledgers share. This file has no #! line, so it isn't run as a test.

# Runs the program for at most 30 seconds. Work that grew with the square of a ledger's size would
# run for hours.
footing() { timeout 30 "$PROGRAM" "$@"; }

# expect_fix CODE FILE: fix reads the file typed, exits with CODE and prints just what's in FILE.
# Its report is left in the file report.
expect_fix() {
  code=0
  footing fix typed > fixed 2> report || code=$?
  test "$code" = "$1"
  cmp "$2" fixed
}

# expect_reported PHRASE COUNT: that many lines of the file report have the phrase.
expect_reported() { test "$(grep -c "$1" report)" = "$2"; }

# repeat COUNT TEXT
repeat() { awk -v count="$1" -v text="$2" 'BEGIN { while (count-- > 0) printf "%s", text }'; }

# Prints a million figures with numbered descriptions, whose sums wrap around the prime.
varied_figures() {
  awk 'BEGIN {
    for (n = 1; n <= 1000000; n++)
      printf "item %d %d.%02d\n", n, (n * 7919) % 999983 * 2000 - 900000000, n % 100
  }'
}

# Prints the top half of a page of a million lines, whose bottom half is to be zeros. Each amount is
# the inverse, modulo the prime, of the distance to the zero that mirrors it. So exchanging any such
# pair moves the totals in the same way.
inverse_figures() {
  awk 'function inverse(n,   a, x, y, q, t) {
    a = 999999999989; x = 0; y = 1
    while (n > 1) { t = a % n; q = (a - t) / n; a = n; n = t; t = x - q * y; x = y; y = t }
    return y
  }
  BEGIN { for (n = 999999; n > 0; n -= 2) printf "a %.2f\n", inverse(n) / 100 }'
}
