#!/bin/sh
# Checks and fixes ledgers that have very many of one thing. Work that grew with the square of that
# number would run for hours, and not for the 30 seconds that each command is given.
set -e

# Takes check's and fix's exit codes, and a phrase with the number of lines that should have it in
# each report. The ledger is in the file typed, and what fix should print is in the file expected.
review() {
  code=0
  timeout 30 "$PROGRAM" check typed > report || code=$?
  test "$code" = "$1"
  test "$(grep -c "$3" report)" = "$4"
  code=0
  timeout 30 "$PROGRAM" fix typed > fixed 2> report || code=$?
  test "$code" = "$2"
  test "$(grep -c "$3" report)" = "$4"
  cmp expected fixed
}

repeat() { awk -v count="$1" -v text="$2" 'BEGIN { while (count-- > 0) printf "%s", text }'; }

echo "Short pages, below a first line of ten megabytes"
{ repeat 1000000 '# heading '; echo; repeat 300000 'a 1.00\nb 2.00\nc 4.00\n'; } > ledger
timeout 30 "$PROGRAM" seal --lines 3 ledger > expected
test "$(timeout 30 "$PROGRAM" check expected | grep -c 'the totals agree')" = 300000
sed 's/^b 2.00/b 3.00/' expected > typed
review 1 0 'should be 2.00' 300000
sed 's/^b 2.00/b 2.O0/' expected > typed
review 1 0 'garbled' 300000
mv expected sealed
sed 's/^a 1.00/x/; s/^c 4.00/a 1.00/; s/^x/c 4.00/' sealed | tee expected > typed
review 1 1 'changed places' 600000
sed 's/^a 1.00/a 4.00/; s/^c 4.00/a 1.00/' sealed > typed
sed 's/^c/a/' sealed > expected
review 1 0 'changed places' 300000
sed '/^b/d' sealed > typed
sed 's/^b/(omitted line)/' sealed > expected
review 1 0 'was skipped' 300000

echo "Lines and footers that can't be read"
footer='= lines 1 total 1 weighted 1 squared 1'
{ repeat 1000000 'a 4S.00\n'; echo "$footer"; } | tee expected > typed
review 1 1 'Retype line' 1000000
{ repeat 1000000 'heading\n'; echo 'a 1'; echo "$footer"; } | tee expected > typed
review 1 1 'is a heading' 1000000
repeat 500000 'a 1\n= lines\n' | tee expected > typed
review 1 1 'Retype line' 500000

echo "Long runs within a line, and of blank lines"
long_line() {
  repeat 2000000 '\357\273\277'
  repeat 5000000 '#'
  repeat 2000000 'a1 '
  repeat 5000000 ' '
}
{ long_line; printf '2.00'; repeat 5000000 '\r'; echo "$footer"; } > typed
{ long_line; printf '1.00'; repeat 5000000 '\r'; echo "$footer"; } > expected
review 1 0 'should be 1.00' 1

# Each amount in the top half is the inverse, modulo the prime, of the distance to the zero that
# mirrors it in the bottom half. So exchanging any such pair moves the sums in the same way.
echo "Exchanges that all fit"
awk 'function inverse(n,   a, x, y, q, t) {
  a = 999999999989; x = 0; y = 1
  while (n > 1) { t = a % n; q = (a - t) / n; a = n; n = t; t = x - q * y; x = y; y = t }
  return y
}
BEGIN { for (n = 999999; n > 0; n -= 2) printf "a %.2f\n", inverse(n) / 100 }' > top
{ echo 'a 0'; sed 1d top; repeat 499999 'a 0\n'; sed 1q top; } | "$PROGRAM" seal > sealed
{ cat top; repeat 500000 'a 0\n'; tail -n 1 sealed; } | tee expected > typed
review 1 1 'changed places' 500000
{ cat top; repeat 500000 'b 0\n'; tail -n 1 sealed; } | tee expected > typed
review 1 1 'changed places' 1000000
