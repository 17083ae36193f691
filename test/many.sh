#!/bin/sh
# Checks and fixes ledgers that have very many of one thing. Work that grew with the square of that
# number would run for hours, and not for the 30 seconds that each command is given.
set -e
. "$(dirname "$0")/helpers.sh"

# expect_check_and_fix CODE PHRASE COUNT: check finds fault with the file typed, and fix exits with
# CODE and prints the file expected. In each one's report, COUNT lines have the phrase.
expect_check_and_fix() {
  code=0
  footing check typed > report || code=$?
  test "$code" = 1
  expect_reported "$2" "$3"
  expect_fix "$1" expected
  expect_reported "$2" "$3"
}

echo "Short pages, below a first line of ten megabytes"
{ repeat 1000000 '# heading '; echo; repeat 300000 'a 1.00\nb 2.00\nc 4.00\n'; } > ledger
footing seal --lines 3 ledger > expected
test "$(footing check expected | grep -c 'the totals agree')" = 300000
sed 's/^b 2.00/b 3.00/' expected > typed
expect_check_and_fix 0 'should be 2.00' 300000
sed 's/^b 2.00/b 2.O0/' expected > typed
expect_check_and_fix 0 'garbled' 300000
mv expected sealed
sed 's/^a 1.00/x/; s/^c 4.00/a 1.00/; s/^x/c 4.00/' sealed | tee expected > typed
expect_check_and_fix 1 'changed places' 600000
sed 's/^a 1.00/a 4.00/; s/^c 4.00/a 1.00/' sealed > typed
sed 's/^c/a/' sealed > expected
expect_check_and_fix 0 'changed places' 300000
sed '/^b/d' sealed > typed
sed 's/^b/(omitted line)/' sealed > expected
expect_check_and_fix 0 'was skipped' 300000

echo "Lines and footers that can't be read"
footer='= lines 1 total 1 weighted 1 squared 1'
{ repeat 1000000 'a 4S.00\n'; echo "$footer"; } | tee expected > typed
expect_check_and_fix 1 'Retype line' 1000000
{ repeat 1000000 'heading\n'; echo 'a 1'; echo "$footer"; } | tee expected > typed
expect_check_and_fix 1 'is a heading' 1000000
repeat 500000 'a 1\n= lines\n' | tee expected > typed
expect_check_and_fix 1 'Retype line' 500000

echo "Long runs within a line, and of blank lines"
long_line() {
  repeat 2000000 '\357\273\277'
  repeat 5000000 '#'
  repeat 2000000 'a1 '
  repeat 5000000 ' '
}
{ long_line; printf '2.00'; repeat 5000000 '\r'; echo "$footer"; } > typed
{ long_line; printf '1.00'; repeat 5000000 '\r'; echo "$footer"; } > expected
expect_check_and_fix 0 'should be 1.00' 1

echo "Exchanges that all fit"
inverse_figures > top
{ echo 'a 0'; sed 1d top; repeat 499999 'a 0\n'; sed 1q top; } | footing seal > sealed
{ cat top; repeat 500000 'a 0\n'; tail -n 1 sealed; } | tee expected > typed
expect_check_and_fix 1 'changed places' 500000
{ cat top; repeat 500000 'b 0\n'; tail -n 1 sealed; } | tee expected > typed
expect_check_and_fix 1 'changed places' 1000000
