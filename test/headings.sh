#!/bin/sh
# Skips and repeats lines among a million headings, and doubles very many footers. Looking through
# the headings again for each place would run for hours, and not for the 30 seconds that fix gets.
set -e

# Takes a phrase, with the number of lines that should have it in the report. The ledger is in the
# file typed, and fix should leave it as it is.
expect_unchanged() {
  code=0
  timeout 30 "$PROGRAM" fix typed > fixed 2> report || code=$?
  test "$code" = 1
  test "$(grep -c "$1" report)" = "$2"
  cmp typed fixed
}

repeat() { awk -v count="$1" -v text="$2" 'BEGIN { while (count-- > 0) printf "%s", text }'; }

{ printf 'Ann 5.00\nBob 7.00\n'; repeat 1000000 '# Costs\n\n'; echo 'Pitch -85.00'; } > remarks
repeat 500000 '# Week\nReferee -35.00\nReferee -35.00\n' > weeks

for names in '' --names; do
  echo "Headings in a row $names"
  "$PROGRAM" seal $names remarks | sed 2d > typed
  expect_unchanged 'was skipped' 1000001

  echo "Headings among lines that are all alike $names"
  "$PROGRAM" seal $names weeks > sealed
  sed 2d sealed > typed
  expect_unchanged 'was skipped' 1499999
  sed 2p sealed > typed
  expect_unchanged 'was typed twice' 500000

  echo "Footers that are all typed twice $names"
  repeat 300000 'Cat 9.00\n' | "$PROGRAM" seal $names --lines 1 | sed '/=/p' > typed
  expect_unchanged 'A footer was typed twice' 300000
done
