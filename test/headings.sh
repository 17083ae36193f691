#!/bin/sh
# Skips and repeats lines among a million headings, and doubles very many footers. Looking through
# the headings again for each place would run for hours, and not for the 30 seconds that fix gets.
set -e
. "$(dirname "$0")/helpers.sh"

{ printf 'Ann 5.00\nBob 7.00\n'; repeat 1000000 '# Costs\n\n'; echo 'Pitch -85.00'; } > remarks
repeat 500000 '# Week\nReferee -35.00\nReferee -35.00\n' > weeks

for names in '' --names; do
  echo "Headings in a row $names"
  footing seal $names remarks | sed 2d > typed
  expect_fix 1 typed
  expect_reported 'was skipped' 1000001

  echo "Headings among lines that are all alike $names"
  footing seal $names weeks > sealed
  sed 2d sealed > typed
  expect_fix 1 typed
  expect_reported 'was skipped' 1499999
  sed 2p sealed > typed
  expect_fix 1 typed
  expect_reported 'was typed twice' 500000

  echo "Footers that are all typed twice $names"
  repeat 300000 'Cat 9.00\n' | footing seal $names --lines 1 | sed '/=/p' > typed
  expect_fix 1 typed
  expect_reported 'A footer was typed twice' 300000
done
