#!/bin/sh
# Types a line twice on pages of a million lines, with names and without. Adding up the page again
# for each repeat would run for hours, and not for the 30 seconds that each command is given.
set -e
. "$(dirname "$0")/helpers.sh"

varied_figures > varied
awk 'BEGIN { for (n = 1; n <= 500000; n++) printf "Player %d 5.00\nPlayer %d 5.00\n", n, n }' > pairs
repeat 1000000 'Subs 5.00\n' > alike
{ repeat 2000000 'Word '; repeat 300000 'a 1.00\nb 2.00\nc 4.00\n'; } > short

for names in '' --names; do
  echo "Sums that wrap around the prime $names"
  footing seal $names varied > sealed
  sed 999000p sealed > typed
  expect_fix 0 sealed
  expect_reported 'was typed twice' 1
  grep -q 'line 999001 .* repeats line 999000' report

  echo "Lines that are all alike $names"
  footing seal $names alike > sealed
  sed 7p sealed > typed
  expect_fix 0 sealed
  expect_reported 'was typed twice' 1
  grep -q 'line 1000001 .* repeats line 1000000' report

  echo "Half a million repeats that all fit the totals $names"
  footing seal $names pairs > sealed
  sed 7p sealed > typed
  if [ -n "$names" ]; then
    expect_fix 0 sealed
    expect_reported 'was typed twice' 1
  else
    expect_fix 1 typed
    expect_reported 'was typed twice' 500000
  fi

  echo "Short pages, and a description of ten megabytes $names"
  footing seal $names --lines 3 short > sealed
  sed '/a 1.00$/p' sealed > typed
  expect_fix 0 sealed
  expect_reported 'was typed twice' 300000
done
