#!/bin/sh
# Types a line twice on pages of a million lines, with names and without. Adding up the page again
# for each repeat would run for hours, and not for the 30 seconds that each command is given.
set -e

# Takes fix's exit code, and the number of repeats that it should report. The ledger is in the file
# typed, and what fix should print is in the file that's named last.
fix() {
  code=0
  timeout 30 "$PROGRAM" fix typed > fixed 2> report || code=$?
  test "$code" = "$1"
  test "$(grep -c 'was typed twice' report)" = "$2"
  cmp "$3" fixed
}

repeat() { awk -v count="$1" -v text="$2" 'BEGIN { while (count-- > 0) printf "%s", text }'; }

awk 'BEGIN {
  for (n = 1; n <= 1000000; n++) printf "item %d %d.%02d\n", n, (n * 7919) % 999983 * 2000 - 900000000, n % 100
}' > varied
awk 'BEGIN { for (n = 1; n <= 500000; n++) printf "Player %d 5.00\nPlayer %d 5.00\n", n, n }' > pairs
repeat 1000000 'Subs 5.00\n' > alike
{ repeat 2000000 'Word '; repeat 300000 'a 1.00\nb 2.00\nc 4.00\n'; } > short

for names in '' --names; do
  echo "Sums that wrap around the prime $names"
  "$PROGRAM" seal $names varied > sealed
  sed 999000p sealed > typed
  fix 0 1 sealed
  grep -q 'line 999001 .* repeats line 999000' report

  echo "Lines that are all alike $names"
  "$PROGRAM" seal $names alike > sealed
  sed 7p sealed > typed
  fix 0 1 sealed
  grep -q 'line 1000001 .* repeats line 1000000' report

  echo "Half a million repeats that all fit the totals $names"
  "$PROGRAM" seal $names pairs > sealed
  sed 7p sealed > typed
  if [ -n "$names" ]; then fix 0 1 sealed; else fix 1 500000 typed; fi

  echo "Short pages, and a description of ten megabytes $names"
  "$PROGRAM" seal $names --lines 3 short > sealed
  sed '/a 1.00$/p' sealed > typed
  fix 0 300000 sealed
done
