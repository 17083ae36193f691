#!/bin/sh
# Makes each kind of slip on pages with names that have a million lines. Adding up the codes again
# for each explanation would run for hours, and not for the 30 seconds that each command is given.
set -e

# Takes fix's exit code, and a phrase with the number of lines that should have it in the report.
# The ledger is in the file typed, and what fix should print is in the file that's named last.
fix() {
  code=0
  timeout 30 "$PROGRAM" fix typed > fixed 2> report || code=$?
  test "$code" = "$1"
  test "$(grep -c "$2" report)" = "$3"
  cmp "$4" fixed
}

repeat() { awk -v count="$1" -v text="$2" 'BEGIN { while (count-- > 0) printf "%s", text }'; }

echo "Equal amounts, whose names wrap around the prime"
awk 'BEGIN { for (n = 1; n <= 1000000; n++) printf "Player %d 5.00\n", n }' > ledger
timeout 30 "$PROGRAM" seal --names ledger > sealed
tail -n 1 sealed | grep -q 'names .* -[0-9]'
test "$(timeout 30 "$PROGRAM" check sealed)" = 'Page 1: the totals and names agree.'
sed '999999s/ 5.00//' sealed > typed
fix 0 'line 999999 .* should be 5.00' 1 sealed
sed '999999s/Player/Plaeyr/' sealed > typed
fix 1 'The description on line 999999 ' 1 typed
sed '3s/ 3 / 999000 /; 999000s/ 999000 / 3 /' sealed > typed
fix 0 'changed places: line 3 .* line 999000 ' 1 sealed
sed 500000d sealed > typed
sed '500000s/Player 500000/(omitted line)/' sealed > expected
fix 1 'was skipped' 1 expected

echo "Equal lines, so that every place for a skipped one is confirmed"
repeat 1000000 'Subs 5.00\n' | "$PROGRAM" seal --names | sed 7d > typed
fix 1 'was skipped' 1000000 typed

# As in many.sh, exchanging any amount with the zero that mirrors it moves the totals alike.
echo "Exchanges that all fit the totals"
awk 'function inverse(n,   a, x, y, q, t) {
  a = 999999999989; x = 0; y = 1
  while (n > 1) { t = a % n; q = (a - t) / n; a = n; n = t; t = x - q * y; x = y; y = t }
  return y
}
BEGIN { for (n = 999999; n > 0; n -= 2) printf "a %.2f\n", inverse(n) / 100 }' > top
{ echo 'a 0.00'; sed 1d top; repeat 499999 'b 0\n'; sed 's/a/b/; 1q' top; } > ledger
"$PROGRAM" seal --names ledger > sealed
{ cat top; repeat 500000 'b 0\n'; tail -n 1 sealed; } > typed
fix 0 'Only the amounts changed places: line 1 ' 1 sealed
sed '2s/a/c/' typed > misnamed
mv misnamed typed
fix 1 'changed places' 1000000 typed

echo "Short pages, and a description of ten megabytes"
{ repeat 2000000 'Word '; repeat 300000 'a 1.00\nb 2.00\nc 4.00\n'; } > ledger
timeout 30 "$PROGRAM" seal --names --lines 3 ledger > sealed
sed 's/a 1.00$/a 4.00/; s/^c 4.00/c 1.00/' sealed > typed
fix 0 'Only the amounts' 300000 sealed
