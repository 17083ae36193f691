#!/bin/sh
# Makes each kind of slip on pages with names that have a million lines. Adding up the codes again
# for each explanation would run for hours, and not for the 30 seconds that each command is given.
set -e
. "$(dirname "$0")/helpers.sh"

echo "Equal amounts, whose names wrap around the prime"
awk 'BEGIN { for (n = 1; n <= 1000000; n++) printf "Player %d 5.00\n", n }' > ledger
footing seal --names ledger > sealed
tail -n 1 sealed | grep -q 'names .* -[0-9]'
test "$(footing check sealed)" = 'Page 1: the totals and names agree.'
sed '999999s/ 5.00//' sealed > typed
expect_fix 0 sealed
expect_reported 'line 999999 .* should be 5.00' 1
sed '999999s/Player/Plaeyr/' sealed > typed
expect_fix 1 typed
expect_reported 'The description on line 999999 ' 1
sed '3s/ 3 / 999000 /; 999000s/ 999000 / 3 /' sealed > typed
expect_fix 0 sealed
expect_reported 'changed places: line 3 .* line 999000 ' 1
sed 500000d sealed > typed
sed '500000s/Player 500000/(omitted line)/' sealed > expected
expect_fix 1 expected
expect_reported 'was skipped' 1

echo "Equal lines, so that every place for a skipped one is confirmed"
repeat 1000000 'Subs 5.00\n' | footing seal --names | sed 7d > typed
expect_fix 1 typed
expect_reported 'was skipped' 1000000

echo "Exchanges that all fit the totals"
inverse_figures > top
{ echo 'a 0.00'; sed 1d top; repeat 499999 'b 0\n'; sed 's/a/b/; 1q' top; } > ledger
footing seal --names ledger > sealed
{ cat top; repeat 500000 'b 0\n'; tail -n 1 sealed; } > typed
expect_fix 0 sealed
expect_reported 'Only the amounts changed places: line 1 ' 1
sed '2s/a/c/' typed > misnamed
mv misnamed typed
expect_fix 1 typed
expect_reported 'changed places' 1000000

echo "Short pages, and a description of ten megabytes"
{ repeat 2000000 'Word '; repeat 300000 'a 1.00\nb 2.00\nc 4.00\n'; } > ledger
footing seal --names --lines 3 ledger > sealed
sed 's/a 1.00$/a 4.00/; s/^c 4.00/c 1.00/' sealed > typed
expect_fix 0 sealed
expect_reported 'Only the amounts' 300000
