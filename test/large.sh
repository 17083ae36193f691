#!/bin/sh
# Makes each kind of slip on one page of a million lines, whose sums wrap around the prime. A search
# that took quadratic time would run for hours, and not for the 30 seconds that it's given.
set -e

awk 'BEGIN {
  for (n = 1; n <= 1000000; n++) printf "item %d %d.%02d\n", n, (n * 7919) % 999983 * 2000 - 900000000, n % 100
}' > ledger
"$PROGRAM" seal ledger > sealed
"$PROGRAM" check sealed > report

sed '999999s/[^ ]*$/1.00/' sealed > typed
timeout 30 "$PROGRAM" fix typed > fixed 2> report
cmp sealed fixed

# The number that ends this description is kept, once every other amount has been looked at.
sed '999999s/ [^ ]*$//' sealed > typed
timeout 30 "$PROGRAM" fix typed > fixed 2> report
cmp sealed fixed

awk -v upper="$(sed -n 3p sealed)" -v lower="$(sed -n 999000p sealed)" \
  '{ print (NR == 3 ? lower : NR == 999000 ? upper : $0) }' sealed > typed
code=0
timeout 30 "$PROGRAM" fix typed > fixed 2> report || code=$?
test "$code" = 1
cmp typed fixed
test "$(grep -c 'changed places: line 3 .* line 999000 ' report)" = 2

# The same exchange is corrected once the descriptions are alike.
sed 's/^item [0-9]*/item/' typed | timeout 30 "$PROGRAM" fix > fixed 2> report
sed 's/^item [0-9]*/item/' sealed | cmp - fixed

sed 500000d sealed > typed
timeout 30 "$PROGRAM" fix typed > fixed 2> report
sed '500000s/item 500000/(omitted line)/' sealed | cmp - fixed

# On a page of equal amounts, every place explains an omission.
awk 'BEGIN { for (n = 1; n <= 1000000; n++) print "subs 5.00" }' | "$PROGRAM" seal | sed 7d > typed
code=0
timeout 30 "$PROGRAM" fix typed > fixed 2> report || code=$?
test "$code" = 1
cmp typed fixed
test "$(grep -c 'was skipped' report)" = 1000000
