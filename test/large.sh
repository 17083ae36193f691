#!/bin/sh
# Makes each kind of slip on one page of a million lines, whose sums wrap around the prime. A search
# that took quadratic time would run for hours, and not for the 30 seconds that it's given.
set -e
. "$(dirname "$0")/helpers.sh"

varied_figures > ledger
footing seal ledger > sealed
footing check sealed > report

sed '999999s/[^ ]*$/1.00/' sealed > typed
expect_fix 0 sealed

# The number that ends this description is kept, once every other amount has been looked at.
sed '999999s/ [^ ]*$//' sealed > typed
expect_fix 0 sealed

awk -v upper="$(sed -n 3p sealed)" -v lower="$(sed -n 999000p sealed)" \
  '{ print (NR == 3 ? lower : NR == 999000 ? upper : $0) }' sealed > typed
expect_fix 1 typed
expect_reported 'changed places: line 3 .* line 999000 ' 2

# The same exchange is corrected once the descriptions are alike.
sed 's/^item [0-9]*/item/' typed > alike
mv alike typed
sed 's/^item [0-9]*/item/' sealed > expected
expect_fix 0 expected

sed 500000d sealed > typed
sed '500000s/item 500000/(omitted line)/' sealed > expected
expect_fix 0 expected

# On a page of equal amounts, every place explains an omission.
repeat 1000000 'subs 5.00\n' | footing seal | sed 7d > typed
expect_fix 1 typed
expect_reported 'was skipped' 1000000
