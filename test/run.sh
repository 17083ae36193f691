#!/bin/sh
# Tests the output and exit codes of the built program, $PROGRAM. It runs in an empty folder.
set -e
set -u

# Runs a command, saves what it prints in the files out and err, and checks its exit code.
expect_exit() {
  expected_code=$1
  shift
  code=0
  "$@" > out 2> err || code=$?
  if [ "$code" != "$expected_code" ]; then
    echo "$*: expected exit code $expected_code, but got $code: $(cat err)"
    exit 1
  fi
}

expect_text() {
  grep -qF -- "$2" "$1" || { echo "expected '$2' in $1, but got: $(cat "$1")"; exit 1; }
}

printf 'Subs 10.00\nPitch -2.50\nRaffle 0.75\n' > ledger
expect_exit 0 "$PROGRAM" seal ledger
expect_text out '= lines 3  total 8.25  weighted 7.25  squared 6.75'
mv out sealed
expect_exit 0 "$PROGRAM" check sealed

sed 's/-2.50/-5.20/' sealed > typed
expect_exit 1 "$PROGRAM" check typed
expect_text out 'should be -2.50'
expect_exit 0 "$PROGRAM" fix < typed
cmp out sealed

# Lost output has its own exit code, whether or not the pages agree.
to_full_disk() { "$@" > /dev/full; }
to_nowhere() { "$@" >&-; }
for lose in to_full_disk to_nowhere; do
  if [ "$lose" = to_full_disk ] && [ ! -c /dev/full ]; then continue; fi
  for command in 'seal ledger' 'check sealed' 'check typed' 'fix typed' 'fix ledger'; do
    expect_exit 3 "$lose" "$PROGRAM" $command
    expect_text err 'the output is incomplete'
  done
done

# So does a lost report. The ledger is still printed, and a run with nothing to report succeeds.
report_to_full_disk() { "$@" 2> /dev/full; }
report_to_nowhere() { "$@" 2>&-; }
for lose in report_to_full_disk report_to_nowhere; do
  if [ "$lose" = report_to_full_disk ] && [ ! -c /dev/full ]; then continue; fi
  expect_exit 3 "$lose" "$PROGRAM" fix typed
  cmp out sealed
  expect_exit 3 "$lose" "$PROGRAM" fix ledger
  cmp out ledger
  expect_exit 0 "$lose" "$PROGRAM" fix sealed
  cmp out sealed
done

# This report is cut short by a limit on a file's size, which the ledger is well within.
awk 'BEGIN { for (n = 0; n < 200; n++) print "a" }' > garbled
tail -n 1 sealed >> garbled
with_small_files() { (ulimit -f 2; trap '' XFSZ; "$@"); }
expect_exit 3 with_small_files "$PROGRAM" fix garbled
expect_text err 'Retype line 1 (a).'
cmp out garbled

expect_exit 2 "$PROGRAM" seal missing
expect_text err 'no such file or folder'

expect_exit 0 "$PROGRAM" --help
expect_text out usage
