#!/bin/sh
# Tests the output and exit codes of the built program, $PROGRAM. It runs in an empty folder.
set -eu

# Runs a command, saves what it prints in the files out and err, and checks its exit code.
expect_exit() {
  expected_code=$1
  shift
  code=0
  "$@" > out 2> err || code=$?
  if [ "$code" != "$expected_code" ]; then
    echo "$*: expected exit code $expected_code, but got $code: $(cat err)"
    exit 1
  fi
}

expect_text() {
  grep -qF -- "$2" "$1" || { echo "expected '$2' in $1, but got: $(cat "$1")"; exit 1; }
}

examples=$(dirname "$0")/../examples
cp "$examples/station.layouts" layouts
cp "$examples/station.log" log

# The firmware really changed at byte 288, inside the stretch that ties, and at byte 583.
cat > expected <<'END'
72 records and 7 bytes of gaps, at a cost of 174

Periods:
  bytes 0..323: v1, 27 records, time 1000000055 to 1000001699
  bytes 324..575: v2, 21 records, time 1000001771 to 1000002976
  bytes 583..918: v3, 24 records, time 1000003054 to 1000004559

Gaps:
  bytes 576..582

Ambiguous stretches:
  bytes 264..323: could be v2 (tie)
END
expect_exit 0 "$PROGRAM" layouts log --show summary
diff expected out
cat log | "$PROGRAM" layouts - --show summary | diff expected -

# The README's examples of the summary and the records.
sed -n '/^    72 records/,/(tie)$/{s/^    //;p;}' "$examples/../README.md" | diff - out
expect_exit 0 "$PROGRAM" layouts log --show records
sed -n '/^    start,.*,signal$/,/^    12,12,/{s/^    //;p;}' "$examples/../README.md" > expected
head -3 out | diff expected -

# The README's example of the audit.
printf 'A5A6A!.A0A1A7A8' > clock.log
expect_exit 0 "$PROGRAM" "$examples/clock.layouts" clock.log --audit
sed -n '/^    Costs:/,/^    13,2,/{s/^    //;p;}' "$examples/../README.md" > expected
sed -n '/^Costs:/,$p' out | diff expected -

if [ -e /dev/full ]; then
  expect_exit 3 sh -c '"$PROGRAM" layouts log > /dev/full'
  expect_text err 'the output is incomplete'
  expect_exit 3 sh -c '"$PROGRAM" layouts log --audit --show summary > /dev/full'
fi

expect_exit 2 "$PROGRAM" layouts missing
expect_text err 'no such file or folder'

expect_exit 0 "$PROGRAM" --help
expect_text out usage
