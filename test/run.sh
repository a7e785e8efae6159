#!/bin/sh
# Runs the built program, $PROGRAM, on a log that's far longer than any real one.
set -eu

expect_line() {
  grep -qxF -- "$1" out || { echo "expected the line '$1' in: $(head -n 9 out)"; exit 1; }
}

# A million guests are booked. After the cutoff, 200,000 counts each drop one more of them.
awk 'BEGIN {
  print "{\"plan\": {\"departments\": [\"kitchen\"],"
  print "\"terms\": {\"cutoffs\": [{\"hours_before\": 336, \"allowance_percent\": 10}],"
  print "\"consent_hours_before\": 72, \"overset_percent\": 3},"
  print "\"functions\": {\"Gala\": {\"starts\": \"2027-06-12T18:00:00Z\", \"menu\": [\"fish\"]}}},"
  print "\"log\": ["
  for (i = 0; i <= 200000; i++) {
    printf "%s{\"at\": \"2027-%s-01T00:00:00Z\", \"function\": \"Gala\", ", i ? "," : "", i ? "06" : "01"
    printf "\"action\": {\"count\": {\"id\": \"%d\", \"guests\": %d, ", i, 1000000 - i
    print "\"meals\": {\"fish\": 500000}}}}"
  }
  print "]}"
}' > event.json

"$PROGRAM" event.json --at 2027-06-02T00:00:00Z > out
expect_line '  Guaranteed: 900000 (800000 expected)'
expect_line '  Cook for: 927000 (500000 fish, 427000 unassigned)'
expect_line '  Reduction available: 0'
expect_line '  Unacknowledged: kitchen (revisions 1 to 200001)'

# With the function's name misspelled, every one of those counts is refused, and has to be named.
sed 's/"function": "Gala"/"function": "Gal"/' event.json > refused.json
code=0
"$PROGRAM" refused.json --at 2027-06-02T00:00:00Z > out 2> err || code=$?
[ "$code" = 1 ] || { echo "expected exit code 1, but got $code"; exit 1; }
awk 'BEGIN {
  for (i = 0; i <= 200000; i++) {
    print "banquet: log[" i "] was refused: the plan has no function named Gal"
  }
}' | cmp - err

# A report that can't be written mustn't look like a success.
if [ -w /dev/full ]; then
  code=0
  "$PROGRAM" event.json --at 2027-01-01T00:00:00Z > /dev/full 2> err || code=$?
  [ "$code" = 3 ] || { echo "expected exit code 3, but got $code: $(cat err)"; exit 1; }
fi
