#!/bin/sh
# Runs README.md's example of business days as if on machines in several time zones.
set -eu

demo="$(dirname "$0")/../demo/conference.json"

cat > expected <<'END'
As of 2027-06-01T09:00:00-04:00

Lunch, starting 2027-06-14T12:00:00-04:00
  Guaranteed: 185 (185 expected)
  Cook for: 185 (185 unassigned)
  Reduction available: 5
  Next cutoff: 2027-06-09T12:00:00-04:00, then 0 available
  Consent needed: after 2027-06-09T12:00:00-04:00
END

for zone in UTC Pacific/Kiritimati HST10 Nowhere/Unknown; do
  TZ=$zone "$PROGRAM" "$demo" --at 2027-06-01T13:00:00Z > out
  head -n 8 out | diff expected -
done
