#!/bin/sh
# Runs a large scenario with waivers through the built program, $PROGRAM, which exits with 1 if a
# rule is broken.
set -eu

"$PROGRAM" generate --rides 50000 --bikes 2000 --riders 10000 --stations 100 --outages 100 > rides
lost=$(awk '$1 == "ride" && NF == 5' rides | wc -l)
test "$lost" -gt 0

# Every trip is waived twice: as it begins, and later at a reconciler that's down.
{
  cat rides
  echo 'crash r2 90:00 110:00'
  awk '$1 == "ride" { print "waive", $3, $5, "r1", $5; print "waive", $3, $5, "r2 100:00" }' rides
} > city
timeout 120 "$PROGRAM" fees city --fee 1000000 > out
grep -qx "Waived: $lost (${lost}000000.00)." out

# A waiver at the latest time.
printf 'ride ann b1 harbor 0:00\nwaive b1 0:00 r100 8760000:59:59\n' > late
timeout 60 "$PROGRAM" run late --reconcilers 100 > out
grep -q '^b1 .* waived$' out
