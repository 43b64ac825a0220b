#!/bin/sh
# Runs large scenarios through the built program, $PROGRAM, which exits with 1 if a rule is broken.
set -eu

"$PROGRAM" generate --rides 50000 --bikes 1000 --riders 10000 --stations 100 --outages 300 > city
"$PROGRAM" run city --crashes 20 > out
test "$(grep -c '^b[0-9]' out)" = 50000

# One bicycle's long history.
"$PROGRAM" generate --rides 50000 --bikes 1 > history
"$PROGRAM" run history > out

# Each option at its limit, and the latest time.
"$PROGRAM" generate > town
"$PROGRAM" run town --reconcilers 100 > out
"$PROGRAM" run town --crashes 1000000 > out
"$PROGRAM" sweep town --loss 100 --repeat 100 --delay 24h --deadline 0s > out
echo 'ride ann b1 harbor 8760000:59:59' | "$PROGRAM" run - --deadline 8760000h --fee 1000000 > out
grep -q '^ann *1000000.00$' out
