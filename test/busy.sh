#!/bin/bash
# Runs a very busy city through the built program, $PROGRAM, with and without a reconciler down.
set -eu
source "$(dirname "$0")/timing.bash"

# Lost messages may cost a few riders a fee, but only those who were back in the last 20 minutes.
check_fees() {
  grep -q 'every rule held' out
  awk '
    function minutes(time) { split(time, part, ":"); return part[1] * 60 + part[2] }
    $5 == "in-time" { count++; if (minutes($4) - minutes($3) < 100) early++ }
    END { exit (count > 100 || early > 0) }
  ' out
}

"$PROGRAM" generate --rides 100000 --bikes 20000 --riders 20000 --stations 2000 --outages 0 > city
calm=$(cpu_ms fees city --crashes 0)
check_fees

echo 'crash r3 0:00 240:00' >> city
down=$(cpu_ms fees city --crashes 0)
check_fees
echo "It took $calm ms, and $down ms with a reconciler down for ten days."
test "$down" -lt $((3 * calm))
