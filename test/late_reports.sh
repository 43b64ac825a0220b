#!/bin/bash
# Checks that late reports don't take the built program, $PROGRAM, longer the longer the history.
set -eu
source "$(dirname "$0")/timing.bash"

"$PROGRAM" generate --rides 150000 --bikes 1 --outages 0 > history
calm=$(cpu_ms run history --reconcilers 1)
echo 'crash s1 0:00 150000:00' >> history
late=$(cpu_ms run history --reconcilers 1)
echo "It took $calm ms, and $late ms with one station's reports held up."
test "$late" -lt $((4 * calm))
