#!/bin/sh
# Runs the built program, $PROGRAM, in an empty folder.
set -eu

cat > rides <<END
ride ann b1 harbor 0:00 market 0:15
ride bob b1 market 0:30
offline market 0:10 3:00
END

"$PROGRAM" run rides --seed 5 > first
grep -q '^b1 *ann .* reversed$' first
grep -q '^bob *100.00$' first

# Another process replays the run exactly.
"$PROGRAM" run - --seed 5 < rides > second
cmp first second

code=0
"$PROGRAM" run missing 2> err || code=$?
test "$code" = 2
grep -q 'no such file or folder' err
