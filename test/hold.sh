#!/bin/sh
# Runs large scenarios with a hold through the built program, $PROGRAM, which exits with 1 if a rule
# is broken.
set -eu

"$PROGRAM" generate --rides 100000 --bikes 3000 --riders 20000 --stations 300 --outages 300 > city
timeout 120 "$PROGRAM" fees city --hold 8h > out
grep -q ' lost  *during$' out
if grep ' in-time  *during$' out; then exit 1; fi

# A thousand years with no fee held, and then the longest deadline and hold.
cat > quiet <<END
ride ann b1 harbor 0:00
ride bob b2 market 8760000:59:59
END
timeout 20 "$PROGRAM" fees quiet --hold 8760000h > out
test "$(grep -c ' during$' out)" = 2
timeout 20 "$PROGRAM" fees quiet --hold 8760000h --deadline 8760000h > out
test "$(grep -c ' during$' out)" = 2

# The longest way that word can have to go: each of 100 reconcilers reaches only its neighbors.
{
  echo 'ride ann b1 harbor 0:00'
  echo 'ride bob b2 market 9:00'
  for a in $(seq 100); do
    for b in $(seq $((a + 2)) 100); do echo "cut r$a r$b 0:05 4:00"; done
    test "$a" = 1 || echo "cut r$a harbor 0:05 4:00"
    test "$a" = 100 || echo "cut r$a market 0:05 4:00"
  done
} > line
"$PROGRAM" fees line --hold 30m --reconcilers 100 --loss 0 --delay 0s --crashes 0 > out
grep -q '^b1 .* during$' out
