#!/bin/sh
# Checks that every command of the built program, $PROGRAM, ends alike when its output is lost.
set -u

"$PROGRAM" generate --rides 2000 > city
failed=0

check() {
  test "$2" = "$3" && return
  echo "$1: expected '$3', but got '$2'"
  failed=1
}

# This leaves 3 as a pipe whose reader has gone, as after `| head`.
mkfifo pipe
true < pipe &
exec 3> pipe
wait

for command in 'generate' 'run city' 'run city --trace all' 'fees city' 'sweep city --runs 1'; do
  "$PROGRAM" $command >&3 2> err
  check "$command, to a closed pipe" "$?$(cat err)" 141

  "$PROGRAM" $command > /dev/full 2> err
  check "$command, to a full disk" "$? $(cat err)" '2 docktrips: "standard output": the disk is full'
done

exit $failed
