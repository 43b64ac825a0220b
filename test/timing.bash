# For the scripts that compare two runs' times. With no #! line, it isn't run as a test itself.

# Runs $PROGRAM with these arguments and its output in ./out. Prints the CPU time in milliseconds.
cpu_ms() {
  TIMEFORMAT=%3U
  seconds=$({ time "$PROGRAM" "$@" > out; } 2>&1)
  echo $((10#${seconds//[.,]/}))
}
