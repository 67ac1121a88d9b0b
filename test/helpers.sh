# What the scripts here share. Each starts in an empty folder, with the built program in $PROGRAM.

give_up() {
  echo "$*" | head -n 1 >&2
  exit 1
}

# run_within SECONDS ARGUMENT...
# Runs the program, with its output in the file `out`, and gives up unless all rules held.
run_within() {
  seconds=$1
  shift
  timeout --foreground "$seconds" "$PROGRAM" "$@" > out && grep -qx 'All rules held.' out \
    || give_up "failed or too slow: $*"
}

# run ARGUMENT...
# The same, with no time limit.
run() {
  run_within 0 "$@"
}
