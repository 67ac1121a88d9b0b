# Helpers for scripts that compare how long two runs take. They count processor time, which depends
# less than the clock does on what else the machine is doing.

# Prints a script that begins with these mirrors, the first of which publishes that many tiles.
map() {
  echo "mirrors $1"
  seq 0 $(($2 - 1)) | sed 's|.*|publish a 20/&/0 r|'
}

# Plays the file `start` and then these steps, with ; between them. The rest are options.
play() {
  { cat start; echo "$1" | tr ';' '\n'; } > script
  shift
  "$PROGRAM" play script "$@" > out && grep -qx 'All rules held.' out
}

give_up() {
  echo "$*" | head -n 1
  exit 1
}

# Times a run for others to be compared with. They may take three times as long, plus two seconds.
measure() {
  (play "$@" && times > times) || give_up "failed: $*"
  limit=$(awk -F '[ms ]+' 'NR == 2 { print int(3 * (60 * ($1 + $3) + $2 + $4) + 2.5) }' times)
}

compare() {
  (ulimit -t "$limit" && play "$@") || give_up "failed, or took over $limit s: $*"
}
