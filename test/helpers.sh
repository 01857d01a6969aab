# What the scripts share. It isn't a test, since it doesn't begin with #!.

has_strace() { strace -o /dev/null true 2> /dev/null; }

skip_without_strace() {
  if ! has_strace; then
    echo 'strace is not available' > "$SKIP_FILE"
    exit 0
  fi
}

# `kill_at CALL COUNT ARG...` runs the program, and kills it at that use of a system call.
kill_at() {
  inject="inject=$1:signal=KILL:when=$2"
  shift 2
  strace -f -o /dev/null -e "$inject" "$PROGRAM" "$@" > /dev/null
}

# `kill_at_each CALL SET_UP CHECK ARG...` kills the program at the first use of a system call, then
# at the second, and so on, until a run finishes. It calls the function SET_UP before each run, and
# CHECK with the ARGs after each kill. It leaves the number of kills in $kills.
kill_at_each() {
  killed_call=$1 set_up=$2 check=$3 kills=0
  shift 3
  $set_up
  until kill_at "$killed_call" $((kills + 1)) "$@"; do
    $check "$@"
    kills=$((kills + 1))
    test $kills -lt 99
    $set_up
  done
}
