#!/bin/bash
# Checks that a long queue doesn't make a run of $PROGRAM crawl. It's timed against the same jobs
# arriving too slowly to queue, so the speed of this machine doesn't matter.
set -eu

jobs=12000
most_times_slower=20

# Takes the milliseconds between arrivals, and a job's cpu, memory and priority as awk expressions.
scenario() {
  awk 'function below(n) { state = state * 48271 % 2147483647; return state % n }
  BEGIN {
    state = 1
    for (i = 0; i < 4; i++) print "machine m" i " cpu=256 memory=262144"
    for (i = 0; i < '$jobs'; i++)
      print "job j" i " cpu=" ('"$2"') " memory=" ('"$3"') " priority=" ('"$4"') \
        " shutdown=5s at=" (i * '"$1"') "ms runs=" (10 + below(590)) "s"
  }'
}

# Runs a scenario to its end, and prints the milliseconds of processor time that it took.
timed() {
  local TIMEFORMAT=%3U seconds
  scenario "$@" > in
  seconds=$({ time "$PROGRAM" in > out; } 2>&1)
  grep -qF "Jobs: 0 running, $jobs finished, 0 waiting." out || { tail out >&2; exit 1; }
  echo $((10#${seconds//[.,]/}))
}

count_blocked() { grep -c "can't place" out || true; }

failed=0
check() {
  local name=$1 gap=$2 calm busy
  shift 2
  calm=$(timed 1200 "$@")
  [ "$(count_blocked)" -eq 0 ] || { echo "$name: the calm run has a queue"; exit 1; }
  busy=$(timed "$gap" "$@")
  [ "$(count_blocked)" -gt $((jobs / 2)) ] || { echo "$name: the busy run has no long queue"; exit 1; }
  echo "$name: ${busy}ms with a long queue, and ${calm}ms without"
  [ "$busy" -le $((calm * most_times_slower)) ] || failed=1
}

check "a batch of small jobs" 0 1 2 'below(10)'
check "jobs that are short of memory" 0 1 1024 0
check "jobs that all differ" 0 '1 + below(4)' '1 + below(3000)' 'below(1000000)'
check "a steady overload" 20 '1 + below(2)' '1 + below(2000)' 'below(100)'
check "rising priorities" 20 1 1 i

exit $failed
