#!/bin/sh
# Plays a year of 30 runners in which the coach names every run.
set -eu

awk 'BEGIN {
  print "tablet coach"
  for (r = 0; r < 30; r++) printf "watch w%d r%d\nphone p%d r%d\n", r, r, r, r
  split("31 28 31 30 31 30 31 31 30 31 30 30", days)
  for (month = 1; month <= 12; month++) for (day = 1; day <= days[month]; day++) {
    printf "day 2027-%02d-%02d\n", month, day
    for (r = 0; r < 30; r++) { run(r, "06", "07:10"); run(r, "16", "16:45") }
  }
}
function run(r, hour, end) {
  printf "record w%d %s:00-%s 12000\nrecord p%d %s:00:10-%s:10 12100\n", r, hour, end, r, hour, end
  printf "sync w%d p%d\nsync p%d coach\n", r, r, r
  printf "name coach r%d %s:05 Easy\n", r, hour
}' > script

timeout 30 "$PROGRAM" play script > out
[ "$(grep -c ' m  Easy$' out)" = $((30 * 364 * 2)) ]
