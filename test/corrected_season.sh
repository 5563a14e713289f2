#!/bin/sh
# Plays a year of 30 runners in which the coach changes every run, once for each kind of change. A
# change that looks through a runner's whole history makes that some 50 times slower.
set -eu

# Prints the year, with these lines for each run. In them, R is the runner's number, N counts that
# runner's runs, H is the hour at which this one starts, and T is when it ends.
year() {
  awk -v lines="$1" 'BEGIN {
    split("31 28 31 30 31 30 31 31 30 31 30 30", days)
    for (month = 1; month <= 12; month++) for (day = 1; day <= days[month]; day++) {
      printf "day 2027-%02d-%02d\n", month, day
      session("06", "07:10")
      session("16", "16:45")
    }
  }
  function session(hour, end) {
    count++
    for (runner = 0; runner < 30; runner++) {
      text = lines
      gsub(/R/, runner, text); gsub(/N/, count, text); gsub(/H/, hour, text); gsub(/T/, end, text)
      gsub(/; /, "\n", text)
      print text
    }
  }'
}

cast() {
  echo 'tablet coach'
  for r in $(seq 0 29); do printf 'watch w%d r%d\nphone p%d r%d\n' "$r" "$r" "$r" "$r"; done
}

run='record wR H:00-T 12000; record pR H:00:10-T:10 12100; sync wR pR; sync pR coach'

# The limit goes by the year with no changes, so that it suits a slow machine too.
{ cast; year "$run"; } > script
started=$(date +%s%N)
"$PROGRAM" play script > out
limit=$((3 + 10 * ($(date +%s%N) - started) / 1000000000))

# Plays the lines on standard input, and expects every run to print a line that matches.
check() {
  { cast; cat; } > script
  timeout "$limit" "$PROGRAM" play script > out || { echo "'$1': not played in $limit s"; return 1; }
  [ "$(grep -c "$1" out)" = $((30 * 364 * 2)) ] || { echo "'$1': not for every run"; return 1; }
}

failed=0
year "$run; name coach rR H:05 Easy" | check ' m  Easy$' || failed=1
year "$run; delete coach rR H:00-H:05" | check '^  2027.* ..:05:00-' || failed=1
year "$run; distance coach rR H:05 12500" | check '12,500 m  entered by hand' || failed=1
year "$run; prefer coach rR H:05 pR" | check 'preferred on coach' || failed=1
year "$run; delete coach rR H:05; add coach rR H:00-T 9000" | check '9,000 m  added' || failed=1
year "$run; add coach rR H:00-T 9000; undo coach rR coach N" | check '^coach undid' || failed=1

# An old run is as quick to change as a new one.
{ year "$run"; year 'name coach rR H:05 Late; delete coach rR H:00-H:05'; } | check ' m  Late$' || failed=1
exit $failed
