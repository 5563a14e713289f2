#!/bin/sh
# Plays a squad's whole season, and checks that the printed figures add up.
set -eu

"$PROGRAM" camp --runners 30 --weeks 26 --seed 3 > out
grep -q 'lost contact' out
grep -q 'crashed' out
grep -q 'phone deleted' out
grep -q 'coach undid' out

sed -n '/^== After/,$p' out | tr -d , | awk '
  / week of /  { weeks += $5; week_count++ }
  /^  [0-9]/   { runs += $3 }
  /^   .* m  / { stretches += $2 }
  END { exit !(week_count == 30 * 26 && weeks > 0 && weeks == runs && runs == stretches) }
'
