#!/bin/sh
# Runs each example in README.md as it's shown, and expects the output that follows it there.
set -eu

awk '
  /^```sh$/   { file = ++count ".sh"; next }
  /^```text$/ { file = count ".out"; next }
  /^```$/     { file = ""; next }
  file        { print > file }
' "$(dirname "$0")/../README.md"

mkdir -p tmp
ln -s "$PROGRAM" tmp/onerun
for example in *.sh; do
  sh "$example" > printed
  diff "${example%.sh}.out" printed
done
