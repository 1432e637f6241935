#!/bin/sh
# Runs each whole program in README.md as a newcomer would, and compares what it prints with the
# block that follows it.
set -eu
package=$PWD
work=$(mktemp -d)
trap 'rm -rf "$work"' EXIT

awk -v work="$work" '
  /^```/ { out = "" }
  out { print > out }
  /^```stet/ { example++; out = work "/" example ".stet"; is_shown = 0 }
  /^```text/ && !is_shown++ { out = work "/" example ".txt" }
' README.md

stet new "$work/guide" tool empty
cd "$work/guide"
stet add "$package" local/directions
rm -f src/*.tests

programs=0
for example in "$work"/*.stet; do
  grep -q '^fn main' "$example" || continue
  cp "$example" src/main.stet
  stet run src/main.stet > "$work/printed"
  diff "${example%.stet}.txt" "$work/printed"
  programs=$((programs + 1))
done

test "$programs" = 2
