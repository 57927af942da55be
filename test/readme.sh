#!/bin/sh
# Checks that the built program, $PROGRAM, prints the transcripts that README.md shows.
set -eu
top="$(dirname "$0")/.."

# Each transcript is an indented block that begins with its `offices` line.
awk '
  /^    > offices / { name = "shown" (++count) }
  !/^    / { name = "" }
  name { print substr($0, 5) > name }
' "$top/README.md"

"$PROGRAM" "$top/examples/first.txt" | cmp - shown1
for shown in shown*; do
  sed -n 's/^> //p' "$shown" | "$PROGRAM" | cmp - "$shown"
done
