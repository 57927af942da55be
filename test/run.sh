#!/bin/sh
# Runs the built program, $PROGRAM, on the examples, and on a script with a mistake.
set -eu

"$PROGRAM" "$(dirname "$0")/../examples/hearing.txt" > out
grep -qxF '  hq     yellow -> green   exhibit 3: hq/1 Survey map' out
grep -qxF '    yellow  north/2 Radio log' out

"$PROGRAM" "$(dirname "$0")/../examples/overruled.txt" > out
grep -qxF '  a  yellow -> green   exhibit 1: a/1 Letter' out
grep -qxF '  a  yellow -> green   exhibit 2: b/1 Map' out

"$PROGRAM" "$(dirname "$0")/../examples/visit.txt" > out
grep -qxF '  majority: hq | minority: east' out
grep -qxF '  hq       red -> green   exhibit 2: hq/2 Map' out

"$PROGRAM" "$(dirname "$0")/../examples/urgent.txt" > out
grep -qxF '  hq        red -> green   exhibit 2: urgent north/2 Confession' out

code=0
printf 'offices hq\nsplit north\n' | "$PROGRAM" > out 2> err || code=$?
[ "$code" = 1 ]
grep -qxF "exhibits: line 2: there's no office named north" err
