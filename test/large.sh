#!/bin/sh
# Runs large inquiries through the built program, $PROGRAM.
set -eu

# Checks a transcript of five offices: each turned exhibits 1 to $2 green in order, all agreed on
# every number, and no entry got two.
expect_exhibits() {
  awk -v expected="$2" '
    $3 == "->" && $4 == "green" && $5 == "exhibit" {
      number = $6 + 0
      name = $7 == "urgent" ? $8 : $7
      if (number != ++count[$1]) bad = 1
      if (!(number in entry)) { if (numbered[name]++) bad = 1; entry[number] = name }
      if (entry[number] != name) bad = 1
    }
    END {
      for (office in count) if (count[office] == expected) complete++
      exit bad || complete != 5
    }
  ' "$1"
}

# Five offices each register $2 entries alone, and then they all meet. Entry number `n` at office
# number `office` is urgent if the awk condition $3 holds. Checks the transcript, saved in $1.
run_backlog() {
  awk -v each="$2" 'BEGIN {
    print "offices o0 o1 o2 o3 o4"
    for (office = 0; office < 5; office++) print "split o" office
    for (n = 1; n <= each; n++) for (office = 0; office < 5; office++) {
      print (('"$3"') ? "urgent" : "register") " o" office " Document " count++
    }
    print "join"
    print "settle"
  }' | "$PROGRAM" > "$1"
  expect_exhibits "$1" $((5 * $2))
}

# Nothing is urgent.
run_backlog plain 20000 0

# Every other entry of o4's is urgent. They carry its other entries to the front.
run_backlog carried 20000 'office == 4 && n % 2 == 0'
grep -qF 'exhibit 1: o4/1 ' carried
grep -qF 'exhibit 20000: urgent o4/20000 ' carried
grep -qF 'exhibit 20001: o0/1 ' carried

# Every office has urgent entries. o0's each follow four letters, o1's three, and so on.
run_backlog rivals 18000 'n % (5 - office) == 0'
grep -qF 'exhibit 1: urgent o4/1 ' rivals
grep -qF 'exhibit 18001: o3/1 ' rivals
grep -qF 'exhibit 72001: o0/1 ' rivals

# The connections change about two thousand times.
"$PROGRAM" --random 1 --entries 3000 > stormy
expect_exhibits stormy 3000

# Half of the entries are notices, which have to wait. The evidence goes ahead of them, until closing
# o4 allows them all.
awk 'BEGIN {
  print "offices o0 o1 o2 o3"
  print "open o4 at o0"
  print "settle"
  print "split o0 o1 o2"
  for (i = 0; i < 50000; i++) {
    print "register o" (i % 3) " Document " i
    print "close o2 at o" (i % 3)
    if (i == 25000) print "settle"
  }
  print "close o4 at o1"
  print "close o3 at o1"
  print "settle"
  print "split o0 o1"
  print "join"
  print "settle"
  print "show"
}' | "$PROGRAM" > hearings
expect_exhibits hearings 50000
grep -qxF '  majority: o0 o1 | minority: o2 | minority: o3 o4' hearings
[ "$(grep -cxF '    open: o0 o1' hearings)" = 5 ]
[ "$(grep -c '^    green ' hearings)" = $((5 * 100003)) ]
