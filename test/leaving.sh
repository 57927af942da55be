#!/bin/sh
# Runs a long inquiry through the built program, $PROGRAM. Its hearings may leave before their
# closings are green, and that mustn't slow it down.
set -eu

# A thousand hearings come and go, with the command $1 between each one's closing and its leaving.
# Saves the transcript's checksum in $1.sum, and prints the seconds of processor time that it took,
# which a busy machine changes little.
seconds_with() {
  awk -v wait="$1" 'BEGIN {
    print "offices hq a b"
    for (i = 0; i < 1000; i++) {
      print "open h" i " at hq\nregister h" i " Doc\nsettle"
      print "close h" i " at hq\n" wait "\nsplit h" i "\nsettle"
    }
  }' > "$1.txt"
  ("$PROGRAM" "$1.txt" | cksum > "$1.sum"; times) |
    awk 'NR == 2 { split($1, time, /[ms]/); print time[1] * 60 + time[2] }'
}

patient=$(seconds_with settle)
early=$(seconds_with step)

# Each is the CRC and the size in bytes of a whole transcript, which is too large to keep. They were
# taken from the slow program, before leaving early was made fast, so they show that the faster code
# prints the same. If a change is meant to alter the transcripts, take them again with cksum.
[ "$(cat settle.sum)" = "3908174305 94238353" ]
[ "$(cat step.sum)" = "3552173464 94393037" ]

echo "leaving early took $early s, and waiting took $patient s"
awk -v early="$early" -v patient="$patient" 'BEGIN { exit !(early <= 2 * patient + 1) }'
