#!/bin/sh
# Times 6,000 frames behind one that takes all or most of the bus, where a wait is slowest to find.
# Each has its own sender and period, and ten free identifiers. It runs $PROGRAM in an empty folder.
set -eu

# A bit takes a microsecond, so FLOOD leaves 0, 1 or 40 bits after each of its 160.
for spare in 0 1 40; do
  awk -v spare=$spare 'BEGIN {
    print "bitrate 1000000\nlimit 100%\nmessage FLOOD engine 0." 160 + spare "ms 0x0"
    for (i = 1; i <= 6000; i++) {
      print "value v" i, "unit" i, 64, 20000 + i "ms"
      for (k = 0; k < 10; k++) printf "free unit%d 0x%x\n", i, 6000 * k + i
    }
  }' > truck

  code=0
  timeout 30 "$PROGRAM" truck > plan || code=$?
  [ $code = 1 ] || { echo "expected exit code 1, but got $code"; exit 1; }

  awk -v spare=$spare 'function fail(why) { print why ": " $0; failed = 1; exit 1 }
  # Frame i waits for i full frames, and for as many of FLOOD as it takes to leave room for them.
  function delay(i) { return 160 * (i + int((160 * i + spare) / spare) + 1) }
  function is_late(i) { return spare == 0 || delay(i) > 10000000 }
  $3 ~ /^unit/ && $2 == "from" {
    i++
    if ($7 != sprintf("0x%08X,", is_late(6000) ? i : 54000 + i)) fail("the wrong identifier")
    if (is_late(i) ? $8 != "late," : int($9 * 1000 + 0.5) != delay(i)) fail("the wrong delay")
  }
  END { if (!failed && i != 6000) fail("frames are missing") }' plan
done
