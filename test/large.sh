#!/bin/sh
# Plans a truck with 6,000 values, which is more than a real bus carries, and checks the printed
# plan against the input. It runs $PROGRAM in an empty folder.
set -eu

awk 'function draw(n) { seed = seed * 16807 % 2147483647; return seed % n }
BEGIN {
  seed = 1
  split("1 2 2 4 8 8 8 10 12 12 16 16 16 24 32 40", widths)
  split("100 200 250 500 1000 2000 5000 10000", periods)
  print "bitrate 1000000"
  print "limit 90%"
  for (i = 0; i < 5000; i++) {
    print "value v" i, "unit" draw(12), widths[1 + draw(16)], periods[1 + draw(8)] "ms", "dash"
  }
  for (i = 0; i < 1000; i++) {
    sender = "unit" draw(12)
    period = periods[1 + draw(8)] "ms"
    width = 24 + draw(25)
    offset = draw(17)
    print "value old" i, sender, width, period, "gearbox"
    # Every other message is only as long as its field needs, and every fifth is sealed.
    bytes = i % 2 ? int((offset + width + 7) / 8) : ""
    print "message m" i, sender, period, bytes, (i % 5 ? "" : "sealed")
    print "field old" i, offset
  }
}' > truck

"$PROGRAM" truck > plan
"$PROGRAM" truck | cmp - plan  # The threads' timing mustn't change the plan.

awk 'function fail(why) { print why ": " $0; failed = 1; exit 1 }
FILENAME == "truck" {
  if ($1 == "value") { sender[$2] = $3; width[$2] = $4; period[$2] = $5 + 0; unsent++ }
  if ($1 == "message") { message = $2; if ($5 ~ /^[0-8]$/) stated[$2] = $5 }
  if ($1 == "message" && $NF == "sealed") sealed[$2] = $4 + 0
  if ($1 == "field") fixed[$2] = message " " $3
  next
}
FNR == 1 { printed_load = $6 }
$2 == "from" {
  frame = $1; from = $3; every = $5 + 0; free = 0
  bytes = $6 == "load" ? 8 : $6
  if (bytes != (frame in stated ? stated[frame] : 8)) fail("the wrong length")
  if ((frame in sealed) != ($NF == "sealed)")) fail("the wrong status")
  if (frame in sealed && every != sealed[frame]) fail("a sealed message has a new period")
  wire_bits += 10000 / every * (80 + 10 * bytes)
}
$2 == "to" && $1 != "dash," { fail("this receiver has nothing new to read") }
$1 == "bits" {
  split($2, ends, "-")
  if (seen[$3]++) fail("sent twice")
  if (from != sender[$3] || every > period[$3]) fail("in the wrong frame")
  if (ends[2] >= 8 * bytes) fail("past the end")
  if (ends[1] < free || ends[2] - ends[1] + 1 != width[$3]) fail("in the wrong bits")
  if ($3 in fixed && fixed[$3] != frame " " ends[1]) fail("moved")
  if (frame in sealed && !($3 in fixed)) fail("new to a sealed message")
  free = ends[2] + 1
  unsent--
}
END {
  if (failed) exit 1
  if (unsent != 0) fail(unsent " values are missing")

  # There are `wire_bits` on the cable in 10 seconds, and 1,000 bits are 0.01% of that time.
  load = int((wire_bits + 999) / 1000)
  if (printed_load != sprintf("%d.%02d%%,", load / 100, load % 100)) fail("the load is " load)
}' truck plan
