#!/bin/sh
# Plans a truck with 6,000 values, which is more than a real bus carries, and checks the printed
# plan against the input. It runs $PROGRAM in an empty folder.
set -eu

awk 'function draw(n) { seed = seed * 16807 % 2147483647; return seed % n }
BEGIN {
  seed = 1
  split("1 2 2 4 8 8 8 10 12 12 16 16 16 24 32 40", widths)
  split("100 200 250 500 1000 2000 5000 10000", periods)
  print "bitrate 1000000"
  print "limit 90%"
  for (i = 0; i < 5000; i++) {
    print "value v" i, "unit" draw(12), widths[1 + draw(16)], periods[1 + draw(8)] "ms", "dash"
  }
  for (i = 0; i < 1000; i++) {
    sender = "unit" draw(12)
    period = periods[1 + draw(8)] "ms"
    print "value old" i, sender, 24 + draw(25), period, "gearbox"
    print "message m" i, sender, period
    print "field old" i, draw(17)
  }
}' > truck

"$PROGRAM" truck > plan
"$PROGRAM" truck | cmp - plan  # The threads' timing mustn't change the plan.

awk 'function fail(why) { print why ": " $0; failed = 1; exit 1 }
FILENAME == "truck" {
  if ($1 == "value") { sender[$2] = $3; width[$2] = $4; period[$2] = $5 + 0; unsent++ }
  if ($1 == "message") message = $2
  if ($1 == "field") fixed[$2] = message " " $3
  next
}
FNR == 1 { printed_load = $6 }
$2 == "from" { frame = $1; from = $3; every = $5 + 0; free = 0; sends += 10000 / every }
$2 == "to" && $1 != "dash," { fail("this receiver has nothing new to read") }
$1 == "bits" {
  split($2, ends, "-")
  if (seen[$3]++) fail("sent twice")
  if (from != sender[$3] || every > period[$3]) fail("in the wrong frame")
  if (ends[1] < free || ends[2] > 63 || ends[2] - ends[1] + 1 != width[$3]) fail("in the wrong bits")
  if ($3 in fixed && fixed[$3] != frame " " ends[1]) fail("moved")
  free = ends[2] + 1
  unsent--
}
END {
  if (failed) exit 1
  if (unsent != 0) fail(unsent " values are missing")

  # There are `sends` frames of 160 bits in 10 seconds, and 1,000 bits are 0.01% of that time.
  load = int((sends * 160 + 999) / 1000)
  if (printed_load != sprintf("%d.%02d%%,", load / 100, load % 100)) fail("the load is " load)
}' truck plan
