#!/bin/sh
# Times the search on senders with many narrow values. It runs $PROGRAM in an empty folder.
set -eu

# Writes a sender with $1 values of $2 bits at 1s. Five more take a frame more than their bits
# suggest, which keeps the search from stopping early.
write_truck() {
  awk -v count="$1" -v width="$2" 'BEGIN {
    print "bitrate 250000\nlimit 100%"
    for (i = 0; i < count; i++) print "value f" i, "e", width, "1s"
    for (i = 0; i < 5; i++) print "value w" i, "e 22 100ms"
  }' > truck
}

# Two milliseconds a value make 12 seconds. This allows twice that, for a slow or busy machine.
write_truck 6000 1
timeout 24 "$PROGRAM" truck > plan || { echo "6,000 flags got no plan in time"; exit 1; }
grep -q '^ACCEPTABLE: the bus load is 7.88%' plan || { head -1 plan; exit 1; }
