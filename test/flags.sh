#!/bin/sh
# Times the search on senders with many narrow values. It runs $PROGRAM in an empty folder.
set -eu

# Writes a sender with $1 values of up to $2 bits, at $3 periods from 1s up. Five more values take a
# frame more than their bits suggest, which keeps the search from stopping early.
write_truck() {
  awk -v count="$1" -v widest="$2" -v periods="$3" 'BEGIN {
    print "bitrate 250000\nlimit 100%"
    for (i = 0; i < count; i++) print "value f" i, "e", 1 + i % widest, 1000 + i % periods "ms"
    for (i = 0; i < 5; i++) print "value w" i, "e 22 100ms"
  }' > truck
}

# Two milliseconds a value make 12 seconds. This allows twice that, for a slow or busy machine.
write_truck 6000 1 1
timeout 24 "$PROGRAM" truck > plan || { echo "6,000 flags got no plan in time"; exit 1; }
grep -q '^ACCEPTABLE: the bus load is 7.88%' plan || { head -1 plan; exit 1; }

# The processor time that the truck takes, in milliseconds.
time_taken() {
  ("$PROGRAM" truck > plan; times) | awk -F '[ms]' 'NR == 2 { print int($1 * 60000 + $2 * 1000) }'
}

# However narrow the values are, they take no longer than ordinary ones on this machine.
for periods in 1 7; do
  write_truck 600 24 $periods
  ordinary=$(time_taken)
  for widest in 1 2 4; do
    write_truck 600 $widest $periods
    taken=$(time_taken)
    echo "up to $widest bits, at $periods periods: $taken ms, against $ordinary"
    [ "$taken" -le "$ordinary" ] || exit 1
  done
done
