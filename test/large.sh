#!/bin/sh
# Runs long histories of one vehicle through $PROGRAM. Anything quadratic would take hours.
set -eu

printf 'vehicle,tank,min_economy,max_economy\nVan,25,15,25\n' > vehicles.csv

# Takes an awk expression for the reading of purchase i, the summary that's expected, and any
# options.
check() {
  awk 'BEGIN {
    print "vehicle,time,quantity,odometer"
    for (i = 0; i < 200000; i++) printf "Van,%d-01-01 08:00,20,%s\n", 2000 + i / 100, '"$1"'
  }' > purchases.csv
  code=0
  "$PROGRAM" vehicles.csv purchases.csv ${3:-} > out || code=$?
  actual="$code $(tail -n 1 out)"
  [ "$actual" = "$2" ] || { echo "readings $1: expected '$2', but got '$actual'"; exit 1; }
}

all='200,000 purchases for 1 vehicle.'
check 'i * 400' "0 $all Nothing to flag."
check '500' "1 $all Flags: 199997 impossible, 2 unclear."

# Each hundred purchases have the same time, so a wild or blank reading is in up to two pairs.
check '(i % 10 == 5 ? 7 : i * 400)' "1 $all Flags: 40000 unclear, 20000 odd reading."
check '""' "1 $all Flags: 198000 unclear, 200000 odd reading."

# Every tenth purchase is a second swipe with no reading.
check '(i % 10 == 5 ? "" : (i - int((i + 5) / 10)) * 300)' \
  "1 $all Flags: 20000 unclear, 20000 odd reading."

# Every tenth is a second swipe with the right reading, just before a long drive, whose two ends
# are a pair.
check '(i - int((i + 5) / 10)) * 400 + int((i + 4) / 10) * 300' \
  "1 $all Flags: 40000 unclear, 20000 odd reading."

# With a top speed, only the first of each hundred has room.
check 'i * 4' "1 $all Flags: 198000 impossible." '--top-speed 75'

# The widest settings make room for 800 gal more, which is forty purchases.
check '(int(i / 100) * 41 + i % 100) * 300' "1 $all Flags: 118000 impossible." \
  '--top-speed 500 --clock-slack 1440'
