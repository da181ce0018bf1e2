#!/bin/sh
# Runs long histories of one vehicle through $PROGRAM. Anything quadratic would take hours.
set -eu

printf 'vehicle,tank,min_economy,max_economy\nVan,25,15,25\n' > vehicles.csv

expect_summary() {
  code=0
  "$PROGRAM" vehicles.csv purchases.csv ${3:-} > out || code=$?
  actual="$code $(tail -n 1 out)"
  [ "$actual" = "$2" ] || { echo "readings $1: expected '$2', but got '$actual'"; exit 1; }
}

# Takes an awk expression for the reading of purchase i, the summary that's expected, any options,
# and the quantity if it isn't 20.
check() {
  awk 'BEGIN {
    print "vehicle,time,quantity,odometer"
    for (i = 0; i < 200000; i++) printf "Van,%d-01-01 08:00,'"${4:-20}"',%s\n", 2000 + i / 100, '"$1"'
  }' > purchases.csv
  expect_summary "$@"
}

all='200,000 purchases for 1 vehicle.'
check '1 + i * 400' "0 $all Nothing to flag."
check '500' "1 $all Flags: 199997 impossible, 2 unclear."

# Each hundred purchases have the same time, so a wild or blank reading is in up to two pairs.
check '(i % 10 == 5 ? 7 : 1 + i * 400)' "1 $all Flags: 40000 unclear, 20000 odd reading."
check '""' "1 $all Flags: 198000 unclear, 200000 odd reading."

# Every tenth purchase is a second swipe with no reading.
check '(i % 10 == 5 ? "" : 1 + (i - int((i + 5) / 10)) * 300)' \
  "1 $all Flags: 20000 unclear, 20000 odd reading."

# Every tenth is a second swipe with the right reading, just before a long drive, whose two ends
# are a pair.
check '1 + (i - int((i + 5) / 10)) * 400 + int((i + 4) / 10) * 300' \
  "1 $all Flags: 40000 unclear, 20000 odd reading."

# Every fill takes two rows, and then a hundred, of which one in ten is mistyped.
check '(int(i / 2) + 1) * 400' "0 $all Nothing to flag." '' 10
check '(int(i / 100) % 10 == 5 ? 7 : (int(i / 100) + 1) * 400)' "1 $all Flags: 200 odd reading." \
  '' 0.2

# With a top speed, only the first of each hundred has room.
check '1 + i * 4' "1 $all Flags: 198000 impossible." '--top-speed 75'

# The widest settings make room for 800 gal more, which is forty purchases.
check '1 + (int(i / 100) * 41 + i % 100) * 300' "1 $all Flags: 118000 impossible." \
  '--top-speed 500 --clock-slack 1440'

# Takes awk expressions for the product and the reading of row i, and then as above. Every row has
# the same time.
check_products() {
  awk 'BEGIN {
    print "vehicle,time,product,quantity,odometer"
    for (i = 0; i < 200000; i++) printf "Van,2026-01-01 08:00,%s,20,%s\n", '"$1, $2"'
  }' > purchases.csv
  expect_summary "$2" "$3" "--not-fuel DEF ${4:-}"
}

half='200,000 purchases (100,000 not fuel) for 1 vehicle.'

# All the DEF is listed first, far from the fuel that it was bought with.
check_products '(i < 100000 ? "DEF" : "Diesel")' '1 + i % 100000 * 400' \
  "0 $half Nothing to flag."

# Each fill but the first is too soon, and leaves its DEF to give the reading.
check_products '(i % 2 ? "DEF" : "Diesel")' '(1 + int(i / 2)) / 1000' \
  "1 $half Flags: 99999 impossible." '--top-speed 75'

# All the other rows come between one pair.
check_products '(i % 199999 ? "DEF" : "Diesel")' '(i == 199999 ? "" : 1 + i)' \
  '1 200,000 purchases (199,998 not fuel) for 1 vehicle. Flags: 1 unclear, 1 odd reading.'
