#!/bin/sh
# Plays 100,000 orders, 80,000 shipments and 10,000 changes to the stock, each its own change, with
# stock and shipments optional. It compares the view and the lists to chase with a join by awk.
set -eu
export LC_ALL=C

printf 'orders order item\nstock? item depot\nshipments? shipment order\n' > schema

# Four orders in five are shipped, and one item of the 5,000 is never stocked.
awk 'BEGIN {
  split("orders stock shipments", sources); split("notice question reply", kinds)
  for (tick = 0; tick < 100000; tick++) {
    if (tick % 50 == 0) print tick, "delay", sources[1 + int(rand() * 3)], kinds[1 + int(rand() * 3)], int(rand() * 40)
    print tick, "insert orders:" tick + 1, "o" tick, "i" tick % 5000
    if (int(tick / 5000) % 5) print tick, "insert shipments:" ++shipped, "s" tick, "o" tick
    if (tick % 10 == 0) {
      item = "i" stocked++ % 4999
      if (item in depot) print tick, "delete stock:" stocked, item, depot[item]
      print tick, "insert stock:" stocked, item, depot[item] = "d" tick
    }
    if (tick == 50000) print tick, "restart"
  }
}' > script

awk '$2 == "insert" { if ($3 ~ /^orders/) item[$4] = $5; else if ($3 ~ /^stock/) depot[$4] = $5; else shipment[$5] = $4 }
  END {
    for (order in item) {
      print order, item[order], (item[order] in depot) ? depot[item[order]] : "?", (order in shipment) ? shipment[order] : "?"
    }
  }' script | sort > expected
[ "$(grep -c '?' expected)" = 20016 ]

"$PROGRAM" init db schema
"$PROGRAM" run db script > /dev/null
"$PROGRAM" verify db
"$PROGRAM" show db | tail -n +3 | cmp - expected
"$PROGRAM" compact db
"$PROGRAM" show db --missing shipments | tail -n +3 > shown
awk '$4 == "?"' expected | cmp - shown
"$PROGRAM" show db --missing stock | tail -n +3 > shown
awk '$3 == "?"' expected | cmp - shown
