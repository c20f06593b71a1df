#!/bin/sh
# Plays a long script over slow links through the built program, kills it several times, and compares
# each view that survives with a join done by awk. ORDERS sets the size.
set -eu
orders=${ORDERS:-50000}
export LC_ALL=C

printf 'orders order item\nstock item depot\nshipments shipment order\n' > schema

# Each order is shipped, every third is later canceled, and the stock of 1000 items keeps moving.
awk -v orders="$orders" 'BEGIN {
  split("orders stock shipments", sources); split("notice question reply", kinds)
  for (tick = 0; tick < orders; tick++) {
    if (tick % 50 == 0) print tick, "delay", sources[1 + int(rand() * 3)], kinds[1 + int(rand() * 3)], int(rand() * 40)
    print tick, "insert orders:" ++order_changes, "o" tick, "i" tick % 1000
    print tick, "insert shipments:" tick + 1, "s" tick, "o" tick
    if (tick >= 30 && tick % 3 == 0) print tick, "delete orders:" ++order_changes, "o" tick - 30, "i" (tick - 30) % 1000
    if (tick < 1000 || tick % 100 == 0) {
      item = tick < 1000 ? tick : int(rand() * 1000)
      stock_changes++
      if (item in depot) print tick, "delete stock:" stock_changes, "i" item, depot[item]
      depot[item] = "d" tick
      print tick, "insert stock:" stock_changes, "i" item, depot[item]
    }
    if (tick % 1000 == 999) print tick, "resend shipments:" 1 + int(rand() * tick)
    if (tick == int(orders / 2)) print tick, "restart"
  }
}' > script

# Checks the saved view against the script's own rows, up to the positions in its stamp.
check_view() {
  "$PROGRAM" show db > shown
  awk -v stamp="$(head -n 1 shown)" '
    BEGIN { for (n = split(stamp, words); n > 1; n--) { split(words[n], part, ":"); upto[part[1]] = part[2] } }
    $2 == "insert" || $2 == "delete" {
      split($3, part, ":")
      if (part[2] + 0 > upto[part[1]] + 0) next
      if ($2 == "insert") value[$4] = $5; else delete value[$4]
    }
    END {
      for (key in value) if (key ~ /^s/ && value[key] in value && value[value[key]] in value) {
        order = value[key]; print order, value[order], value[value[order]], key
      }
    }' script | sort > expected
  tail -n +3 shown | sort | cmp - expected
}

"$PROGRAM" init db schema
for _ in 1 2 3; do
  # The run is killed as soon as it has printed something, which it only does after a commit.
  rm -f printed; mkfifo printed
  "$PROGRAM" run db script --commit-every 500 > printed &
  { read -r _ || true; kill -9 $! 2> /dev/null || true; } < printed
  wait $! 2> /dev/null || true
  check_view
done

"$PROGRAM" run db script > /dev/null
check_view
[ "$(wc -l < expected)" -gt $((orders / 2)) ]
[ "$("$PROGRAM" status db | grep -c ' 0 unapplied')" = 3 ]
"$PROGRAM" compact db
"$PROGRAM" verify db
"$PROGRAM" show db | cmp - shown
