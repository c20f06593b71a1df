#!/bin/sh
# Plays scripts that match or resend far more than they hold, at full size. It checks the views, and
# not the memory, which src/world.tests limits at a smaller size.
set -eu

orders='orders order item' stock='stock item depot' shipments='shipments shipment order'

# Plays the script on a new store of these sources, and checks how many rows the view is left with.
play() {
  rows=$1; shift
  rm -rf db
  printf '%s\n' "$@" > schema
  "$PROGRAM" init db schema
  "$PROGRAM" run db script > printed
  "$PROGRAM" status db > status
  grep -q "^view .*, $rows rows\$" status
  [ "$(grep -c ' 0 unapplied' status)" = 3 ]
}

# Each takes the tick. There are 50,000 orders for 20 items, which 500 depots stock.
load_orders() { awk -v t="$1" 'BEGIN { for (n = 0; n < 50000; n++) print t, "insert orders:1 o" n, "i" n % 20 }'; }
load_shipments() { awk -v t="$1" 'BEGIN { for (n = 0; n < 100; n++) print t, "insert shipments:1 s" n, "o" n }'; }
load_stock() { awk -v t="$1" 'BEGIN { for (n = 0; n < 10000; n++) print t, "insert stock:1 i" n % 20, "d" int(n / 20) }'; }

{ load_orders 0; load_stock 10; } > script
play 0 "$orders" "$stock" "$shipments"

for order in 'orders shipments stock' 'stock shipments orders' 'stock orders shipments'; do
  tick=0
  for name in $order; do "load_$name" $((tick += 1)); done > script
  play 50,000 "$shipments" "$stock" "$orders"
  "$PROGRAM" verify db > /dev/null

  load_stock 10 | sed 's/insert stock:1/delete stock:2/' >> script
  play 0 "$orders" "$stock" "$shipments"
  tail -n 1 printed | grep -q '(+0 -50000)$'
done

awk 'BEGIN {
  print "0 delay orders notice 1000000"
  for (n = 1; n <= 50000; n++) {
    print n, "insert orders:" n, "o" n, "i" n % 20
    if (n % 100 == 0) print n, "restart"
  }
}' > script
play 0 "$orders" "$stock" "$shipments"
