#!/bin/sh
# Moves items of 5,000 orders each from depot to depot, so that a run has to commit early, and
# compares the view with awk's. MOVES sets the size. It doesn't check the memory, which
# src/run.tests limits at a smaller size.
set -eu
moves=${MOVES:-200}
export LC_ALL=C

awk -v moves="$moves" 'BEGIN {
  for (item = 0; item < 20; item++) print "0 insert stock:1 i" item, "d0"
  for (order = 0; order < 100000; order++) print "1 insert orders:1 o" order, "i" order % 20
  for (order = 0; order < 80000; order++) print "2 insert shipments:1 s" order, "o" order
  for (move = 0; move < moves; move++) {
    item = move % 20
    print 3 + move, "delete stock:" move + 2, "i" item, "d" depot[item] + 0
    print 3 + move, "insert stock:" move + 2, "i" item, "d" ++depot[item]
  }
  for (order = 0; order < 100000; order++) {
    print "o" order, "i" order % 20, "d" depot[order % 20] + 0, (order < 80000 ? "s" order : "?") > "rows"
  }
}' > script

for mark in '?' ''; do
  rm -rf db
  printf 'orders order item\nstock%s item depot\nshipments%s shipment order\n' "$mark" "$mark" > schema
  "$PROGRAM" init db schema
  "$PROGRAM" run db script > printed
  [ "$(wc -l < printed)" = $((moves + 3)) ]
  awk -v mark="$mark" 'mark || $4 != "?"' rows | sort > expected
  "$PROGRAM" show db | tail -n +3 | cmp - expected
done
