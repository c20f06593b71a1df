#!/bin/sh
# Loads 300,000 orders whose customers' contracts are all for other items, and then stock in 1,000
# depots. That takes a second or two, and over a minute if each order is tried with each depot.
set -eu

awk 'BEGIN {
  for (o = 0; o < 300000; o++) print "0 insert orders:1 o" o, "c" o % 1000, "item" o % 20
  for (c = 0; c < 1000; c++) print "1 insert customers:1 c" c, "north"
  for (c = 0; c < 1000; c++) print "2 insert contracts:1 c" c, "item" (c + 1) % 20
  for (i = 0; i < 20; i++) for (d = 0; d < 1000; d++) print "3 insert stock:1 item" i, "depot" d
}' > script

play() {
  rm -rf db
  printf '%s\n' "$@" > schema
  "$PROGRAM" init db schema
  timeout 30 "$PROGRAM" run db script > printed
  [ "$(grep -c ' (+0 -0)$' printed)" = 4 ]
}

orders='orders order customer item' customers='customers customer region'
contracts='contracts customer item' stock='stock item depot'
play "$orders" "$customers" "$contracts" "$stock"
play "$orders" "$contracts" "$customers" "$stock"
play "$stock" "$customers" "$contracts" "$orders"
