#!/bin/sh
# Prints a view of 300,000 rows as CSV, with values that need quotes, and compares it with awk's.
set -eu
export LC_ALL=C

printf 'orders order customer item\nshipments? shipment order\n' > schema

# Four orders in five are shipped. Their numbers are padded, so they sort as they're made.
awk -v q="'" 'BEGIN {
  spelled[0] = q "Acme Ltd" q;     field[0] = "Acme Ltd"
  spelled[1] = q "Hull, 4" q;      field[1] = "\"Hull, 4\""
  spelled[2] = q "3\" bolt" q;     field[2] = "\"3\"\" bolt\""
  spelled[3] = "$" q "a\\r\\nb" q; field[3] = "\"a\r\nb\""
  spelled[4] = "?";                field[4] = "?"
  spelled[5] = q q;                field[5] = "\"\""

  heading = "order,customer,item,shipment"
  print heading > "view.csv"; print heading > "unshipped.csv"
  print "order,customer,item" > "orders.csv"
  for (n = 0; n < 300000; n++) {
    order = sprintf("o%06d", n)
    row = order "," field[n % 6] ",i" n % 5000
    print 0, "insert orders:1", order, spelled[n % 6], "i" n % 5000
    print row > "orders.csv"
    print row "," (n % 5 ? "s" n : "") > "view.csv"
    if (n % 5 == 0) print row "," > "unshipped.csv"
  }
  for (n = 0; n < 300000; n++) if (n % 5) print 1, "insert shipments:1", "s" n, sprintf("o%06d", n)
}' > script

"$PROGRAM" init db schema
"$PROGRAM" run db script > /dev/null
"$PROGRAM" show db --csv > shown 2> stamp
cmp shown view.csv
echo '# orders:1 shipments:1' | cmp - stamp
"$PROGRAM" show db --csv --missing shipments | cmp - unshipped.csv
"$PROGRAM" show db --csv --source orders | cmp - orders.csv
