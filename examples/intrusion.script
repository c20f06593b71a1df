0 insert stock:1 bolt Leeds
0 insert shipments:1 s1 o1

# An order comes in, and headquarters' question about it is slow to reach stock.
10 delay stock question 5
10 insert orders:1 o1 bolt

# Meanwhile the bolts move, so the reply names Hull, which the view hasn't heard of.
12 delete stock:2 bolt Leeds
12 insert stock:2 bolt Hull
