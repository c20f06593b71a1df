# Three orders come in, and only bolts are in stock.
0 insert orders:1 o1 bolt
0 insert orders:1 o2 nut
0 insert orders:1 o3 bolt
1 insert stock:1 bolt Hull

# One of them is shipped and delivered, which leaves two to chase.
2 insert shipments:1 s1 o3
3 insert deliveries:1 s1 Wed
