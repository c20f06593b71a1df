# Reviews

## 2027-01-08, at c2f8f39
I found no wrong view, no wrong CSV and no lost change. There are two bugs of cost, and a small one in `init`.

### What I tried
- About 1,850 random schemas of up to six sources, required and optional, with delays, resends, restarts, `--until`, `compact` and scripts run again. The values were empty, `?`, 150 KB long, or held commas, quotes, line breaks or U+FEFF. Each publication's counts, and `show --csv` with and without `--missing`, agreed with a separate model, and `verify` passed.
- 40 rounds of killing a run and a `compact` while readers ran, and then three runs of the same script at once. The view came out the same as an undisturbed run's.
- Each file of a store lost, cut or changed. Symbolic and hard links, logs from a backup or a copy, and a store inside another.
- `show` piped into `run`, full and closed outputs, CRLF, bad UTF-8, the largest ticks, 40 optional sources, and views of 300,000 rows.

### Bugs, worst first
**1. A run's memory grows with all the rows that it publishes: 1.75 GB for a view of 100,000 rows.** There are 100,000 orders for 20 items, and 5,000 times an item moves to another depot.

    printf 'orders order item\nstock? item depot\nshipments? shipment order\n' > chase.schema
    awk 'BEGIN {
      for (i = 0; i < 20; i++) print "0 insert stock:1 item" i, "depot0"
      for (o = 0; o < 100000; o++) print "1 insert orders:1 o" o, "item" o % 20
      for (o = 0; o < 80000; o++) print "2 insert shipments:1 s" o, "o" o
      for (k = 0; k < 5000; k++) {
        print 3 + k, "delete stock:" k + 2, "item" k % 20, "depot" int(k / 20)
        print 3 + k, "insert stock:" k + 2, "item" k % 20, "depot" int(k / 20) + 1
      } }' > moves.script
    tmp/main init tmp/moves chase.schema && tmp/main run tmp/moves moves.script

- Right: a few hundred MB. README.md says that "memory follows the script, the tables and the view for any shape of schema", and two tickets asked for that. The script is 6 MB, the finished store is 7 MB, and the view never passes 100,000 rows. With `--commit-every 100`, the same run takes 272 MB and about the same time.
- Seen: 1,752 MB at the peak, and 967 MB with half the moves. The view is right. With all three sources required, and 50,000 orders that have all shipped, it's 887 MB against 121 MB.

**2. `verify` takes a minute and a half on a store that a run builds in just over a second.** The orders that have shipped are for an item that's sold out, so the view is empty.

    awk 'BEGIN {
      for (o = 0; o < 300000; o++) print "0 insert orders:1 o" o, "item" o % 20
      for (o = 0; o < 30000; o++) print "1 insert orders:2 p" o, "soldout"
      for (o = 0; o < 30000; o++) print "2 insert shipments:1 s" o, "p" o
      for (i = 0; i < 20; i++) for (d = 0; d < 1000; d++) print "3 insert stock:1 item" i, "depot" d
      }' > soldout.script
    tmp/main init tmp/soldout examples/trading.schema && tmp/main run tmp/soldout soldout.script
    tmp/main verify tmp/soldout

- Right: a second or so. The run takes 1.3 s, and without the shipments `verify` takes 0.2 s. README.md says that time follows the ruled-out matches only for a ring or for many small changes, and this is neither.
- Seen: the right answer after 87 s, and after 99 s on a second try.

**3. `init` overwrites a file that isn't its own, and exits 0.** This takes an unlucky name, so it's minor.
- `mkdir -p u/view; echo mine > u/view/head; tmp/main init u examples/trading.schema` replaces `mine` with a log's head.
- Make a store `db` from the lines `view k a` and `other k b`, and run `0 insert other:1 1 2`. Then `init db/sources examples/trading.schema` succeeds, and `status db` exits 3 from then on, with "db/sources/view is damaged".
- Right: refuse both, and change nothing. Rule 7 of NOTES.md says that a command changes no store but the one that it opened.

### For the owner to decide
README.md or NOTES.md names the first four as limits. I saw each happen, and each could hurt.
- **A script that's cut between two rows of one change makes half the change, for good.** Cut after `1 delete stock:2 bolt Hull` and before `1 insert stock:2 bolt Leeds`, the run exits 0 and bolts have no depot. The whole script is then refused, with "stock:2 was already made, with other rows".
- **A spreadsheet may run a value from the CSV.** An order named `=1+1` is written as it is, as the ticket asks. But the values come from the subsidiaries, so whoever can name an order can put a formula in your spreadsheet.
- **An empty value may look like a gap.** An order whose shipment is `''` is `o3,nut,,""`, so a filter on blanks may list it as unshipped. `--missing shipments` rightly leaves it out.
- **`show` prints a view from a copy that went another way,** with exit 0, and with an order that this store's sources never had. `status` exits 3.
- **Each `restart` takes time for the whole view.** 500 of them on a view of 300,000 rows took 59 s, with nothing left to apply. README.md's costs mention only the unapplied notices.
- **A lone carriage return doesn't end a line, and isn't refused.** The script `# new order\r0 insert orders:2 a b\r\n` is all one comment, so it does nothing and exits 0. The schema `orders order item\rshipments shipment ord\r` makes one source with five columns.
