# Reviews

## 2027-01-08, at c2f8f39
I found no wrong view, no wrong CSV and no lost change. There are two bugs of cost, and a small one in `init`.

### What I tried
- About 1,850 random schemas of up to six sources, required and optional, with delays, resends, restarts, `--until`, `compact` and scripts run again. The values were empty, `?`, 150 KB long, or held commas, quotes, line breaks or U+FEFF. Each publication's counts, and `show --csv` with and without `--missing`, agreed with a separate model, and `verify` passed.
- 40 rounds of killing a run and a `compact` while readers ran, and then three runs of the same script at once. The view came out the same as an undisturbed run's.
- Each file of a store lost, cut or changed. Symbolic and hard links, logs from a backup or a copy, and a store inside another.
- `show` piped into `run`, full and closed outputs, CRLF, bad UTF-8, the largest ticks, 40 optional sources, and views of 300,000 rows.

### Bugs, worst first
**1. A run's memory grows with all the rows that it publishes: 1.75 GB for a view of 100,000 rows.** There are 100,000 orders for 20 items, and 5,000 times an item moves to another depot.

    printf 'orders order item\nstock? item depot\nshipments? shipment order\n' > chase.schema
    awk 'BEGIN {
      for (i = 0; i < 20; i++) print "0 insert stock:1 item" i, "depot0"
      for (o = 0; o < 100000; o++) print "1 insert orders:1 o" o, "item" o % 20
      for (o = 0; o < 80000; o++) print "2 insert shipments:1 s" o, "o" o
      for (k = 0; k < 5000; k++) {
        print 3 + k, "delete stock:" k + 2, "item" k % 20, "depot" int(k / 20)
        print 3 + k, "insert stock:" k + 2, "item" k % 20, "depot" int(k / 20) + 1
      } }' > moves.script
    tmp/main init tmp/moves chase.schema && tmp/main run tmp/moves moves.script

- Right: a few hundred MB. README.md says that "memory follows the script, the tables and the view for any shape of schema", and two tickets asked for that. The script is 6 MB, the finished store is 7 MB, and the view never passes 100,000 rows. With `--commit-every 100`, the same run takes 272 MB and about the same time.
- Seen: 1,752 MB at the peak, and 967 MB with half the moves. The view is right. With all three sources required, and 50,000 orders that have all shipped, it's 887 MB against 121 MB.

**2. `verify` takes a minute and a half on a store that a run builds in just over a second.** The orders that have shipped are for an item that's sold out, so the view is empty.

    awk 'BEGIN {
      for (o = 0; o < 300000; o++) print "0 insert orders:1 o" o, "item" o % 20
      for (o = 0; o < 30000; o++) print "1 insert orders:2 p" o, "soldout"
      for (o = 0; o < 30000; o++) print "2 insert shipments:1 s" o, "p" o
      for (i = 0; i < 20; i++) for (d = 0; d < 1000; d++) print "3 insert stock:1 item" i, "depot" d
      }' > soldout.script
    tmp/main init tmp/soldout examples/trading.schema && tmp/main run tmp/soldout soldout.script
    tmp/main verify tmp/soldout

- Right: a second or so. The run takes 1.3 s, and without the shipments `verify` takes 0.2 s. README.md says that time follows the ruled-out matches only for a ring or for many small changes, and this is neither.
- Seen: the right answer after 87 s, and after 99 s on a second try.

**3. `init` overwrites a file that isn't its own, and exits 0.** This takes an unlucky name, so it's minor.
- `mkdir -p u/view; echo mine > u/view/head; tmp/main init u examples/trading.schema` replaces `mine` with a log's head.
- Make a store `db` from the lines `view k a` and `other k b`, and run `0 insert other:1 1 2`. Then `init db/sources examples/trading.schema` succeeds, and `status db` exits 3 from then on, with "db/sources/view is damaged".
- Right: refuse both, and change nothing. Rule 7 of NOTES.md says that a command changes no store but the one that it opened.

### For the owner to decide
README.md or NOTES.md names the first four as limits. I saw each happen, and each could hurt.
- **A script that's cut between two rows of one change makes half the change, for good.** Cut after `1 delete stock:2 bolt Hull` and before `1 insert stock:2 bolt Leeds`, the run exits 0 and bolts have no depot. The whole script is then refused, with "stock:2 was already made, with other rows".
- **A spreadsheet may run a value from the CSV.** An order named `=1+1` is written as it is, as the ticket asks. But the values come from the subsidiaries, so whoever can name an order can put a formula in your spreadsheet.
- **An empty value may look like a gap.** An order whose shipment is `''` is `o3,nut,,""`, so a filter on blanks may list it as unshipped. `--missing shipments` rightly leaves it out.
- **`show` prints a view from a copy that went another way,** with exit 0, and with an order that this store's sources never had. `status` exits 3.
- **Each `restart` takes time for the whole view.** 500 of them on a view of 300,000 rows took 59 s, with nothing left to apply. README.md's costs mention only the unapplied notices.
- **A lone carriage return doesn't end a line, and isn't refused.** The script `# new order\r0 insert orders:2 a b\r\n` is all one comment, so it does nothing and exits 0. The schema `orders order item\rshipments shipment ord\r` makes one source with five columns.

## 2027-01-08, a second look, at d5568ba
I found no wrong view and no wrong CSV. There are two more bugs: a run that doesn't stop when a log is overwritten, and one of cost. The code hasn't changed since the review above, so its three are still open.

### What I tried
- 400 random stores made by builds of seven earlier commits, back to before there were ids, and passed through up to three of them, some lagging or compacted. This build opened and carried on each one, and its view agreed with a separate model.
- `--trace` on 383 random schemas. The rows of each change and publication, and the ticks at which notices first arrived, agreed with the model. No correction undid anything from outside its two positions. `init` rightly refused 517 other schemas.
- Every character but NUL as a value, through `show`, a script and `show --csv`. Odd numbers, escapes, paths and options, and closed standard streams.
- Files cut, removed or overwritten while a run was going, backups taken during one, and a limit on the size of files.
- A log of 4.5 GB, 300 sources, tables of 62 columns, 200,000 notices in reverse order, and tables that share two columns.

### Bugs, worst first
**4. A run carries on and exits 0 after a source's records are cut or overwritten, and the changes that it then prints can't be read back.** Here the pipe holds the run up at about change 850 of 5,000, while the file is emptied.

    tmp/main init tmp/cut examples/trading.schema
    awk 'BEGIN { for (o = 1; o <= 5000; o++) print o, "insert orders:" o, "o" o, "bolt" }' > orders.script
    { tmp/main run tmp/cut orders.script --commit-every 100; echo "exit $?"; } |
      { sleep 2; : > tmp/cut/sources/orders/records.0; tail -n 2; }

- Right: stop at the next commit. NOTES.md says that "a writer whose logs are removed or overwritten stops at its next commit, with exit 2". README.md only excepts a copy in the middle of a commit, and this is between two.
- Seen: about 4,150 more publications, up to `orders:5000`, and `exit 0`. Then `status`, `run` and `show --source orders` exit 3, with "its checksum is wrong". So the damage is reported, but only by the next command, and a job that trusts the exit code would throw its script away.
- It's the same if a backup's `records.0` is copied over that file, or if `sources/stock/records.0`, which this script doesn't add to, is overwritten or removed. The run does stop if the source's whole folder is put back.

**5. One change takes a minute and a half, or under two seconds if two lines of the schema are swapped.** Each customer orders one item and has a contract for another, so the view is empty. The stock is loaded last.

    printf '%s\n' 'orders order customer item' 'customers customer region' \
      'contracts customer item' 'stock item depot' > contracts.schema
    awk 'BEGIN {
      for (o = 0; o < 300000; o++) print "0 insert orders:1 o" o, "c" o % 1000, "item" o % 20
      for (c = 0; c < 1000; c++) print "1 insert customers:1 c" c, "north"
      for (c = 0; c < 1000; c++) print "2 insert contracts:1 c" c, "item" (c + 1) % 20
      for (i = 0; i < 20; i++) for (d = 0; d < 1000; d++) print "3 insert stock:1 item" i, "depot" d
      }' > contracts.script
    tmp/main init tmp/contracts contracts.schema && tmp/main run tmp/contracts contracts.script

- Right: a second or two. With `contracts` declared before `customers` it takes 1.6 s, and `verify` takes 0.3 s. README.md says that time follows the ruled-out matches only for a ring or for many small changes. Here each table is one change, and `orders` has every shared column, so there's no ring.
- Seen: the right view after 88 s, and after 91 s on a second try. With `invoices invoice order customer` in place of `customers`, and 100,000 orders with an invoice each, it took 44 s.

### For the owner to decide
- **A second `--missing` replaces the first, with no warning.** `show --missing shipments --missing stock` lists just the rows with no stock, so it has orders that have shipped, and lacks unshipped ones that are in stock. It could be refused. A second `--source` does the same.
- **A backup that's taken during a run may be damaged.** Of 195 taken by `tar`, 8 gave a store on which `status` exits 3. `tar` warned each time that a file had changed, but it also did for 26 good ones. NOTES.md says that a store can be copied whole, and nothing says to wait for the run.
- **A shell's quoting changes ordinary values in silence.** `0 insert orders:1 O'Neil's C:\depot` stores `ONeils` and `C:depot`, with exit 0. That's as README.md says, but whatever writes a subsidiary's script has to quote every value.
- **Each `resend` takes time for its whole change,** even one that's long since applied. 2,000 of them for a change of 100,000 rows took 11 s.
