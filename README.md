# viewkeeper

viewkeeper keeps one joined view of tables that belong to separate sources and keep changing. A trading house might use it to see its orders, stock and shipments together, when each belongs to a different subsidiary.

When a source announces a change, headquarters asks the other sources for the matching rows. Their tables may change while the question is in transit, so headquarters corrects each reply by undoing the changes that the view hasn't applied yet. It then publishes the view with a *stamp*, such as `orders:1 stock:2`, which says how many of each source's changes the view includes. That number is the source's *position*.

The sources are simulated on one machine. You write a *schema* that declares their tables, and a *script* that gives their changes and the delays of their messages. The view and the sources are saved in a folder, which is called a *store*.

Before you trust it with real data, read [Limits that could hurt you](#limits-that-could-hurt-you).

## Try it
Run `stet build` in this folder, which makes tmp/main. These commands then make a store, play a script on it, print the view and check it.

    $ tmp/main init tmp/db examples/trading.schema
    $ tmp/main run tmp/db examples/intrusion.script
    0 published orders:0 stock:1 shipments:0 (+0 -0)
    0 published orders:0 stock:1 shipments:1 (+0 -0)
    15 published orders:1 stock:1 shipments:1 (+1 -0)
    15 published orders:1 stock:2 shipments:1 (+1 -1)
    $ tmp/main show tmp/db
    # orders:1 stock:2 shipments:1
    order item depot shipment
    o1 bolt Hull s1
    $ tmp/main verify tmp/db
    the view is the exact join at orders:1 stock:2 shipments:1

Each line of a run gives the time in *ticks*, the new stamp, and how many rows came and went. In this script the bolts move from Leeds to Hull while a question about them is in transit. If you add `--trace` to the first run on a new store, you can see the reply from `stock:2` being corrected back to `stock:1`.

## Commands
| Command | What it does |
|-|-|
| `init STORE SCHEMA` | It makes a store in a folder, unless it would have to replace a file of yours or of another store. |
| `run STORE [SCRIPT]` | It plays a script until the view has caught up, and reads standard input if the script is `-`. With no script, it only catches up. |
| `show STORE` | It prints the view's stamp, its columns and its sorted rows. |
| `status STORE` | It prints how far the view is behind each source. |
| `verify STORE` | It joins the sources afresh at the view's stamp, and compares that with the view. |
| `compact STORE` | It replaces the view's log with a snapshot. A run does this too, when the log has doubled. |

| Option | What it does |
|-|-|
| `run --trace` | It prints every message and row. |
| `run --until TICK` | It stops the run after that tick. |
| `run --commit-every N` | It commits, which saves the work so far, after N changes and publications. The default is 10,000. A run also commits once 16 MB of records and lines are waiting. |
| `show --missing NAME` | It keeps just the rows that an optional source has no match for. |
| `show --source NAME` | It prints that source's table instead of the view. |
| `show --csv` | It prints CSV. |

You may give only one of `--missing` and `--source`, and only once. Any other option may be repeated, and its last value counts.

A run prints its lines only after the commit that saves them. So a crash may leave more saved than was printed, but never less.

The exit code is 1 if a schema, a script or a request is refused. It's 2 for a wrong command line or a file that can't be read or written, and 3 if the store is damaged. A closed output pipe ends a command quietly, with 141.

## Schemas and scripts
Both are made of lines of words, with a shell's quotes and `#` comments. A schema has a line for each source, which gives its name and then its columns. Columns of the same name are joined, as in [examples/trading.schema](examples/trading.schema).

Each line of a script begins with a tick, and the ticks never go backward. [examples/intrusion.script](examples/intrusion.script) is a short one. There are four kinds of line.

| Line | Meaning |
|-|-|
| `12 insert stock:2 bolt Hull` | Stock's change number 2 inserts this row, and stock sends a notice of it. You write a `delete` in the same way. Adjacent lines with the same tick and number are one change. |
| `10 delay stock question 5` | From now on, a `question` to stock takes 5 ticks. You can also delay its `reply` or its `notice`. If you shorten a delay, later messages overtake earlier ones. |
| `20 resend stock:2` | Stock sends that notice again. |
| `30 restart` | Headquarters forgets everything, and reads the view from disk. The messages in transit are dropped, and the sources send the notices after its stamp again. A notice that was on its way arrives no later than it would have. |

A script that isn't empty has to end with a newline, whatever its last line holds. That way, one that's cut off in the middle of a line is refused.

Each source numbers its changes from 1, and a later script carries on from there. Changes that were already made are skipped, so **after a crash, run the same script again.**

## Optional sources, and a list to chase
A `?` right after a name in the schema makes that source optional, so that an order is in the view before it has stock or a shipment. This example lists the orders that haven't shipped.

    $ cat examples/chase.schema
    # A ? makes a source optional, so an order is in the view before it has stock or a shipment.
    orders       order item
    stock?       item depot
    shipments?   shipment order
    deliveries?  shipment day
    $ tmp/main init tmp/chase examples/chase.schema
    $ tmp/main run tmp/chase examples/chase.script
    0 published orders:1 stock:0 shipments:0 deliveries:0 (+3 -0)
    1 published orders:1 stock:1 shipments:0 deliveries:0 (+2 -2)
    2 published orders:1 stock:1 shipments:1 deliveries:0 (+1 -1)
    3 published orders:1 stock:1 shipments:1 deliveries:1 (+1 -1)
    $ tmp/main show tmp/chase --missing shipments
    # orders:1 stock:1 shipments:1 deliveries:1
    order item depot shipment day
    o1 bolt Hull ? ?
    o2 nut ? ? ?

The required sources are joined first, wherever they're declared, and then each optional one in the schema's order. An optional source's *shared* columns are those that a required source or an earlier optional one has, and the rest are its *own*. It needs at least one of each.

A row that an optional source has no match for is kept once, with a *gap*, which means that the source's own columns are missing. A gap closes or opens in the same publication as its match comes or goes. An optional source's row that matches nothing isn't in the view.

A missing value matches nothing, sorts first and prints as a bare `?`. The text `?` prints as `'?'`, and in a script a `?` is always that text.

## CSV for a spreadsheet
`show --csv` prints the same columns and rows as `show`, alone or with `--missing` or `--source`. The stamp goes to standard error.

    $ tmp/main show tmp/chase --missing shipments --csv > tmp/chase.csv
    # orders:1 stock:1 shipments:1 deliveries:1
    $ cat tmp/chase.csv
    order,item,depot,shipment,day
    o1,bolt,Hull,,
    o2,nut,,,

A name or a value is written as it is, unless it holds a comma, a double quote, a carriage return or a line feed. Then it goes in double quotes, with its own doubled, so `3" bolt` is `"3"" bolt"`. A missing value is an empty field, and an empty value is `""`. The text is UTF-8 with no byte order mark, and each line ends with a line feed.

## Limits that could hurt you
In a schema or a script:
- **Whatever writes a script has to quote its values,** as it would for a shell. Without quotes, `O'Neil's C:\depot` is stored as `ONeils` and `C:depot`, with no warning. Write `"O'Neil's" 'C:\depot'` instead.
- **A lone carriage return doesn't end a line,** and isn't refused. Only a line feed ends one, with or without a carriage return before it. So whatever follows a comment and a lone carriage return is part of that comment, and two lines of a schema become one source.
- **A script that's cut off just after a newline looks whole,** so the lines before the cut are played. If the cut falls among the rows of one change, that change is made for good with just the earlier rows, and the whole script is then refused.

In a spreadsheet:
- **A value may be run as a formula** if it begins with `=`, and `007` may be read as 7, since nothing in the CSV is escaped for the spreadsheet's sake. Import the columns as text to prevent that.
- **An empty value may look like a gap,** since a spreadsheet may show both as blank. Use `--missing` to list the gaps.

In a store's files:
- **A backup that's taken during a run may be damaged,** so take it when no run is going.
- **A run may go on and exit 0 after its files are damaged,** if the damage keeps a log's length, or if the store is cut or copied over in the middle of a commit. The damage isn't seen until the next command.
- **Lost changes aren't reported if the view is put back too.** Putting back the view and a source from a backup just gives you an older store.
- **`show` doesn't check the view against the sources.** If the view's log came from a copy of the store that went on to other changes, `show` prints rows that these sources never had, and exits 0. `status` and `verify` report it.

In a large job:
- **Memory grows with the script and the sources' history.** A run holds both of them, as well as the view, and the sources' logs are never trimmed. The next section has some sizes, and lists what's slow.

## What it costs
These figures were measured by hand, so take them as a rough guide.

| Job | Time | Memory |
|-|-|-|
| A run of 1.2 million lines, which leaves a view of 330,000 rows | 11 seconds | 1 GB |
| `verify` on that store | 2 seconds | 750 MB |
| `show` on that store, with or without `--csv` | half a second | 90 MB |
| A run of 100,000 orders, 80,000 shipments and 10,000 changes to the stock | 2.5 seconds | 220 MB |

For any shape of schema, a run's memory follows its script, the sources and the view. It holds only about 2 MB of the matches that another source rules out, and about 16 MB of publications that are waiting for a commit. Moving an item to another depot adds about 450 bytes of script and history. So a view of 100,000 rows that takes 270 MB would pass 400 MB after about 290,000 moves.

Making sources optional takes little more memory, but up to about twice the time, since more rows are published. A large load takes about the same time in any order of the schema's lines.

These can be slow:
- **A ring** of shared columns makes a change take time for matches that another source rules out. There's a ring when shipments name both an order and a depot, and stock links depots to the orders' items. An optional source that has all of a ring's columns doesn't break the ring.
- **Many small changes** that are applied one by one each ask for their own matches, even those that another source rules out.
- **A large publication** takes time for all its rows, even if the next one takes them back. It took about two minutes to make 5,000 moves of an item with 5,000 orders.
- **A `restart`** takes time for the whole view, and for all the notices that it hasn't applied. It took a minute to make 500 of them on a view of 300,000 rows.
- **A `resend`** takes time for its whole change, even one that's been applied.
- **A long history** slows every command but `init` and `show`, since they read all the changes that the sources ever made. `show --source` reads those of one source.
- **`verify`** has a join of its own, which can take time for ruled-out matches even with no ring. It took a minute and a half on 300,000 unshipped orders with 1,000 depots each, and 30,000 shipped ones that were out of stock. The first `run` or `compact` on a store that was made before stores had ids does the same check, once.

## What's proved
`stet prove` proves these of the code. They hold for any schema, script and delays, and for messages that arrive in any order and any number of times. A view is *exact* if it's the join of the sources at its stamp, gaps included, as src/truth.stet defines.
- **Exact views.** A new store's view is exact. If a run starts from an exact view, every view that it publishes or adds to the log is exact too.
- **Gaps.** An exact view keeps every row of the required sources' join, and every match for it. A value is only missing where an optional source has no match at the stamp, so no row has both a match and a gap. How a missing value is sorted, and printed outside the CSV, is only tested.
- **Corrections.** In a run that starts from an exact view, a correction undoes just what happened to the rows in question between the view's position and the reply's.
- **No notice twice.** Each publication moves one source's position forward from just where it was, and a log is only read back in that order. That's checked at run time on every publication, along with whether its rows fit the view.
- **Restarts.** The records that a run adds to the logs, snapshots included, lead back to just the view that it published and the changes that the sources made. After a start or a restart, the notices in transit are just those after the view's stamp.
- **CSV.** The CSV of a list of rows reads back as the columns' names and then just those rows, in order, with each value in its own column. Among the rows, only a missing value is an empty field. That's by the reader in src/proofs/csv_lines.stet, and a spreadsheet's may differ. It's only tested that `show` picks the same rows with `--csv` as without, and that quotes are used just where this page says.
- **Printing.** A run prints only after a commit has returned. That the commit covers all that's printed is only tested.
- **Lost changes.** Each commit notes with the view how far each source's log has got. Noticing from that note that a source lost a change is only tested.

**Nothing is proved about the files.** The proofs are about the records and notes in memory, and that each record decodes as it was encoded. It's only tested that a commit gets them to disk, and that the next command finds them there.

Nor is it proved that a run gets anywhere: that a script's lines are carried out, that anything is published or committed, or that no failed check stops it.

## What's checked at run time
- A command checks the checksum of each file that it reads. It also checks that each log is this store's and in its own place, that each record fits those before it, and that the view's rows have the schema's width.
- `run`, `compact`, `status` and `verify` check that no source is behind the view, and that each begins with the changes that it had at the last finished commit, whether or not the view has applied them. So a source that's put back from a backup is reported if it lost a change. The check is by size and CRC-32C, which catches a mix-up but not a forgery.
- Before each commit or compaction, a writer checks that every log has the head that it left, and records of the length that it left.
- A script's `restart` checks that it read back the view that was just saved.

## What's only tested
`stet test --thorough --scripts` runs these tests.
- **Progress and output.** A script's changes and restarts happen, the view catches up, and what's printed is what was published. Random scripts on twelve shapes of join, five with optional sources, are compared with a slow model at every correction and publication, and so is what the commands print for them.
- **Crashes.** A commit is durable, as is whatever a command finds, and no crash leaves the view ahead of a source. The tests put a kill, a power cut or a disk fault at the file operations of `init`, `run` and `compact`. Their runs commit at several intervals, start from an empty, a lagging or a compacted store, and compact on their own.
- **Interference.** Commands can run at the same time, and a store can be moved or replaced during a command, or copied by hard links. A run stops if a log's file is removed, cut or added to between two commits.
- **Damage.** Damage is reported, whether it's to any byte of a small log, or a file of a store that's lost, cut or changed. So are files from another store, another source or a copy, and logs from a backup that lose a change.
- **Other people's files.** `init` changes no file that was there, among stores inside each other and files of the user's, even one that comes while it's at work.
- **Input and commands.** Schemas and scripts are read as this page says, and a refused script changes no file, wherever it's cut. `verify`, `show --missing` and this page's examples give the right answers.
- **Memory.** `run` and `verify` fit in little memory when two of the tables match in many ways, in each shape of required sources and whichever is loaded last. A run's memory doesn't grow with messages that are sent again behind a slow link, with an optional source's matches for rows that a required one rules out, or with all that it publishes or traces.
- **Time.** With no ring, a run finishes every row that a large join begins, on random schemas of up to eight sources. A load of 300,000 orders is played under a time limit.
- **Large inputs.** The scripts in test/ play 50,000 to 300,000 orders through the built program. They compare its views, its gaps and its CSV with those that awk works out, even after a long run is killed.
