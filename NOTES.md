# Notes

## Rules that must always hold
1. Every published view is the exact join of the sources at the positions in its stamp.
2. A reply is corrected for the changes that it includes and the view hasn't applied, and for no others.
3. No notice is applied twice or skipped, however often it arrives and whenever headquarters restarts.
4. Once I'm told of a view, by any command, no crash takes it back, and no crash leaves a view that's ahead of a source.
5. When the sources go quiet, the view catches up with all of them.
6. A damaged file is reported, and never read as an older or a different view. That includes one that's lost, or that belongs to another store.
7. A command changes no store but the one that it opened.
8. A script that's refused changes nothing.
9. A source never loses a change from a finished commit without my being told, unless I put back the view as well.
10. Every published view has each row of the required sources' join: for each optional source, either with all its matches at the stamp or once with a gap, never both and never neither.
11. A missing value is never taken for a value, nor a value for a missing one. So in the CSV, an empty value is `""` in every column, and only a missing one is an empty field.
12. The CSV has exactly the rows that `show` has at that stamp, and no value ever spills into another column or row.
13. A run never tells me of a publication after its logs were cut or removed between two commits.
14. `init` never replaces a file of mine or of another store.

## Other rules
- Tables and the view are sets, so two shipments that are otherwise alike need a column that tells them apart.
- The view keeps every column, in the order of declaration. It's the natural inner join of the required sources, wherever they're declared, which is then joined with each optional source in the schema's order.
- An optional source's shared columns are those that a required source or an earlier optional one has, and the rest are its own. A row that it has no match for is kept once, with its own columns missing. A missing value matches nothing, and an optional source's row that matches nothing isn't in the view.
- A gap comes or goes in the same publication as the match that it stands in for, and a publication's rows are just the difference between the two views.
- A `?` right after a source's name makes it optional, even inside quotes, and is no part of the name anywhere else. `init` refuses a schema with no required source, or with an optional one that has no shared column or none of its own, and gives the line and name of the first such source. Any other mistake in the schema is reported before those.
- Outside the CSV, a missing value prints as a bare `?`. It sorts before every value. The text `?` prints as `'?'`, and in a script `?` is only ever that text.
- `show --missing NAME` keeps the rows in which that optional source's own columns are missing, even if that's because an earlier source's are. An unknown or required name is refused, and with `--source` it's a wrong command line.
- Giving `--missing` or `--source` twice is a wrong command line, even with the same name. Any other option may be repeated, and its last value counts.
- In the CSV, the first column's name is also quoted if it begins with U+FEFF, which would be a byte order mark, or if it's empty and the only one, which would leave a blank line for a reader to skip. Any other empty name is an empty field.
- `show --csv` writes the stamp once nothing can be refused, and before the CSV, so it's there even if the output is closed or full. It's no error if standard error can't be written.
- Notices of one source that are waiting together are applied together, so a stamp may skip numbers.
- Values are text, and match only if they're the same bytes. An empty value is a value like any other, and no value can hold a NUL.
- A source's name has only a to z, 0 to 9 and _. Required sources that share no column are joined as a cross product.
- A schema can't be changed, even by a `?`. `init` with the same one again succeeds and keeps the data.
- A script is checked whole before it's played, and before the store is tidied up after a crash. Inserting a row that's there, deleting one that isn't, naming a row twice in a change, skipping a number, and repeating a number with other rows are all mistakes.
- Headquarters next asks the source whose question has the most keys, and the schema's order breaks ties. But a source waits while another has all of its columns that are known so far, and more, so one that shares no column with those already asked comes last. Once a change's join passes about 2 MB, a question's keys come from the join so far or from one reply, and not from all of them together.
- That order is among the required sources, and any optional one whose own column the change's rows already have a value in. The other optional sources are asked afterward, in the schema's order. A change to an optional source begins with a question to that source itself, which only counts its rows for each key, so that source's delays hold the change up too.
- Ticks aren't real time. Each run begins at tick 0 with no delays, and within a tick the script's lines come before any message arrives.
- A restart drops the question or reply that's in transit, so a change's questions begin again. If restarts keep coming faster than those are answered, the view waits until they stop.
- A run prints its lines only after the commit that makes them durable. A crash may leave more saved than was printed, and never less.
- A run also commits once 16 MB of records and lines are waiting, whatever `--commit-every` says.
- Only the latest view can be read. Earlier ones are only seen in what a run prints.
- `init`, `run` and `compact` wait for each other. The other commands never wait for them, and see what has been committed.
- A store that has lost its `schema` file is damaged, and `init` won't replace the file. If its logs are all empty, it counts as an `init` that didn't finish, and so as no store.
- In a folder with no store, `init` only replaces the head of an unused log that was made for that same place, as an `init` that didn't finish leaves. Any other file with a head's name is refused, with exit 1 and that name, before anything is made or changed. Damage is reported first, so a `schema` of mine gives exit 3, as does a `records.N` that isn't empty. An empty `records.0` is kept, and becomes the log's.
- A head from before there were ids doesn't say its place. `init` only replaces one if the folder has a `sources` that's neither a log nor a store. So one that an `init` of that time left before it made `sources` has to be removed by hand.
- Each store has a random id, and a log only counts in the store and the place that it was made for. A store can be copied or moved whole, and a copy may be made of hard links.
- A command stays with the store that it opened, even if that's moved or another takes its name.
- If a log's head is changed or removed between two commits, or its records are removed or change in length, a writer stops at the next commit, with exit 2 and that log's name, and prints none of that commit's lines. That goes for every log, even one that it doesn't add to.
- A store's own path may be a symbolic link, but a file or folder inside it may not.
- Copies of a store share its id. A source is damaged if it doesn't begin with the changes that it had at the last finished commit, whether or not the view has applied them.
- What a crash leaves is never damage. Nor is a whole store, or just its view, put back from its own backup. An older view is exact at its stamp, and the next run catches it up.
- A source's changes that the view's head doesn't show are only guarded from the next `run` or `compact` on. That's after a crash in a commit, after the view is put back, and in a store last written by a version that only saved that head with a publication.
- `show` doesn't check the view against the sources. So if the view's log came from a copy that went another way, it prints rows that these sources never had, with exit 0. `status` and `verify` report it.
- A store from before there were ids never gets one, so `show` can't tell its view from that of another such store of the same shape. Until its first `run` or `compact`, `status` and `show` also accept a source from such a store. That first one joins the sources afresh and refuses a view that differs, and from then on its sources are checked as a copy's are.
- A command only reports damage in the files that it reads, so `show` still prints the view if a source is damaged. Nothing is repaired.
