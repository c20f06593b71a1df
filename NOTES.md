# Notes

## Rules that must always hold
1. Every published view is the exact join of the sources at the positions in its stamp.
2. A reply is corrected for the changes that it includes and the view hasn't applied, and for no others.
3. No notice is applied twice or skipped, however often it arrives and whenever headquarters restarts.
4. Once I'm told of a view, by any command, no crash takes it back, and no crash leaves a view that's ahead of a source.
5. When the sources go quiet, the view catches up with all of them.
6. A damaged file is reported, and never read as an older or a different view. That includes one that's lost, or that belongs to another store.
7. A command changes no store but the one that it opened.
8. A script that's refused changes nothing.
9. A source never loses a change from a finished commit without my being told, unless I put back the view as well.
10. Every published view has each row of the required sources' join: for each optional source, either with all its matches at the stamp or once with a gap, never both and never neither.
11. A missing value is never taken for a value, nor a value for a missing one. So in the CSV, an empty value is `""` in every column, and only a missing one is an empty field.
12. The CSV has exactly the rows that `show` has at that stamp, and no value ever spills into another column or row.
13. A run never tells me of a publication after its logs were cut or removed between two commits. If any log's head is changed or removed, or its records are removed or change in length, a writer stops at its next commit with exit 2 and that log's name, and prints none of that commit's lines.
14. `init` never replaces a file of mine or of another store. In a folder with no store, it only replaces the head of an unused log that an unfinished `init` made for that same place, and it keeps an empty `records.0` as the log's. It refuses any other file with a head's name, with exit 1 and that name, before it makes or changes anything.

## Other rules
### Schemas and scripts
- Tables and the view are sets, so two shipments that are otherwise alike need a column that tells them apart.
- Values are text, and match only if they're the same bytes. An empty value is a value like any other, and no value can hold a NUL.
- The view keeps every column, in the order of declaration. Required sources that share no column are joined as a cross product.
- A source's name has only a to z, 0 to 9 and _. A `?` after it counts even inside quotes, and is no part of the name anywhere else.
- `init` refuses a schema with no required source, or with an optional one that lacks a shared or an own column, and gives the line and name of the first such source. Any other mistake in the schema is reported before those.
- A schema can't be changed, even by a `?`. `init` with the same one again succeeds and keeps the data.
- A script is checked whole before it's played, and before the store is tidied up after a crash. Inserting a row that's there, deleting one that isn't, naming a row twice in a change, skipping a number, and repeating a number with other rows are all mistakes.

### Runs
- Ticks aren't real time. Each run begins at tick 0 with no delays, and within a tick the script's lines come before any message arrives.
- Notices of one source that are waiting together are applied together, so a stamp may skip numbers. A publication's rows are just the difference between the two views.
- Headquarters first asks the required sources, and any optional one whose own column the change's rows already have a value in. Of those, it next asks the one whose question has the most keys, and the schema's order breaks ties. But a source waits while another has all of its columns that are known so far, and more, so one with no known column goes last of them. The other optional sources follow, in the schema's order.
- Once a change's join passes about 2 MB, a question's keys come from the join so far or from one reply, and not from all of them together.
- A change to an optional source begins with a question to that source itself, which counts its rows for each key that changed. The counts are corrected like any reply, and that source's delays hold the change up too.
- A restart makes a change's questions begin again. If restarts keep coming faster than those are answered, the view waits until they stop.

### Showing
- Only the latest view can be read. Earlier ones are only seen in what a run prints.
- `show --missing NAME` keeps a row even if that source's columns are only missing because an earlier source's are. An unknown or required name is refused. A second `--missing` or `--source` is a wrong command line, even with the same name.
- In the CSV, the first column's name is also quoted if it begins with U+FEFF, which would be a byte order mark, or if it's empty and the only one, which would leave a blank line for a reader to skip. Any other empty name is an empty field.
- `show --csv` writes the stamp once nothing can be refused, and before the CSV, so it's there even if the output is closed or full. It's no error if standard error can't be written.

### Stores
- `init`, `run` and `compact` wait for each other. The other commands never wait for them, and see what has been committed.
- Each store has a random id, which its logs carry and its copies share. A store can be moved or copied whole, even by hard links. A command stays with the store that it opened, even if that's moved or another takes its name.
- A store's own path may be a symbolic link, but a file or folder inside it may not.
- A command only reports damage in the files that it reads, so `show` still prints the view if a source is damaged. Nothing is repaired.
- A store that has lost its `schema` file is damaged, unless its logs are all empty, which counts as an `init` that didn't finish and so as no store. `init` reports damage before a file in its way, so a `schema` of mine gives exit 3, as does a `records.N` that isn't empty.
- What a crash leaves is never damage. Nor is a whole store, or just its view, put back from its own backup. An older view is exact at its stamp, and the next run catches it up.
- A source's changes that the view's head doesn't show are only guarded from the next `run` or `compact` on. That's after a crash in a commit, after the view is put back, and in a store last written by a version that only saved that head with a publication.
- A store from before there were ids never gets one, so `show` can't tell its view from that of another such store of the same shape. Until its first `run` or `compact`, `status` and `show` also accept a source from such a store. That first one joins the sources afresh and refuses a view that differs, and from then on its sources are checked as a copy's are.
- A head from before there were ids doesn't say its place, so it only counts as an unfinished `init`'s if the folder has a `sources` that's neither a log nor a store. One that was left before `sources` was made has to be removed by hand.
