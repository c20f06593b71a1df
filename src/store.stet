// The files of one store:
//
//   schema          the store's id, and the sources and their columns
//   sources/NAME/   a log of each source's changes
//   view/           a log of the view: its last snapshot, and the publications since
//
// The logs commit separately, as they would at separate sites. So that they can't be mixed up, each
// is labeled with the store's id, and the view's has a mark of how far each source's had got. The
// oldest stores lack both, and before_ids.stet has all that's done about that.
//
// A command opens the store's folder once, as `top`, and reaches every file through that. So it
// stays with the store that it locked and read, whatever its path comes to name.
import bytes { Bytes }
import io
import uuid { Uuid }
import ./before_ids
import ./log { Log }
import ./replay { ViewRecord, has_after, is_in_order, leaves, stamp_after }
import ./rows { Delta, Row }
import ./schema { Schema }
import ./sealed
import ./source { Source, is_join_of, tell_of }
import ./truth { History, is_in_join }
import ./view { Publication, View }

pub type Refusal = no_store | other_schema

// A new store needs this file's name.
pub data InTheWay { file: Text }

// What the file `schema` holds. A store that was made before there were ids has none.
pub data Identity { id: Uuid?, schema: Schema }

pub Identity is Bytes {
  is_saved = true
  version = 2
  fn upgrade(take old: Schema) -> Identity { Identity { id: none, schema: old } }
}

// Each log is labeled with its store and its place there.
fn Identity.label(self, place: Str) -> Text {
  if @id is some(id) { "{id}/{place}" } else { before_ids.label }
}

// A record of a source's log. Its number is its place there.
data Change { delta: Delta }
Change is Bytes { is_saved = true }

claim every change: Change { bytes.try_decode<Change>(bytes.encode(change)) == change }

pub data Contents { schema: Schema, sources: List<Source>, view: View }

const identity_path = "schema"
pub const view_place = "view"

fn source_place(declared: Schema, source: Int) -> Text { "sources/{declared.tables[source].name}" }

fn has_records(top: io.Folder) -> Bool {
  names = top.list_names("sources") catch io.Error { reason: :missing | :not_folder, .. } { [] }

  log.has_records(top, view_place) or names.any(name => log.has_records(top, "sources/{name}"))
}

// Returns none if there's no store, or only the empty logs of an `init` that didn't finish.
fn load_identity(top: io.Folder) -> Identity? {
  if sealed.load<Identity>(top, identity_path) is some(saved) { return saved }
  if not has_records(top) { return none }

  // The store may have been made and written to since the first look.
  sealed.load<Identity>(top, identity_path)
    else fail sealed.damaged(top, identity_path, "it's missing")
}

// Makes an empty store, unless there's one with this schema.
pub fn create(folder: Path, declared: Schema) {
  top = io.Folder.open_or_create(folder)
  _lock = top.lock()
  if load_identity(top) is some(existing) {
    if existing.schema != declared { fail Refusal.other_schema }
    sealed.save(top, identity_path, existing)
  } else {
    create_new(top, declared)
  }
}

// The schema is saved last, so a store that has one is whole.
fn create_new(top: io.Folder, declared: Schema) {
  var places: List<Text> = [view_place]
  for source in 0..declared.tables.size { places.push(source_place(declared, source)) }
  make_way(top, places)

  identity = Identity { id: uuid.v4(Random.bytes(16)), schema: declared }
  for place in places { log.create(top, place, identity.label(place)) }
  sealed.save_new(top, identity_path, identity)
}

// Discards the logs that an `init` that didn't finish left in these places. If any other file is in
// the way, it fails before it has changed anything.
fn make_way(top: io.Folder, places: [Text]) {
  var abandoned = List<Text>()
  for place in places {
    match log.occupant_of(top, place) {
      :nothing => {}
      :unused_log(label) if is_made_here(top, place, label) => abandoned.push(place)
      :unused_log(_) | :other => fail InTheWay { file: top.name_of(log.head_path(place)) }
    }
  }

  for place in abandoned { log.discard(top, place) }
}

// Returns whether a log with this label was made for a store in this folder. If one store is in
// another's folder `sources`, its view has the same path as the other's source named `view`.
fn is_made_here(top: io.Folder, place: Str, label: Str) -> Bool {
  (_, some(made_for)) = label.cut('/') else return before_ids.is_made_here(top)
  made_for == place
}

pub fn open_to_read(folder: Path) -> io.Folder {
  io.Folder.open_to_read(folder) catch io.Error { reason: :missing, .. } { fail Refusal.no_store }
}

fn open_to_edit(folder: Path) -> io.Folder {
  io.Folder.open_to_edit(folder) catch io.Error { reason: :missing, .. } { fail Refusal.no_store }
}

pub fn read_identity(top: io.Folder) -> Identity { load_identity(top) else fail Refusal.no_store }

const misfit = "a record doesn't fit those before it"

fn open_view(top: io.Folder, identity: Identity) -> (View, Log<ViewRecord>) {
  claim if succeeds {
    leaves(identity.schema.tables.size, result.1.records, result.0)
  }

  declared = identity.schema
  var replayed = View.empty(declared.tables.size)
  var reader = log.open<ViewRecord>(top, view_place, identity.label(view_place))
  loop {
    earlier = reader.log.records
    record = reader.next() else break
    if not replay.advance(edit replayed, declared.tables.size, earlier, record) {
      fail reader.damaged(misfit)
    }
  }

  before_ids.check_width(top, declared, replayed)
  (replayed, reader.finish())
}

spec fn deltas_in(records: [Change]) -> [Delta] { records.map(change => change.delta) }

// The records are the source's changes, in order.
spec fn are_changes_of(records: [Change], source: Source) -> Bool {
  identical(deltas_in(records), source.changes)
}

fn open_source(top: io.Folder, identity: Identity, source: Int) -> (Source, Log<Change>) {
  claim if succeeds { are_changes_of(result.1.records, result.0) }

  var replayed = Source(identity.schema.tables[source].columns.size)
  place = source_place(identity.schema, source)
  var reader = log.open<Change>(top, place, identity.label(place))
  while reader.next() is some(change) {
    if not replayed.change(take change.delta) { fail reader.damaged(misfit) }
  }

  (replayed, reader.finish())
}

pub fn read_view(top: io.Folder, identity: Identity) -> View { open_view(top, identity).0 }

pub fn read_source(top: io.Folder, identity: Identity, source: Int) -> Source {
  open_source(top, identity, source).0
}

// The sources' logs are in the schema's order.
data Logs { sources: List<Log<Change>>, view: Log<ViewRecord> }

// Replaying the sources' logs gives just these sources.
spec fn hold_changes(logs: [Log<Change>], sources: [Source]) -> Bool {
  logs.size == sources.size
    and every source in 0..logs.size { are_changes_of(logs[source].records, sources[source]) }
}

spec fn logs_tell_of(logs: [Log<Change>], history: History) -> Bool {
  history.size == logs.size
    and every source in 0..logs.size { tell_of(deltas_in(logs[source].records), history[source]) }
}

// The view that these records leave is the exact join, at its stamp, of the tables that the
// sources' logs leave.
spec fn leave_the_join(records: [ViewRecord], declared: Schema, logs: [Log<Change>]) -> Bool {
  every history: History {
    if logs_tell_of(logs, history) {
      every row: Row {
        has_after(records, row)
          == is_in_join(declared, history, stamp_after(declared.tables.size, records), row)
      }
    }
  }
}

// The logs have the same records, though more of them may be committed.
spec fn Logs.are_as(self, before: Logs) -> Bool {
  identical(@view.records, before.view.records)
    and @sources.size == before.sources.size
    and every source in 0..@sources.size {
      identical(@sources[source].records, before.sources[source].records)
    }
}

fn Logs.mark_sources(edit self) {
  claim @are_as(old self)

  @view.set_basis(@sources.map(source_log => source_log.mark()))
}

// A restore doesn't take the lock, so a writer looks for one before it writes to any of the logs.
fn Logs.check_unchanged(self, top: io.Folder) {
  for source_log in @sources { source_log.check_unchanged(top) }
  @view.check_unchanged(top)
}

// The view goes last, so that no crash can leave it with a change that a source has lost.
fn Logs.commit(edit self, top: io.Folder) {
  claim @are_as(old self)

  // The view's head shows how far each source has got, so that none can lose a change unnoticed.
  claim if succeeds {
    @view.saved_basis() == @sources.map(source_log => source_log.mark())
  }

  @check_unchanged(top)
  for edit source_log in @sources { source_log.commit(top) }
  @mark_sources()
  @view.commit(top)
}

fn open_all(top: io.Folder, identity: Identity) -> (Contents, Logs) {
  claim if succeeds {
    identical(result.0.schema, identity.schema)
      and result.0.sources.size == identity.schema.tables.size
      and hold_changes(result.1.sources, result.0.sources)
      and leaves(identity.schema.tables.size, result.1.view.records, result.0.view)
  }

  declared = identity.schema

  // The view is read first, so that it can't seem ahead of a source while a writer is at work.
  (saved_view, view_log) = open_view(top, identity)
  var sources = List<Source>(), source_logs = List<Log<Change>>()
  for index, applied in saved_view.stamp {
    (source, source_log) = open_source(top, identity, index)
    place = source_place(declared, index)
    if applied > source.position() {
      fail sealed.damaged(top, place, "it lacks changes that the view has applied")
    }

    // A copy of this store has the same labels, but may have gone on to other changes.
    if before_ids.mark_if_any(view_log.basis, index) is some(mark)
        and not source_log.has_passed(top, mark) {
      fail sealed.damaged(top, place, "its changes aren't those that the view was saved with")
    }

    sources.push(source)
    source_logs.push(source_log)
  }

  (
    Contents { schema: declared, sources, view: saved_view },
    Logs { sources: source_logs, view: view_log },
  )
}

pub fn read(folder: Path) -> Contents {
  top = open_to_read(folder)
  open_all(top, read_identity(top)).0
}

// The right to add to a store. Other writers wait until it's dropped, and readers don't.
pub type Writer {
  pub readonly top: io.Folder,
  lock: io.Lock,
  pub readonly identity: Identity,
  logs: Logs,
  pub readonly uncommitted_count: Int = 0,
  pub readonly began_exact: ProofOnly<Bool>,  // The view that it found was the join of the sources.
}
  claim @logs.sources.size == @identity.schema.tables.size

  // Whatever is added, no notice is applied twice or skipped, and an exact view stays exact.
  claim is_in_order(@identity.schema.tables.size, @logs.view.records)
  claim if @began_exact {
    leave_the_join(@logs.view.records, @identity.schema, @logs.sources)
  }

// Replaying the logs gives just this view, and just these sources.
pub spec fn Writer.holds(self, latest: View, sources: [Source]) -> Bool {
  @holds_view(latest) and hold_changes(@logs.sources, sources)
}

pub spec fn Writer.holds_view(self, latest: View) -> Bool {
  leaves(@identity.schema.tables.size, @logs.view.records, latest)
}

pub spec fn Writer.carries_on(self, before: Writer) -> Bool {
  identical(@identity, before.identity) and @began_exact == before.began_exact
}

// No file is changed until `check` has accepted what's in the store.
pub fn open_to_write<E>(folder: Path, check: fn(Contents) fails E) -> (Contents, Writer) {
  claim if succeeds {
    (found, writer) = result
    identical(found.schema, writer.identity.schema)
      and writer.holds(found.view, found.sources)
      and writer.began_exact == is_join_of(found.view, found.schema, found.sources)
  }

  // A new store is exact.
  claim if succeeds and result.1.logs.view.records.size == 0 and result.0.schema.tables.size > 0 {
    result.1.began_exact
  }

  top = open_to_edit(folder)
  identity = read_identity(top)  // It never changes, so this needs no lock.
  lock = top.lock()
  var (contents, logs) = open_all(top, identity)
  before_ids.audit_if_unmarked(logs.view.basis, contents)
  check(contents)

  for edit source_log in logs.sources { source_log.recover(top) }
  logs.mark_sources()
  logs.view.recover(top)
  spec is_exact = is_join_of(contents.view, contents.schema, contents.sources)
  (contents, Writer { top, lock, identity, logs, began_exact: proof_only(is_exact) })
}

pub fn Writer.add_change(edit self, source: Int, take delta: Delta) {
  claim @carries_on(old self) and identical(@logs.view, old @logs.view)
  claim every other in 0..@logs.sources.size {
    earlier = deltas_in((old @logs.sources)[other].records)
    identical(
      deltas_in(@logs.sources[other].records),
      if other == source { earlier + [old delta] } else { earlier },
    )
  }

  @logs.sources[source].add(Change { delta })
  @uncommitted_count += 1
}

pub fn Writer.add_publication(edit self, take publication: Publication) {
  spec extended = old @logs.view.records + [ViewRecord.publication(old publication)]
  proved require is_in_order(@identity.schema.tables.size, extended)
  proved require if @began_exact { leave_the_join(extended, @identity.schema, @logs.sources) }
  claim @carries_on(old self) and identical(@logs.sources, old @logs.sources)
  claim identical(@logs.view.records, extended)

  @logs.view.add(ViewRecord.publication(publication))
  @uncommitted_count += 1
}

pub fn Writer.uncommitted_bytes(self) -> Int {
  @logs.view.uncommitted_bytes() + @logs.sources.sum(source_log => source_log.uncommitted_bytes())
}

pub fn Writer.commit(edit self) {
  claim @carries_on(old self) and @logs.are_as(old @logs)

  @logs.commit(@top)
  @uncommitted_count = 0
}

pub fn Writer.check_unchanged(self) { @logs.check_unchanged(@top) }

pub fn Writer.is_due_for_compaction(self) -> Bool { @logs.view.is_due_for_rewrite() }

// Replaces the view's log with a snapshot.
pub fn Writer.compact(edit self, take committed: View) {
  require @uncommitted_count == 0
  proved require @holds_view(committed)
  claim @carries_on(old self) and identical(@logs.sources, old @logs.sources)
  claim @holds_view(old committed)

  @check_unchanged()
  @logs.view.rewrite(@top, ViewRecord.snapshot(committed))
}
