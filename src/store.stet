// The files of one store:
//
//   schema          the sources and their columns
//   sources/NAME/   a log of each source's changes
//   view/           a log of the view: its last snapshot, and the publications since
//
// The logs commit separately, as they would at separate sites.
import bytes { Bytes }
import io
import ./log { Log }
import ./rows { Delta }
import ./schema { Schema }
import ./sealed
import ./source { Source }
import ./view { Publication, View }

pub type Refusal = no_store | other_schema

// A record of a source's log. Its number is its place there.
data Change { delta: Delta }
Change is Bytes { is_saved = true }

type ViewRecord = snapshot(View) | publication(Publication)
ViewRecord is Bytes { is_saved = true }

pub data Contents { schema: Schema, sources: List<Source>, view: View }

fn source_folder(folder: Path, declared: Schema, source: Int) -> Path {
  "{folder}/sources/{declared.tables[source].name}"
}

fn has_records(folder: Path) -> Bool {
  names = io.list_names("{folder}/sources") catch io.Error { reason: :missing | :not_folder, .. } {
    []
  }

  log.has_records("{folder}/view") or names.any(name => log.has_records("{folder}/sources/{name}"))
}

// Returns none if there's no store, or only the empty logs of an `init` that didn't finish.
fn load_schema(folder: Path) -> Schema? {
  path: Path = "{folder}/schema"
  if sealed.load<Schema>(path) is some(saved) { return saved }
  if not has_records(folder) { return none }

  // The store may have been made and written to since the first look.
  sealed.load<Schema>(path) else fail sealed.damaged(path, "it's missing")
}

// Makes an empty store, unless there's one with this schema. The schema is saved last, so a store
// that has one is whole.
pub fn create(folder: Path, declared: Schema) {
  io.make_folders(folder)
  _lock = io.lock("{folder}/")
  if load_schema(folder) is some(saved) {
    if saved != declared { fail Refusal.other_schema }
  } else {
    log.create("{folder}/view")
    for source in 0..declared.tables.size { log.create(source_folder(folder, declared, source)) }
  }

  sealed.save("{folder}/schema", declared)
}

pub fn read_schema(folder: Path) -> Schema { load_schema(folder) else fail Refusal.no_store }

fn open_view(folder: Path, declared: Schema) -> (View, Log) {
  var replayed = View.empty(declared.tables.size)
  view_log = log.open<ViewRecord>("{folder}/view", record => match take record {
    :snapshot(whole) => {
      replayed = whole
      replayed.stamp.size == declared.tables.size
    }
    :publication(publication) => replayed.apply(publication)
  })

  (replayed, view_log)
}

fn open_source(folder: Path, declared: Schema, source: Int) -> (Source, Log) {
  var replayed = Source(declared.tables[source].columns.size)
  source_log = log.open<Change>(
    source_folder(folder, declared, source),
    change => replayed.change(take change.delta),
  )
  (replayed, source_log)
}

pub fn read_view(folder: Path, declared: Schema) -> View { open_view(folder, declared).0 }

pub fn read_source(folder: Path, declared: Schema, source: Int) -> Source {
  open_source(folder, declared, source).0
}

// The sources' logs are in the schema's order.
data Logs { sources: List<Log>, view: Log }

fn open_all(folder: Path, take declared: Schema) -> (Contents, Logs) {
  // The view is read first, so that it can't seem ahead of a source while a writer is at work.
  (saved_view, view_log) = open_view(folder, declared)
  var sources = List<Source>(), source_logs = List<Log>()
  for index, applied in saved_view.stamp {
    (source, source_log) = open_source(folder, declared, index)
    if applied > source.position() {
      fail sealed.damaged(
        source_folder(folder, declared, index),
        "it lacks changes that the view has applied",
      )
    }

    sources.push(source)
    source_logs.push(source_log)
  }

  (
    Contents { schema: declared, sources, view: saved_view },
    Logs { sources: source_logs, view: view_log },
  )
}

pub fn read(folder: Path) -> Contents { open_all(folder, read_schema(folder)).0 }

// The right to add to a store. Other writers wait until it's dropped, and readers don't.
pub type Writer { lock: io.Lock, logs: Logs, pub readonly uncommitted_count: Int = 0 }

pub fn open_to_write(folder: Path) -> (Contents, Writer) {
  declared = read_schema(folder)  // It never changes, so this needs no lock.
  lock = io.lock("{folder}/")
  (contents, logs) = open_all(folder, declared)
  for source_log in logs.sources { source_log.recover() }
  logs.view.recover()
  (contents, Writer { lock, logs })
}

pub fn Writer.add_change(edit self, source: Int, take delta: Delta) {
  @logs.sources[source].add(Change { delta })
  @uncommitted_count += 1
}

pub fn Writer.add_publication(edit self, take publication: Publication) {
  @logs.view.add(ViewRecord.publication(publication))
  @uncommitted_count += 1
}

// The view goes last, so that no crash can leave it with a change that a source has lost.
pub fn Writer.commit(edit self) {
  for edit source_log in @logs.sources { source_log.commit() }
  @logs.view.commit()
  @uncommitted_count = 0
}

pub fn Writer.is_due_for_compaction(self) -> Bool { @logs.view.is_due_for_rewrite() }

// Replaces the view's log with a snapshot. `committed` has to be the view that the log holds.
pub fn Writer.compact(edit self, take committed: View) {
  require @uncommitted_count == 0

  @logs.view.rewrite(ViewRecord.snapshot(committed))
}
