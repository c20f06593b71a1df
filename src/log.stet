// A durable list of records, in a folder of its own.
//
// The file `records.N` only grows. The file `head` gives N, how many of the file's bytes are
// committed, and their checksum, so replacing `head` is what commits. Anything past that size was
// left by a crash, and any fault before it is damage. A reader needs no lock, but there can only be
// one writer.
//
// A log's `place` is the path of its folder below `top`, the open folder of its store.
import bytes { Anywhere, Bytes }
import crc
import file_details
import io
import ./sealed

// How far a log had got at some commit, and the checksum of all that it held then.
pub data Mark { size: Size, checksum: u32 }

data Head {
  generation: Int,   // the N of `records.N`
  first_size: Size,  // how large that file was when it began
  size: Size,
  checksum: u32,
  label: Text = "",        // whose log it is, so that another one can't pass for it
  basis: List<Mark> = [],  // of the other logs that its records were worked out from
}

Head is Bytes { is_saved = true }

// That the files give back the committed `records` is tested, and not proved.
pub type Log<T> {
  place: Text,
  head: Head,                      // as it was last read or saved
  file_size: Size,                 // of `records.N`, which a crash may have left past the head's
  pub readonly basis: List<Mark>,  // for the next head
  uncommitted: List<u8> = [],
  pub readonly records: ProofOnly<List<T>> = proof_only([]),  // all that were read, and then added
}

pub fn head_path(place: Str) -> Text { "{place}/head" }

fn records_path(place: Str, generation: Int) -> Text { "{place}/records.{generation}" }

// Returns whether there's a log here that any record was ever written to.
pub fn has_records(top: io.Folder, place: Str) -> Bool {
  entries = top.list(place) catch io.Error { reason: :missing | :not_folder, .. } { return false }
  entries.any(entry => entry.name.starts_with("records.") and entry.stat.size > 0)
}

// What has the name that a new log's head would need. An unused log knows of no record, in itself
// or in another log.
pub type Occupant = nothing | unused_log(label: Text) | other

pub fn occupant_of(top: io.Folder, place: Str) -> Occupant {
  found = sealed.peek<Head>(top, head_path(place)) catch sealed.Damaged(_) { return :other }
  head = found else return :nothing
  is_unused = head.size == 0 and head.basis.all(mark => mark.size == 0)
  if is_unused { :unused_log(label: head.label) } else { :other }
}

// Makes way for `create`, where there's an unused log.
pub fn discard(top: io.Folder, place: Str) { top.remove(head_path(place)) }

// Makes an empty log, and never replaces a file.
pub fn create(top: io.Folder, place: Str, take label: Text) {
  top.make_folders(place)
  if has_records(top, place) { fail top.error(place, :not_empty) }

  _ = top.open_to_write(records_path(place, 0))
  head = Head { generation: 0, first_size: 0, size: 0, checksum: 0, label }
  sealed.save_new(top, head_path(place), head)
}

fn read_head(top: io.Folder, place: Str) -> Head {
  path = head_path(place)
  sealed.load<Head>(top, path) else fail sealed.damaged(top, path, "it's missing")
}

fn open_records(top: io.Folder, place: Str) -> (Head, io.File) {
  loop {
    head = read_head(top, place)
    path = records_path(place, head.generation)
    file = top.open(path) catch io.Error { reason: :missing, .. } {
      if read_head(top, place).generation != head.generation { continue }  // It was just rewritten.
      fail sealed.damaged(top, path, "it's missing")
    }

    return (head, file)
  }
}

// Returns the first `size` bytes of the records at `path`. They were committed, so they have to be
// there.
fn read_committed(top: io.Folder, path: Str, file: io.File, size: Size) -> List<u8> {
  file.read_exact(0, size) else fail sealed.damaged(top, path, "it's cut short")
}

// Goes through a log's committed records, and then gives the log.
pub type Reader<T> { pub readonly log: Log<T>, file_name: Text, contents: List<u8>, at: Int = 0 }

pub fn open<T>(top: io.Folder, place: Str, label: Str) -> Reader<T> {
  claim if succeeds { result.log.records.size == 0 }

  (head, file) = open_records(top, place)
  if head.label != label {
    fail sealed.damaged(top, place, "it belongs to another store or source")
  }

  path = records_path(place, head.generation)
  file_size = file.size()
  contents = read_committed(top, path, file, head.size)
  if crc.crc32c(0, contents) != head.checksum {
    fail sealed.damaged(top, path, "its checksum is wrong")
  }

  log = Log<T> { place, file_size, basis: head.basis, head }
  Reader { log, file_name: top.name_of(path), contents }
}

pub fn Reader.damaged<T>(self, take reason: Text) -> sealed.Damaged {
  sealed.Damaged { file: @file_name, reason }
}

pub fn Reader.next<T: Bytes<Anywhere> + Owned>(edit self) -> T? {
  claim if succeeds {
    identical(
      @log.records,
      if result is some(record) { old @log.records + [record] } else { old @log.records },
    )
  }

  if @at == @contents.size { return none }
  record = bytes.try_decode_at<T>(@contents, edit @at) else fail @damaged("its format is unknown")
  @log.records = proof_only(@log.records + [record])
  record
}

pub fn Reader.finish<T>(take self) -> Log<T> {
  require @at == @contents.size
  claim identical(result.records, old @log.records)

  take @log
}

fn Log.save_head(edit self, top: io.Folder, take head: Head) {
  head.basis = @basis
  sealed.save(top, head_path(@place), head)
  @head = head
}

// Records are written in place, so a file that a copy of the store has a hard link to is replaced
// with one of this log's own. A link that's made later is safe, since its own writer will do this.
fn Log.unshare(edit self, top: io.Folder) {
  path = records_path(@place, @head.generation)
  file = top.open(path)
  if file_details.metadata_of(file).links == 1 { return }

  contents = read_committed(top, path, file, @head.size)
  top.save(path, contents)
  @file_size = contents.size
}

// A writer has to call this before it builds on what it read. The last writer may have stopped
// after it replaced the head and before that was durable, or in the middle of a rewrite.
pub fn Log.recover(edit self, top: io.Folder) {
  claim identical(@records, old @records)

  @unshare(top)
  @check_unchanged(top)
  @save_head(top, @head)
  top.remove(records_path(@place, @head.generation - 1))
  top.remove(records_path(@place, @head.generation + 1))
}

// Fails if something other than this writer has replaced, cut or removed the log, as a restore
// would. Of the records it only checks the size, since reading them would slow every commit.
pub fn Log.check_unchanged(self, top: io.Folder) {
  head = sealed.peek<Head>(top, head_path(@place)) catch sealed.Damaged(_) { none }
  has_its_size = top.stat(records_path(@place, @head.generation)) is some(found)
    and found.kind is :file
    and found.size == @file_size
  if head != @head or not has_its_size { fail top.error(@place, :changed) }
}

pub fn Log.mark(self) -> Mark { Mark { size: @head.size, checksum: @head.checksum } }

// The marks in the head that was last read or saved.
pub spec fn Log.saved_basis(self) -> [Mark] { @head.basis }

// Returns whether the log begins with what it held at this mark. A rewrite forgets every mark.
pub fn Log.has_passed(self, top: io.Folder, mark: Mark) -> Bool {
  if mark.size >= @head.size { return mark == @mark() }

  path = records_path(@place, @head.generation)
  begun = read_committed(top, path, top.open(path), mark.size)
  crc.crc32c(0, begun) == mark.checksum
}

// The marks have to be durable already. They're saved with the next commit.
pub fn Log.set_basis(edit self, take marks: List<Mark>) { @basis = marks }

// The record is only in memory until `commit`.
pub fn Log.add<T: Bytes<Anywhere>>(edit self, record: T) {
  claim identical(@records, old @records + [record])

  bytes.encode_to(record, edit @uncommitted)
  @records = proof_only(@records + [record])
}

pub fn Log.uncommitted_bytes(self) -> Size { @uncommitted.size }

// Makes the added records and the basis durable. A crash or a failure keeps all of them or none.
pub fn Log.commit(edit self, top: io.Folder) {
  claim identical(@records, old @records)

  if @uncommitted.is_empty() {
    if @basis != @head.basis { @save_head(top, @head) }
    return
  }

  file = top.open_to_write(records_path(@place, @head.generation), create: false)

  // If it was cut while other logs were committing, `resize` would hide that with zeros.
  if file.size() != @file_size { fail top.error(@place, :changed) }
  file.resize(@head.size)
  file.write_at(@head.size, @uncommitted)
  @file_size = @head.size + @uncommitted.size
  file.sync()

  head = Head { ..@head, size: @file_size, checksum: crc.crc32c(@head.checksum, @uncommitted) }

  @save_head(top, head)
  @uncommitted.clear()
}

// A log is worth rewriting once it has doubled, so that rewrites cost about as much as the appends
// did. This much more keeps a small one from being rewritten at every commit.
const rewrite_slack = 64 * 1024

pub fn Log.is_due_for_rewrite(self) -> Bool { @head.size > 2 * @head.first_size + rewrite_slack }

// Replaces all the records with one that sums them up. A crash leaves the old ones or the new one.
pub fn Log.rewrite<T: Bytes<Anywhere>>(edit self, top: io.Folder, summary: T) {
  require @uncommitted.is_empty()
  claim identical(@records, [summary]) or (fails and identical(@records, old @records))

  contents = bytes.encode(summary)
  head = Head {
    ..@head,
    generation: @head.generation + 1,
    first_size: contents.size,
    size: contents.size,
    checksum: crc.crc32c(0, contents),
  }

  top.save(records_path(@place, head.generation), contents)
  @save_head(top, head)
  @file_size = contents.size
  @records = proof_only([summary])
  top.remove(records_path(@place, @head.generation - 1))
}
