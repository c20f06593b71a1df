// A durable list of records, in a folder of its own.
//
// The file `records` only grows. The file `head` says how many of its bytes are committed, and has
// their checksum, so replacing `head` is what commits. Anything past that size was left by a crash,
// and any fault before it is damage. A reader needs no lock, but there can only be one writer.
import bytes { Anywhere, Bytes }
import crc
import io
import ./sealed

data Head { size: Size, checksum: u32 }
Head is Bytes { is_saved = true }

pub type Log { folder: Path, head: Head, uncommitted: List<u8> = [] }

// Makes an empty log. It's safe to repeat after a crash, and never discards a record.
pub fn create(folder: Path) {
  io.make_folders(folder)
  records = io.open_to_write("{folder}/records")
  if records.size() > 0 { fail records.error(:exists) }
  sealed.save("{folder}/head", Head { size: 0, checksum: 0 })
}

// Passes on each committed record. `accept` returns false for one that can't follow the others.
pub fn open<T: Bytes<Anywhere> + Owned>(folder: Path, accept: fn(take T) -> Bool) -> Log {
  head =
    sealed.load<Head>("{folder}/head") else fail sealed.damaged("{folder}/head", "it's missing")
  path: Path = "{folder}/records"
  file = io.open(path) catch io.Error { reason: :missing, .. } {
    fail sealed.damaged(path, "it's missing")
  }

  contents = file.read_exact(0, head.size) else fail sealed.damaged(path, "it's cut short")
  if crc.crc32c(0, contents) != head.checksum { fail sealed.damaged(path, "its checksum is wrong") }

  var at = 0
  while at < contents.size {
    record = bytes.try_decode_at<T>(contents, edit at)
      else fail sealed.damaged(path, "its format is unknown")
    if not accept(record) {
      fail sealed.damaged(path, "a record doesn't fit those before it")
    }
  }

  Log { folder, head }
}

// A writer has to call this before it builds on what it read. The last writer may have stopped
// after it replaced the head and before that was durable.
pub fn Log.recover(self) { sealed.save("{@folder}/head", @head) }

// The record is only in memory until `commit`.
pub fn Log.add<T: Bytes<Anywhere>>(edit self, record: T) {
  bytes.encode_to(record, edit @uncommitted)
}

// Makes the added records durable. A crash or a failure keeps all of them or none.
pub fn Log.commit(edit self) {
  if @uncommitted.is_empty() { return }

  file = io.open_to_write("{@folder}/records", create: false)
  file.resize(@head.size)
  file.write_at(@head.size, @uncommitted)
  file.sync()

  head = Head {
    size: @head.size + @uncommitted.size,
    checksum: crc.crc32c(@head.checksum, @uncommitted),
  }

  sealed.save("{@folder}/head", head)
  @head = head
  @uncommitted.clear()
}
