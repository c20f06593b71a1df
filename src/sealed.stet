// Small files that hold one value and its checksum, and are replaced whole.
import bytes { Anywhere, Bytes }
import crc
import io

// A file doesn't hold what was saved in it.
pub data Damaged { file: Text, reason: Text }

pub fn damaged(path: Path, take reason: Text) -> Damaged {
  Damaged { file: path.display(), reason }
}

// The file is durable when this returns, and a crash leaves the old one or the new one.
pub fn save<T: Bytes<Anywhere>>(path: Path, value: T) {
  payload = bytes.encode(value)
  io.save(path, concat([crc.crc32c(0, payload).le_bytes(), payload]))
}

// Returns none if there's no such file.
pub fn load<T: Bytes<Anywhere> + Owned>(path: Path) -> T? {
  contents = io.read(path) catch io.Error { reason: :missing, .. } { return none }
  checksum = contents.le32(0) else fail damaged(path, "it's cut short")
  if checksum != crc.crc32c(0, contents[4..]) { fail damaged(path, "its checksum is wrong") }
  bytes.try_decode<T>(contents[4..]) else fail damaged(path, "its format is unknown")
}
