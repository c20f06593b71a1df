// Small files that hold one value and its checksum, and are replaced whole.
import bytes { Anywhere, Bytes }
import crc
import io

// A file doesn't hold what was saved in it.
pub data Damaged { file: Text, reason: Text }

pub fn damaged(top: io.Folder, path: Str, take reason: Text) -> Damaged {
  Damaged { file: top.name_of(path), reason }
}

fn seal<T: Bytes<Anywhere>>(value: T) -> List<u8> {
  payload = bytes.encode(value)
  concat([crc.crc32c(0, payload).le_bytes(), payload])
}

// The file is durable when this returns, and a crash leaves the old one or the new one.
pub fn save<T: Bytes<Anywhere>>(top: io.Folder, path: Str, value: T) { top.save(path, seal(value)) }

// Like `save`, but fails if anything has the name.
pub fn save_new<T: Bytes<Anywhere>>(top: io.Folder, path: Str, value: T) {
  top.save_new(path, seal(value))
}

// Returns none if there's no such file. What it returns is durable, even if the save that it came
// from is still under way, or was killed after its rename.
pub fn load<T: Bytes<Anywhere> + Owned>(top: io.Folder, path: Str) -> T? {
  value = try peek<T>(top, path)
  top.sync(if path.cut_last('/') is (parent, some(_)) { parent } else { "" })
  value
}

// Like `load`, but a power cut may still take the value back.
pub fn peek<T: Bytes<Anywhere> + Owned>(top: io.Folder, path: Str) -> T? {
  contents = top.read(path) catch io.Error { reason: :missing, .. } { return none }
  checksum = contents.le32(0) else fail damaged(top, path, "it's cut short")
  if checksum != crc.crc32c(0, contents[4..]) { fail damaged(top, path, "its checksum is wrong") }
  bytes.try_decode<T>(contents[4..]) else fail damaged(top, path, "its format is unknown")
}
