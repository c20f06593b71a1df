import io
import system { FakeDisk }

with Fs, Disk, FileInfo, FileControl = FakeDisk.new()

fn top() -> io.Folder { io.Folder.open_to_edit(".") }

fn read_to_end() -> (List<Text>, Log<Text>) {
  var reader = open<Text>(top(), "log", "mine"), records = List<Text>()
  while reader.next() is some(record) { records.push(record) }
  (records, reader.finish())
}

fn read_all() -> List<Text> { read_to_end().0 }

fn opened() -> Log<Text> { read_to_end().1 }

fn append(records: [Text]) {
  var log = opened()
  log.recover(top())
  for record in records { log.add(record) }
  log.commit(top())
}

test "records read back once they're committed" {
  create(top(), "log", "mine")
  var log = opened()
  log.add("a")
  expect read_all().is_empty()
  log.commit(top())
  log.add("b")
  log.commit(top())
  expect create(top(), "log", "mine") fails io.Error { reason: :not_empty, .. }
  expect read_all() == ["a", "b"]
}

test "what a crash left past the head is ignored, and then written over" {
  create(top(), "log", "mine")
  append(["a"])
  Fs.files["log/records.0"].extend("half of a record")
  expect read_all() == ["a"]
  append(["b"])
  expect read_all() == ["a", "b"]
}

test "what a crash left past the head isn't taken for a change by something else" {
  create(top(), "log", "mine")
  Fs.files["log/records.0"].extend("half of a record")
  var log = opened()
  log.recover(top())
  for record in ["a", "b"] {
    expect log.check_unchanged(top()) succeeds
    log.add(record)
    log.commit(top())
  }
}

test "records that are cut after they were read are never built on" {
  create(top(), "log", "mine")
  append(["a"])
  var log = opened()
  Fs.files["log/records.0"].clear()
  log.add("b")
  expect log.recover(top()) fails io.Error { reason: :changed, .. }
  expect log.commit(top()) fails io.Error { reason: :changed, .. }
  expect Fs.files["log/records.0"].is_empty()
}

test "a power cut keeps all of a commit or none" {
  create(top(), "log", "mine")
  append(["a"])
  Disk.power_loss_after = each(0..20)
  var is_acknowledged = true
  append(["b", "c"]) catch _ { is_acknowledged = false }
  Disk.restart(each(0..10))
  expect read_all() == ["a", "b", "c"] or (read_all() == ["a"] and not is_acknowledged)
}

test "any changed byte, lost end or lost file is reported" {
  create(top(), "log", "mine")
  append(["first", "last"])
  name = each("log/head", "log/records.0")
  intact = copy Fs.files[name]
  for at in 0..intact.size {
    Fs.files[name] = intact
    Fs.files[name][at] ^= 1
    expect read_all() fails sealed.Damaged { .. }
    Fs.files[name] = intact[..at]
    expect read_all() fails sealed.Damaged { .. }
  }

  Fs.files.swap_remove(name)
  expect read_all() fails sealed.Damaged { reason: "it's missing", .. }
}

test "a power cut during a rewrite keeps the old records or the new, and no stray file" {
  create(top(), "log", "mine")
  append(["a", "b"])
  var log = opened(), is_acknowledged = true
  Disk.power_loss_after = each(0..20)
  log.rewrite(top(), "ab") catch _ { is_acknowledged = false }
  Disk.restart(each(0..10))

  append(["c"])
  expect read_all() == ["ab", "c"] or (read_all() == ["a", "b", "c"] and not is_acknowledged)
  expect io.list_names("log").count(name => name.starts_with("records.")) == 1
  expect create(top(), "log", "mine") fails io.Error { reason: :not_empty, .. }
}

test "a log only opens under its own label, even after a rewrite" {
  create(top(), "log", "mine")
  append(["a"])
  var log = opened()
  if each(false, true) { log.rewrite(top(), "a") }
  expect read_all() == ["a"]
  expect open<Text>(top(), "log", each("yours", "")) fails sealed.Damaged { file: "log", .. }
}

test "a log has passed its own earlier marks, and no others" {
  create(top(), "log", "mine")
  var marks = List<Mark>()
  for record in ["a", "b", "c"] {
    append([record])
    marks.push(opened().mark())
  }

  Fs.files["log/records.0"].clear()
  discard(top(), "log")
  create(top(), "log", "mine")
  append(["a", "x"])
  log = opened()
  expect marks.map(mark => log.has_passed(top(), mark)) == [true, false, false]
  append(["c", "d"])
  longer = opened()
  expect marks.map(mark => longer.has_passed(top(), mark)) == [true, false, false]
}
