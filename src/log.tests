import io
import system { FakeDisk }

with Fs, Disk, FileInfo, FileControl = FakeDisk.new()

fn read_all() -> List<Text> {
  var records = List<Text>()
  _ = open<Text>("log", "mine", record => {
    records.push(record)
    true
  })

  records
}

fn append(records: [Text]) {
  var log = open<Text>("log", "mine", _ => true)
  log.recover()
  for record in records { log.add(record) }
  log.commit()
}

test "records read back once they're committed" {
  create("log", "mine")
  var log = open<Text>("log", "mine", _ => true)
  log.add<Text>("a")
  expect read_all().is_empty()
  log.commit()
  log.add<Text>("b")
  log.commit()
  expect create("log", "mine") fails io.Error { reason: :not_empty, .. }
  expect read_all() == ["a", "b"]
}

test "what a crash left past the head is ignored, and then written over" {
  create("log", "mine")
  append(["a"])
  Fs.files["log/records.0"].extend("half of a record")
  expect read_all() == ["a"]
  append(["b"])
  expect read_all() == ["a", "b"]
}

test "a power cut keeps all of a commit or none" {
  create("log", "mine")
  append(["a"])
  Disk.power_loss_after = each(0..20)
  var is_acknowledged = true
  append(["b", "c"]) catch _ { is_acknowledged = false }
  Disk.restart(each(0..10))
  expect read_all() == ["a", "b", "c"] or (read_all() == ["a"] and not is_acknowledged)
}

test "any changed byte, lost end or lost file is reported" {
  create("log", "mine")
  append(["first", "last"])
  name = each("log/head", "log/records.0")
  intact = copy Fs.files[name]
  for at in 0..intact.size {
    Fs.files[name] = intact
    Fs.files[name][at] ^= 1
    expect read_all() fails sealed.Damaged { .. }
    Fs.files[name] = intact[..at]
    expect read_all() fails sealed.Damaged { .. }
  }

  Fs.files.swap_remove(name)
  expect read_all() fails sealed.Damaged { reason: "it's missing", .. }
}

test "a record that its reader refuses is damage" {
  create("log", "mine")
  append(["a"])
  expect open<Text>("log", "mine", _ => false) fails sealed.Damaged { file: "log/records.0", .. }
}

test "a power cut during a rewrite keeps the old records or the new, and no stray file" {
  create("log", "mine")
  append(["a", "b"])
  var log = open<Text>("log", "mine", _ => true), is_acknowledged = true
  Disk.power_loss_after = each(0..20)
  log.rewrite<Text>("ab") catch _ { is_acknowledged = false }
  Disk.restart(each(0..10))

  append(["c"])
  expect read_all() == ["ab", "c"] or (read_all() == ["a", "b", "c"] and not is_acknowledged)
  expect io.list_names("log").count(name => name.starts_with("records.")) == 1
  expect create("log", "mine") fails io.Error { reason: :not_empty, .. }
}

test "a log only opens under its own label, even after a rewrite" {
  create("log", "mine")
  append(["a"])
  var log = open<Text>("log", "mine", _ => true)
  if each(false, true) { log.rewrite<Text>("a") }
  expect read_all() == ["a"]
  expect open<Text>("log", each("yours", ""), _ => true) fails sealed.Damaged { file: "log", .. }
}

test "a log has passed its own earlier marks, and no others" {
  create("log", "mine")
  var marks = List<Mark>()
  for record in ["a", "b", "c"] {
    append([record])
    marks.push(open<Text>("log", "mine", _ => true).mark())
  }

  Fs.files["log/records.0"].clear()
  create("log", "mine")
  append(["a", "x"])
  log = open<Text>("log", "mine", _ => true)
  expect marks.map(mark => log.has_passed(mark)) == [true, false, false]
  append(["c", "d"])
  longer = open<Text>("log", "mine", _ => true)
  expect marks.map(mark => longer.has_passed(mark)) == [true, false, false]
}
