import system { FakeDisk }
import ./fixtures { delta_of, rows_of }
import ./sealed { Damaged }

with Fs, Disk, FileInfo, FileControl = FakeDisk.new()

fn top() -> io.Folder { open_to_edit("db") }

// Makes a store whose one source has made one change, which the view has applied.
fn logs_after_one_change() -> Logs {
  create("db", schema.parse("a x"))
  var logs = open_all(top(), read_identity(top())).1
  logs.sources[0].add(Change { delta: delta_of(["+k"]) })
  logs.view.add(publication(0, 1, ["+k"]))
  logs.sources[0].commit(top())
  logs.view.commit(top())
  expect read("db").view == View { stamp: [1], rows: rows_of(["k"]) }
  logs
}

fn publication(after: Int, through: Int, edits: [Text]) -> ViewRecord {
  :publication(Publication { source: 0, after, through, delta: delta_of(edits) })
}

test "a view's record that repeats or skips a notice, or doesn't fit, is damage" {
  var logs = logs_after_one_change()
  logs.view.add(
    each(
      publication(0, 1, []),
      publication(2, 3, []),
      publication(1, 2, ["+k"]),
      ViewRecord.snapshot(View.empty(2)),
    )
  )
  logs.view.commit(top())
  expect read("db") fails Damaged { file: "db/view/records.0", .. }
}

test "a source's record that doesn't fit is damage" {
  var logs = logs_after_one_change()
  logs.sources[0].add(Change { delta: delta_of([each("+k", "-m", "+m n", "+?")]) })
  logs.sources[0].commit(top())
  expect read("db") fails Damaged { file: "db/sources/a/records.0", .. }
}

test "a writer stops, and writes nothing, once any of its logs is overwritten or removed" {
  _ = logs_after_one_change()
  backup = copy Fs.files
  var (contents, writer) = open_to_write("db", _ => {})
  writer.add_change(0, delta_of(["+m"]))
  writer.commit()
  writer.compact(copy contents.view)

  place = each("db/", "db/view/", "db/sources/a/")
  Fs.files.retain((path, _) => not path.starts_with(place))
  if each(false, true) {
    for path, saved in backup {
      if path.starts_with(place) { Fs.files[path] = saved }
    }
  }

  before = copy Fs.files
  if each(false, true) {
    expect writer.compact(copy contents.view) fails io.Error { reason: :changed, .. }
  } else {
    writer.add_change(0, delta_of(["+n"]))
    expect writer.commit() fails io.Error { reason: :changed, .. }
  }

  expect Fs.files == before
}
