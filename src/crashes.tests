// The real main, with a kill, a power cut or a failing disk at each of its file operations.
import server/scenarios {
  check_concurrent, main_host, power_loss, read_file_bytes, run_command, write_file,
}
import ./fixtures { row_of }
import ./machine { output_of, stamp_in, with_machine, with_store }
import ./model { Model, Shape }

fn with_chain(script: Str, scene: fn()) { with_store(Shape.chain.declarations, script, scene) }

// Stands in for the model's value v0, where a few rows have to fill the view's log.
const wide_value: Text = "v0" + "_".repeat(12_000)

// Checks that the saved view is the model's join at its stamp, and returns the stamp.
fn checked_stamp(model: Model) -> List<Int> {
  shown = output_of("show db").replace(wide_value, "v0")
  printed = shown.lines()
  stamp = stamp_in(printed[0])
  expect Set.of(printed[2..].map(line => row_of(line))) == model.join_at(stamp)
  _ = output_of("status db")  // It fails if the view is ahead of a source.
  stamp
}

// A short script that restarts headquarters, and leaves some rows in the view.
fn eventful_model() -> Model {
  for seed in 0..100 {
    model = Model(:chain, seed, 14)
    has_rows = not model.join_at(model.final_positions()).is_empty()
    if has_rows and model.script.contains("restart") { return model }
  }

  panic("no seed gives such a script")
}

fn is_at_or_before(stamp: [Int], later: [Int]) -> Bool {
  every source in 0..stamp.size { stamp[source] <= later[source] }
}

// Runs the script with a fault. The view that's left is exact, and has all that it had before and
// all that was printed. The next run carries on from just there, and catches up.
fn run_with_a_fault(model: Model, options: Str) {
  before = stamp_in(output_of("show db").lines()[0])
  printed = simulate(() => run_command("run db script {options}").stdout)
  power_loss()
  var stamp = checked_stamp(model)
  expect is_at_or_before(before, stamp)
  for line in printed.lines() { expect is_at_or_before(stamp_in(line), stamp) }

  for line in output_of("run db script").lines() {
    next = stamp_in(line)
    expect is_at_or_before(stamp, next) and next != stamp
    stamp = next
  }

  power_loss()
  expect checked_stamp(model) == model.final_positions() and stamp == model.final_positions()
}

test "after any fault the view is exact, keeps what was printed, and catches up" with scenarios {
  set_time_limit(120s)
  model = eventful_model()
  with_chain(model.script, () => run_with_a_fault(model, "--commit-every {each(1, 4)}"))
}

// The view's log passes 64 KB at tick 4, once v0 is wide. At tick 3 it's behind two sources.
const growing_script = """
  0 insert p:1 v0 b
  0 insert q:1 b c
  0 insert r:1 c d1
  1 insert r:2 c d2
  1 insert r:2 c d3
  2 delay p question 2
  2 delete r:3 c d1
  2 delete r:3 c d2
  2 insert r:3 c d4
  3 insert p:2 a b
  6 delete p:3 a b
  6 restart
  7 delete r:4 c d3

  """

fn view_logs() -> List<Text> {
  paths = main_host().edit_disk(disk => disk.files.keys())
  paths.filter(path => path.starts_with("db/view/records."))
}

test "a fault loses nothing from a store that has rows, and is behind its sources" with scenarios {
  set_time_limit(120s)
  model = Model.of(:chain, growing_script)
  with_chain(model.script, () => {
    _ = output_of("run db script --until 3")
    if each(false, true) { _ = output_of("compact db") }
    expect checked_stamp(model) == [1, 1, 2]
    run_with_a_fault(model, "--commit-every 3")
  })
}

// At tick 2 the view has gaps, and headquarters is waiting for r to count its rows.
const gaps_script = """
  0 insert p:1 a b
  0 insert p:1 x y
  1 insert r:1 d a
  2 delay r question 2
  2 delete r:2 d a
  3 insert r:3 d x
  3 insert s:1 d e
  3 restart
  6 insert q:1 b c

  """

test "a fault loses no gap, and brings none back" with scenarios {
  set_time_limit(120s)
  model = Model.of(:chased, gaps_script)
  with_store(Shape.chased.declarations, model.script, () => {
    _ = output_of("run db script --until 2")
    if each(false, true) { _ = output_of("compact db") }
    expect checked_stamp(model) == [1, 0, 1, 0]
    run_with_a_fault(model, "--commit-every 3")
  })
}

// The first compacts between two messages, and the second as headquarters restarts.
const compacting_options: List<Text> = ["--commit-every 2", ""]

test "the script for faults in a compaction does make a run compact before it ends" with scenarios {
  with_chain(growing_script.replace("v0", wide_value), () => {
    _ = output_of("run db script {each(compacting_options)}")
    expect view_logs() == ["db/view/records.1"]

    // A snapshot of the last view is smaller than the log, so publications followed the first one.
    log_size = read_file_bytes("db/view/records.1")?.size else panic("it was just listed")
    _ = output_of("compact db")
    expect read_file_bytes("db/view/records.2") is some(snapshot) and snapshot.size < log_size
  })
}

test "a fault loses nothing from a run that compacts the view's log" with scenarios {
  set_time_limit(120s)
  model = Model.of(:chain, growing_script)
  with_chain(growing_script.replace("v0", wide_value), () => {
    run_with_a_fault(model, each(compacting_options))
    expect view_logs().size == 1
  })
}

test "a run that builds on a failed one survives a power cut" with scenarios {
  set_time_limit(120s)
  model = eventful_model()
  with_chain(model.script, () => {
    simulate(() => { _ = run_command("run db script") })
    _ = output_of("run db script")
    power_loss()
    expect checked_stamp(model) == model.final_positions()
  })
}

test "commands at the same time act as if one ran after the other" with scenarios {
  set_time_limit(120s)
  with_chain("0 insert p:1 a b\n0 insert q:1 b c\n0 insert r:1 c d\n", () => {
    write_file("rival", "0 insert q:1 b x\n")
    check_concurrent("run db script", each("run db script", "run db rival", "show db"), reads: [
      "show db", "status db",
    ])
  })
}

test "whatever fails, compaction leaves the view as it was" with scenarios {
  set_time_limit(120s)
  with_chain("0 insert p:1 a b\n0 insert q:1 b c\n0 insert r:1 c d\n", () => {
    _ = output_of("run db script")
    before = output_of("show db")
    simulate(() => { _ = run_command("compact db") })
    expect output_of("show db") == before
    power_loss()
    expect output_of("show db") == before
    expect output_of("run db script") == ""
  })
}

test "a reader isn't upset by a compaction" with scenarios {
  with_chain("0 insert p:1 a b\n0 insert q:1 b c\n0 insert r:1 c d\n", () => {
    _ = output_of("run db script")
    check_concurrent("show db", "compact db", reads: ["show db"])
  })
}

test "a run at the same time doesn't make the sources look damaged" with scenarios {
  set_time_limit(120s)
  with_chain("0 insert p:1 a b\n0 insert q:1 b c\n1 insert r:1 c d\n1 insert p:2 x b\n", () => {
    _ = output_of("run db script --until 0")
    check_concurrent("verify db", "run db script", reads: ["status db"])
  })
}

test "a power cut doesn't take back a view that was shown after a run was killed" with scenarios {
  set_time_limit(120s)
  with_chain("0 insert p:1 a b\n", () => {
    simulate(only: [:crash], () => { _ = run_command("run db script") })
    shown = output_of("show db")
    power_loss()
    expect output_of("show db") == shown
  })
}

test "whatever a command finds after a fault in another, it survives a power cut" with scenarios {
  set_time_limit(120s)
  with_machine("p a", "0 insert p:1 k\n", () => {
    writers: List<Text> = ["init db schema", "run db script", "compact db"]
    faulty = each(0..writers.size)
    for earlier in writers[..faulty] { _ = output_of(earlier) }
    simulate(() => { _ = run_command(writers[faulty]) })

    // If the next command writes, it's `status` that says what it left.
    next = each("show db", "show db --source p", "status db", "verify db", "run db script")
    if next.starts_with("run") { _ = run_command(next) }
    reader = if next.starts_with("run") { "status db" } else { next }
    found = run_command(reader)
    power_loss()
    if found.exit_code == 1 and faulty == 0 { return }  // It was told that there's no store yet.
    expect found.exit_code == 0 and run_command(reader) == found
  })
}

test "a fault while the view lags is no damage, and losing a change that was printed is"
    with scenarios {
  set_time_limit(120s)
  with_chain("0 delay p notice 9\n0 insert p:1 a b\n1 insert p:2 c d\n", () => {
    empty_head = read_file_bytes("db/sources/p/head") else panic("init makes it")
    printed = simulate(() => run_command("run db script --until 1 --commit-every 1 --trace").stdout)
    power_loss()
    _ = output_of("verify db")

    // A run that skips the changes, since the faulty one made them, answers for them too.
    if not printed.contains("change p:1") { _ = output_of("run db script --until 1") }
    write_file("db/sources/p/head", empty_head)
    expect run_command("status db").exit_code == 3
  })
}
