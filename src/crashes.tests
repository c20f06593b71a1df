// The real main, with a kill, a power cut or a failing disk at each of its file operations.
import server/scenarios { check_concurrent, power_loss, run_command, write_file }
import ./main
import ./model { Model, Shape }

fn output_of(arguments: Str) -> Text {
  result = run_command(arguments)
  expect (result.exit_code, result.stderr) == (0, "")
  result.stdout
}

fn with_store(script: Str, scene: fn()) {
  files: List<(Str, [u8])> = [("schema", Shape.chain.declarations), ("script", script)]
  scenarios.run(main.main, autostart: false, files: files, () => {
    _ = output_of("init db schema")
    scene()
  })
}

fn stamp_in(line: Str) -> List<Int> {
  line.words().filter_map(word => try word.cut(':').1?.to_int())
}

// Checks that the saved view is the model's join at its stamp, and returns the stamp.
fn checked_stamp(model: Model) -> List<Int> {
  shown = output_of("show db")
  printed = shown.lines()
  stamp = stamp_in(printed[0])
  expect Set.of(printed[2..].map(line => line.words().map(word => copy word)))
    == model.join_at(stamp)
  _ = output_of("status db")  // It fails if the view is ahead of a source.
  stamp
}

// A short script that restarts headquarters, and leaves some rows in the view.
fn eventful_model() -> Model {
  for seed in 0..100 {
    model = Model(:chain, seed, 14)
    has_rows = not model.join_at(model.final_positions()).is_empty()
    if has_rows and model.script.contains("restart") { return model }
  }

  panic("no seed gives such a script")
}

test "after any fault the view is exact, keeps what was printed, and catches up" with scenarios {
  set_time_limit(120s)
  model = eventful_model()
  with_store(model.script, () => {
    printed = simulate(() => run_command("run db script --commit-every 4").stdout)
    power_loss()
    stamp = checked_stamp(model)
    for line in printed.lines() {
      for source, position in stamp_in(line) { expect position <= stamp[source] }
    }

    _ = output_of("run db script")
    power_loss()
    expect checked_stamp(model) == model.final_positions()
  })
}

test "a run that builds on a failed one survives a power cut" with scenarios {
  set_time_limit(120s)
  model = eventful_model()
  with_store(model.script, () => {
    simulate(() => { _ = run_command("run db script") })
    _ = output_of("run db script")
    power_loss()
    expect checked_stamp(model) == model.final_positions()
  })
}

test "commands at the same time act as if one ran after the other" with scenarios {
  set_time_limit(120s)
  with_store("0 insert p:1 a b\n0 insert q:1 b c\n0 insert r:1 c d", () => {
    write_file("rival", "0 insert q:1 b x")
    check_concurrent("run db script", each("run db script", "run db rival", "show db"), reads: [
      "show db", "status db",
    ])
  })
}

test "whatever fails, compaction leaves the view as it was" with scenarios {
  set_time_limit(120s)
  with_store("0 insert p:1 a b\n0 insert q:1 b c\n0 insert r:1 c d", () => {
    _ = output_of("run db script")
    before = output_of("show db")
    simulate(() => { _ = run_command("compact db") })
    expect output_of("show db") == before
    power_loss()
    expect output_of("show db") == before
    expect output_of("run db script") == ""
  })
}

test "a reader isn't upset by a compaction" with scenarios {
  with_store("0 insert p:1 a b\n0 insert q:1 b c\n0 insert r:1 c d", () => {
    _ = output_of("run db script")
    check_concurrent("show db", "compact db", reads: ["show db"])
  })
}
