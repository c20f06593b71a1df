// Random scripts through the real main, a few ticks at a time, against the model.
import system { FakeDisk, FakeStdout }
import tasks
import server/scenarios { run_command }
import ./fixtures { chasing_schema_text, row_of }
import ./machine { output_of, stamp_in, with_store }
import ./model { Model, Shape }
import ./schema
import ./source { Source }

// What someone knows of the view who has read every trace so far.
data Reader { stamp: List<Int>, rows: Set<List<Text?>> = Set() }

fn Reader.read(edit self, trace_text: Str, model: Model) {
  var is_publishing = false
  for line in trace_text.lines() {
    words = line.words().map(word => copy word)
    if line.starts_with(" ") {
      if not is_publishing { continue }
      row = row_of(words[1..].join(" "))
      expect if words[0] == "+" { @rows.add(row) } else { @rows.swap_remove(row) }
      continue
    }

    if is_publishing { expect @rows == model.join_at(@stamp) }
    stamp = stamp_in(line)
    is_publishing = words[1] == "published"
    if is_publishing {
      moves = List.filled_by(stamp.size, source => stamp[source] - @stamp[source])
      expect moves.all(move => move >= 0) and moves.count(move => move > 0) == 1
      @stamp = stamp
    } else if words[1] == "headquarters" {
      expect stamp == @stamp
    }
  }

  expect @rows == model.join_at(@stamp)
}

data Sitting { until: u8, commit_every: Int where 1 <= it <= 9, is_compacted: Bool }
type Sittings = List<Sitting> where it.size <= 4

test "every view that's printed is exact, and the last is the one that's saved" (
  shape: Shape,
  seed: u32,
  sittings: Sittings,
) with scenarios {
  model = Model(shape, seed, 60)
  with_store(shape.declarations, model.script, () => {
    var reader = Reader { stamp: model.names.map(_ => 0) }
    for sitting in sittings {
      options = "--until {sitting.until % 64} --commit-every {sitting.commit_every}"
      reader.read(output_of("run db script --trace {options}"), model)
      if sitting.is_compacted { _ = output_of("compact db") }

      shown = output_of("show db").lines().map(line => copy line)
      expect stamp_in(shown[0]) == reader.stamp
      in_order = reader.rows.keys().sorted_by(row => row.map(value => copy value else ""))
      expect shown[2..].map(line => row_of(line)) == in_order

      // The model's values need no quotes, so the CSV differs only in its commas and blanks.
      as_csv = run_command("show db --csv")
      expect (as_csv.exit_code, as_csv.stderr) == (0, "{shown[0]}\n")
      expect as_csv.stdout == (shown[1..].join("\n") + "\n").replace(" ", ",").replace("?", "")
    }

    reader.read(output_of("run db script --trace"), model)
    expect reader.stamp == model.final_positions()
  })
}

test "headquarters only restarts from the view that it saved"
    with Fs, Disk, FileInfo, FileControl = FakeDisk.new() {
  declared = schema.parse("a x")
  store.create("db", declared)
  var world = World(declared, [Source(1)], View { stamp: [0], rows: Set.of([["k"]]) }, [])
  (_, writer) = store.open_to_write("db", _ => {})
  expect restart(edit world, writer) fails sealed.Damaged { file: "db/view", .. }
}

// Plays a script on a new store, in far less memory than all that it publishes would take.
fn play_in_little_memory(declarations: Str, script_text: Str, options: Options) -> View {
  store.create("db", schema.parse(declarations))
  tasks.isolated(limits: tasks.Limits { memory: 64 << 20 }, () => play("db", script_text, options))
  store.read("db").view
}

// There are orders for bolts, whose depot has a name of this many bytes, and keeps changing.
fn moves_script(order_count: Int, name_size: Int, move_count: Int) -> Text {
  depots = ["a".repeat(name_size), "b".repeat(name_size)]
  var text = "0 insert stock:1 bolt {depots[0]}\n"
  for order in 0..order_count { text.add("0 insert orders:1 o{order} bolt\n") }
  for move in 1..=move_count {
    text.add("{move} delete stock:{move + 1} bolt {depots[(move - 1) % 2]}\n")
    text.add("{move} insert stock:{move + 1} bolt {depots[move % 2]}\n")
  }

  text
}

test "an item that keeps moving doesn't fill the memory"
    with Fs, Disk, FileInfo, FileControl = FakeDisk.new(), Stdout, Console = FakeStdout.new() {
  script_text = moves_script(100, 5000, 200)
  view =
    play_in_little_memory(chasing_schema_text, script_text, Options { trace: false, until: none })
  expect view.stamp == [1, 201, 0, 0] and view.rows.size == 100
}

test "whatever a run publishes or traces, its memory doesn't grow with all of it"
    with Fs, Disk, FileInfo, FileControl = FakeDisk.new(), Stdout, Console = FakeStdout.new() {
  set_time_limit(120s)
  declarations = each("orders order item\nstock item depot", chasing_schema_text)
  (order_count, name_size) = each((20, 20_000), (800, 500))
  options = Options { trace: each(false, true), until: none, commit_every: each(10_000, 1 << 40) }
  view = play_in_little_memory(declarations, moves_script(order_count, name_size, 120), options)
  expect view.stamp[..2] == [1, 121] and view.rows.size == order_count
  expect Stdout.out.split('\n').filter(line => line.contains(" published ")).size == 122
}
