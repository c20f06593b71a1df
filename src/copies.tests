// The real main, on stores that are moved, replaced or copied.
import file_details
import io
import sim
import server/scenarios { CommandResult, power_loss, run_command, write_file }
import ./fixtures { delta_of }
import ./machine { Deed, output_of, with_machine, with_store }
import ./store

const pair_schema_text = "a x\nb x y"

// Runs a scene on a machine that has a store in db, with one row in its view.
fn with_one_row(scene: fn()) {
  with_store(pair_schema_text, () => {
    _ = output_of("run db -", input: "0 insert a:1 k\n0 insert b:1 k first\n")
    scene()
  })
}

test "a run leaves alone a store that's moved into its place" with scenarios {
  with_one_row(() => {
    _ = output_of("init other schema")
    _ = output_of("run other -", input: "0 insert a:1 m\n0 insert b:1 m theirs\n")
    write_file("script", List.filled_by(20, at => "{at} insert b:{at + 2} k v{at}\n").join(""))
    (_, swapped) = sim.pause_at_file_operation(
      200,
      1m,
      () => run_command("run db script --commit-every 1"),
      _ => {
        io.rename("db", "moved")
        io.rename("other", "db")
      },
    )

    expect swapped is not none
    expect output_of("show db") == "# a:1 b:1\nx y\nm theirs\n"
  })
}

// Makes a store whose view is behind, and whose rows hold this value.
fn make_store(name: Str, value: Str) {
  _ = output_of("init {name} schema")
  _ = output_of("run {name} - --until 0", input: """
    0 insert a:1 k
    0 insert b:1 k {value}
    0 delay b notice 1
    0 insert b:2 k more_{value}

    """)
}

fn state_of(name: Str) -> Text { output_of("status {name}") + output_of("show {name}") }

// What a command printed, and the stores that it left.
data Outcome { result: CommandResult, original: Text, newcomer: Text }

const commands: List<Text> = [
  "run STORE script", "compact STORE", "init STORE schema", "verify STORE", "show STORE",
]

// Runs a command on db, which is the original until just before this file operation, and then the
// newcomer. Returns none if the command ended first.
fn outcome_of_swap(command: Str, is_link: Bool, operation: Int) -> Outcome? {
  make_store("original", "ours")
  make_store("newcomer", "theirs")
  if is_link { file_details.make_symlink("original", "db") } else { io.rename("original", "db") }
  (result, swapped) = sim.pause_at_file_operation(
    operation,
    1m,
    () => run_command(command.replace("STORE", "db")),
    _ => {
      if is_link { io.remove("db") } else { io.rename("db", "original") }
      if is_link {
        file_details.make_symlink("newcomer", "db")
      } else {
        io.rename("newcomer", "db")
      }
    },
  )

  if swapped is none { return none }
  outcome = Outcome { result, original: state_of("original"), newcomer: state_of("db") }
  if is_link { io.remove("db") }
  io.remove_tree(if is_link { "newcomer" } else { "db" })
  io.remove_tree("original")
  outcome
}

test "whenever stores change places, a command works on one of them, whole" with scenarios {
  set_time_limit(120s)
  with_machine(pair_schema_text, "1 restart\n2 insert b:3 k new\n", () => {
    (command, is_link) = (each(commands), each(false, true))
    make_store("ours", "ours")
    make_store("theirs", "theirs")
    (ours, theirs) = (state_of("ours"), state_of("theirs"))
    on_original = Outcome {
      result: run_command(command.replace("STORE", "ours")),
      original: state_of("ours"),
      newcomer: theirs,
    }

    on_newcomer = Outcome {
      result: run_command(command.replace("STORE", "theirs")),
      original: ours,
      newcomer: state_of("theirs"),
    }

    var operation = 1
    while outcome_of_swap(command, is_link, operation) is some(outcome) {
      expect outcome == on_original or outcome == on_newcomer
      operation += 1
    }

    expect operation > 5
  })
}

// Copies a store as `cp -al` or `rsync --link-dest` does, so that the two share their files.
fn copy_by_links(from: Str, to: Str) {
  io.make_folders("./{to}")
  for entry in io.walk("./{from}", _ => true) {
    origin = Path.inside("./{from}", entry.name) else panic("it was just listed")
    target = Path.inside("./{to}", entry.name) else panic("it was just listed")
    if entry.stat.kind is :folder {
      io.make_folders(target)
    } else {
      file_details.make_hard_link(origin, target)
    }
  }
}

test "a run on a copy made of hard links leaves the original alone" with scenarios {
  with_one_row(() => {
    copy_by_links("db", "backup")
    _ = output_of("run db -", input: "0 insert b:2 k York\n")
    _ = output_of("run backup -", input: "0 insert b:2 k Bath\n")
    expect output_of("show db") == "# a:1 b:2\nx y\nk York\nk first\n"
  })
}

type Turn = copy_by_links | deed(Deed)
type Turns = List<(u8, Turn)> where it.size <= 20

test "whatever is done to a store, its copies stay as they were" (turns: Turns) with scenarios {
  with_one_row(() => {
    copy_by_links("db", "db1")
    var names: List<Text> = ["db", "db1"], positions: List<Int> = [1, 1]
    for at, (choice, turn) in turns {
      chosen = Int(choice) % names.size
      name = copy names[chosen]
      others = names.filter(other => other != name)
      before = others.map(other => state_of(other))
      match turn {
        :copy_by_links => {
          copy_by_links(name, "db{names.size}")
          names.push("db{names.size}")
          positions.push(positions[chosen])
        }
        :deed(deed) => deed.carry_out(name, "b", edit positions[chosen], "v{at}")
      }

      expect others.map(other => state_of(other)) == before
      _ = output_of("verify {name}")
    }
  })
}

test "a copy that's linked while a writer is at work is a store of its own" with scenarios {
  with_one_row(() => {
    var (_, writer) = store.open_to_write("db", _ => {})
    copy_by_links("db", "backup")
    writer.add_change(1, delta_of(["+k York"]))
    is_first = each(false, true)
    if is_first { writer.commit() }
    _ = output_of("run backup -", input: "0 insert b:2 k Bath\n")
    if not is_first { writer.commit() }
    expect output_of("show db --source b") == "# b:2\nx y\nk York\nk first\n"
    expect output_of("show backup --source b") == "# b:2\nx y\nk Bath\nk first\n"
  })
}

test "a fault in a run on a linked copy loses nothing from either store" with scenarios {
  set_time_limit(120s)
  with_one_row(() => {
    copy_by_links("db", "backup")
    _ = output_of("run db -", input: "0 insert b:2 k York\n")
    io.sync_tree(".")
    before = state_of("db")
    write_file("script", "0 insert b:2 k Bath\n")
    simulate(() => { _ = run_command("run backup script") })
    power_loss()
    _ = output_of("run backup script")
    expect output_of("show backup") == "# a:1 b:2\nx y\nk Bath\nk first\n"
    expect state_of("db") == before
  })
}
