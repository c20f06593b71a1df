// The real main, while something else changes the files that it's writing to.
import io
import sim
import server/scenarios {
  CommandResult, read_file_bytes, remove_file, run_command, start_command, write_file,
}
import ./machine { with_machine }

// What a run had printed when it was tampered with, and how it ended.
data Outcome { told: Text, result: CommandResult }

// Plays the script on a new store, and tampers with that just before this file operation. Returns
// none if the run ended first.
fn run_tampered(operation: Int, tamper: concurrent fn()) -> Outcome? {
  io.remove_tree("db")
  expect run_command("init db schema").exit_code == 0
  process = start_command("run db script --commit-every 2")
  (ended, told) = sim.pause_at_file_operation(
    operation,
    1m,
    () => process.wait_for_exit(1m),
    _ => {
      tamper()
      process.stdout()
    },
  )

  exit_code = ended else panic("the run didn't end")
  Outcome {
    told: try told,
    result: CommandResult { exit_code, stdout: process.stdout(), stderr: process.stderr() },
  }
}

// Returns the file operations that come straight after a commit's lines, and so before the next
// commit.
fn operations_between_commits() -> List<Int> {
  operations = List.filled_by(2000, at => at + 1)
  expect run_tampered(operations.size, () => {}) is none
  var found = List<Int>(), told = ""
  loop {
    next = operations[operations.partition_point(at => has_told_no_more(at, told))]
    told = run_tampered(next, () => {})?.told else return found
    found.push(next)
  }
}

fn has_told_no_more(operation: Int, told: Str) -> Bool {
  run_tampered(operation, () => {}) is some(outcome) and outcome.told.size <= told.size
}

test "a run stops at its next commit once a source's records are emptied" with scenarios {
  with_machine(script: "1 insert orders:1 o1 bolt\n2 insert orders:2 o2 bolt\n", () => {
    outcome = run_tampered(
      operations_between_commits()[0],
      () => write_file("db/sources/orders/records.0", ""),
    )
    expect outcome?.result == CommandResult {
      exit_code: 2,
      stdout: "1 published orders:1 stock:0 shipments:0 (+0 -0)\n",
      stderr: "viewkeeper: db/sources/orders: it has changed since it was read\n",
    }
  })
}

type Harm = removed | emptied | shortened | lengthened

// Does the harm to the log's file whose name begins like this.
fn harm_file(log: Str, prefix: Str, harm: Harm) {
  folder = Path.inside("db", log) else panic("a log is inside its store")
  name = io.list_names(folder).first_where(each => each.starts_with(prefix)) else panic("it's lost")
  path = "db/{log}/{name}"
  contents = read_file_bytes(path) else panic("it was just listed")
  match harm {
    :removed => remove_file(path)
    :emptied => write_file(path, "")
    :shortened => write_file(path, contents[..contents.size - 1])
    :lengthened => write_file(path, contents + [0])
  }
}

// Its commits are followed by more changes, by a restart and by a compaction. Every log has a
// record from the first one on, and no later one adds to stock's.
const varied_script = """
  0 delay stock notice 1
  0 delay orders notice 1
  0 delay shipments notice 1
  0 insert stock:1 bolt Hull
  1 insert orders:1 o1 bolt
  1 insert shipments:1 s1 o1
  3 insert orders:2 o2 nut
  5 restart
  6 insert shipments:2 {"s".repeat(70_000)} o1
  8 delete orders:3 o1 bolt
  10 insert orders:4 o3 bolt

  """

test "whatever is cut or removed between two commits, a run stops and tells of nothing more"
    with scenarios {
  set_time_limit(120s)
  with_machine(script: varied_script, () => {
    log = each("sources/stock", "sources/orders", "view")
    operations = operations_between_commits()
    expect operations.size >= 4
    for operation in operations {
      for prefix in ["records.", "head"] {
        for harm in Harm.all {
          outcome =
            run_tampered(operation, () => harm_file(log, prefix, harm)) else panic("it ended early")
          expect outcome.result == CommandResult {
            exit_code: 2,
            stdout: outcome.told,
            stderr: "viewkeeper: db/{log}: it has changed since it was read\n",
          }
        }
      }
    }
  })
}
