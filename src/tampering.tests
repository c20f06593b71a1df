// The real main, while something else changes the files that a run is writing to.
import io
import sim
import server/scenarios { CommandResult, run_command, start_command, write_file }
import ./fixtures { trading_schema_text }
import ./main

fn with_script(script: Str, scene: fn()) {
  files: List<(Str, [u8])> = [("trading", trading_schema_text), ("script", script)]
  scenarios.run(main.main, autostart: false, files: files, scene)
}

// What a run had printed when it was tampered with, and how it ended.
data Outcome { told: Text, result: CommandResult }

// Plays the script on a new store, and tampers with that just before this file operation. Returns
// none if the run ended first.
fn run_tampered(operation: Int, tamper: concurrent fn()) -> Outcome? {
  io.remove_tree("db")
  expect run_command("init db trading").exit_code == 0
  process = start_command("run db script --commit-every 2")
  (ended, told) = sim.pause_at_file_operation(
    operation,
    1m,
    () => process.wait_for_exit(1m),
    _ => {
      tamper()
      process.stdout()
    },
  )

  exit_code = ended else panic("the run didn't end")
  Outcome {
    told: try told,
    result: CommandResult { exit_code, stdout: process.stdout(), stderr: process.stderr() },
  }
}

// Returns the file operations that come straight after a commit's lines, and so before the next
// commit.
fn operations_between_commits() -> List<Int> {
  var found = List<Int>(), told = "", operation = 1
  while run_tampered(operation, () => {}) is some(outcome) {
    if outcome.told != told { found.push(operation) }
    told = outcome.told
    operation += 1
  }

  found
}

test "a run stops at its next commit once a source's records are emptied" with scenarios {
  with_script("1 insert orders:1 o1 bolt\n2 insert orders:2 o2 bolt\n", () => {
    outcome = run_tampered(
      operations_between_commits()[0],
      () => write_file("db/sources/orders/records.0", ""),
    )
    expect outcome?.result == CommandResult {
      exit_code: 2,
      stdout: "1 published orders:1 stock:0 shipments:0 (+0 -0)\n",
      stderr: "viewkeeper: db/sources/orders: it has changed since it was read\n",
    }
  })
}
