// The real main, on stores whose files were lost or mixed up with other stores'.
import server/scenarios { CommandResult, main_host, remove_file, run_command, write_file }
import ./fixtures { trading_schema_text }
import ./main

const intrusion: [u8] = embed "../examples/intrusion.script"

fn output_of(arguments: Str, input: [u8] = []) -> Text {
  result = run_command(arguments, input: input)
  expect (result.exit_code, result.stderr) == (0, "")
  result.stdout
}

// Runs a scene on a machine that has an empty store of orders, stock and shipments in db.
fn with_store(scene: fn()) {
  files: List<(Str, [u8])> = [("trading", trading_schema_text), ("narrow", "a x\nb y\nc z")]
  scenarios.run(main.main, autostart: false, files: files, () => {
    _ = output_of("init db trading")
    scene()
  })
}

fn files_in(folder: Str) -> Map<Text, List<u8>> {
  main_host().edit_disk(disk => disk.files.filter((path, _) => path.starts_with("{folder}/")))
}

// The command says just what's damaged, prints nothing else, and leaves the store as it found it.
fn expect_damage(command: Str, file: Str, reason: Str) {
  before = files_in("db")
  expect not before.is_empty()
  expect run_command(command)
    == CommandResult { exit_code: 3, stderr: "viewkeeper: {file} is damaged: {reason}\n" }
  expect files_in("db") == before
}

const full_readers: List<Text> = ["run db", "status db", "verify db", "compact db"]

test "a lost schema is damage, and init doesn't hide it" with scenarios {
  with_store(() => {
    // With the second script only a source's log has a record, and the view's is empty.
    write_file("both", intrusion)
    write_file("source", "0 delay stock notice 5\n0 insert stock:1 a b")
    _ = output_of(each("run db both", "run db source --until 0", "compact db"))
    remove_file("db/schema")
    for command in full_readers + ["show db", "init db trading", "init db narrow"] {
      expect_damage(command, "db/schema", "it's missing")
    }
  })
}

test "empty logs with no schema are an init that didn't finish" with scenarios {
  with_store(() => {
    remove_file("db/schema")
    expect run_command("show db").exit_code == 1
    _ = output_of("init db narrow")
    expect output_of("show db") == "# a:0 b:0 c:0\nx y z\n"
  })
}
