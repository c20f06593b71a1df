// These tests run the real main on a simulated machine.
import server/scenarios {
  CommandResult, check_all_or_nothing, check_concurrent, run_command, write_file,
}
import ./fixtures { trading_schema_text }

fn with_machine(scene: fn()) {
  scenarios.run(
    main,
    autostart: false,
    files: [("trading", trading_schema_text), ("other", "a x\n")],
    scene,
  )
}

fn output_of(arguments: Str, input: Str = "") -> Text {
  result = run_command(arguments, input: input)
  expect (result.exit_code, result.stderr) == (0, "")
  result.stdout
}

// Runs a scene on a machine that has an empty store of orders, stock and shipments in db.
fn with_store(scene: fn()) {
  with_machine(() => {
    expect output_of("init db trading") == ""
    scene()
  })
}

fn failure(exit_code: Int, message: Str) -> CommandResult {
  CommandResult { exit_code, stderr: "viewkeeper: {message}\n" }
}

test "a new store is empty" with scenarios {
  with_store(() => {
    expect output_of("show db") == "# orders:0 stock:0 shipments:0\norder item depot ship\n"
    expect output_of("show db --source shipments") == "# shipments:0\nship order\n"
    expect output_of("status db") == """
      view orders:0 stock:0 shipments:0, 0 rows
      source orders:0, 0 rows, 0 unapplied
      source stock:0, 0 rows, 0 unapplied
      source shipments:0, 0 rows, 0 unapplied

      """
  })
}

test "refusals and their exit codes" with scenarios {
  with_store(() => {
    expect output_of("init db trading") == ""
    expect run_command("init db other") == failure(1, "there's a store with another schema there")
    expect run_command("show db --source x") == failure(1, "there's no source named x")
    expect run_command("status none") == failure(1, "there's no store there, so make one with init")
    expect run_command("init new none") == failure(2, "none: no such file or folder")
    expect run_command("show").exit_code == 2

    write_file("other", "a x\nb")
    expect run_command("init new other") == failure(1, "line 2: b has no columns")
    write_file("db/schema", "scribbles")
    expect run_command("show db") == failure(3, "db/schema is damaged: its checksum is wrong")
  })
}

test "whatever fails, init makes a whole store or none" with scenarios {
  with_machine(() => check_all_or_nothing("init db trading", reads: ["status db"]))
}

test "of two inits at once, one wins" with scenarios {
  with_machine(() => check_concurrent("init db trading", "init db other", reads: ["status db"]))
}
