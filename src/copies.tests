// The real main, on stores that are moved, replaced or copied.
import io
import sim
import server/scenarios { run_command, write_file }
import ./main

fn output_of(arguments: Str, input: Str = "") -> Text {
  result = run_command(arguments, input: input)
  expect (result.exit_code, result.stderr) == (0, "")
  result.stdout
}

// Runs a scene on a machine that has a store in db, with one row in its view.
fn with_store(scene: fn()) {
  scenarios.run(main.main, autostart: false, files: [("pair", "a x\nb x y")], () => {
    _ = output_of("init db pair")
    _ = output_of("run db -", input: "0 insert a:1 k\n0 insert b:1 k first")
    scene()
  })
}

test "a run leaves alone a store that's moved into its place" with scenarios {
  with_store(() => {
    _ = output_of("init other pair")
    _ = output_of("run other -", input: "0 insert a:1 m\n0 insert b:1 m theirs")
    write_file("script", List.filled_by(20, at => "{at} insert b:{at + 2} k v{at}\n").join(""))
    (_, swapped) = sim.pause_at_file_operation(
      200,
      1m,
      () => run_command("run db script --commit-every 1"),
      _ => {
        io.rename("db", "moved")
        io.rename("other", "db")
      },
    )

    expect swapped is not none
    expect output_of("show db") == "# a:1 b:1\nx y\nm theirs\n"
  })
}
