// The command `run`, on scripts that it has to refuse without changing anything.
import server/scenarios { run_command, write_file }
import ./fixtures { intrusion, unlabeled }
import ./machine { failure, files_in, output_of, replace_folder, with_store }

test "a script with a mistake changes nothing" with scenarios {
  with_store(() => {
    before = output_of("status db")
    expect run_command(
      "run db - --commit-every 1",
      input: "0 insert stock:1 a b\n1 delete stock:2 c d\n",
    ) == failure(1, "line 2: stock:2 deletes a row that isn't there: c d")
    expect run_command("run db -", input: [255, '\n'])
      == failure(2, "standard input: it isn't UTF-8 text")
    expect run_command("run none") == failure(1, "there's no store there, so make one with init")
    expect output_of("status db") == before
  })
}

test "a script that's cut short in its last value is refused, and the whole one then runs"
    with scenarios {
  script = """
    0 insert orders:1 o1 bolt
    1 insert stock:1 bolt Hull
    2 insert shipments:1 s1 o1
    3 insert stock:2 bolt Leeds

    """
  with_store(() => {
    expect run_command("run db -", input: script.trim_suffix("eds\n"))
      == failure(1, "line 4: it doesn't end with a newline, so the script may be cut short")
    expect output_of("run db -", input: script) == """
      0 published orders:1 stock:0 shipments:0 (+0 -0)
      1 published orders:1 stock:1 shipments:0 (+0 -0)
      2 published orders:1 stock:1 shipments:1 (+1 -0)
      3 published orders:1 stock:2 shipments:1 (+1 -0)

      """
    expect run_command("run db -", input: "# York opens\r0 insert stock:3 bolt York\r")
      == failure(1, "line 1: it doesn't end with a newline, so the script may be cut short")
    expect output_of("run db -", input: "") == ""
  })
}

test "wherever a script is cut, only whole lines are played" with scenarios {
  script: [u8] = "\u{feff}0 insert stock:1 nut Köln\r\n \n# pins\n1 insert stock:2 pin 'St Ives'\n"
  arguments = each("run db -", "run db script")
  with_store(() => {
    var line = 1
    for size in 1..=script.size {
      write_file("script", script[..size])
      before = output_of("show db --source stock")
      result = run_command(arguments, input: script[..size])
      if script[size - 1] == '\n' {
        expect result.exit_code == 0
        line += 1
      } else {
        expect result == failure(
          1,
          "line {line}: it doesn't end with a newline, so the script may be cut short",
        )
        expect output_of("show db --source stock") == before
      }
    }

    expect output_of("show db --source stock")
      == "# stock:2\nitem depot\nnut 'Köln'\npin 'St Ives'\n"
  })
}

test "a refused script doesn't spoil a store that's being put back a log at a time" with scenarios {
  with_store(() => {
    _ = output_of("run db -", input: "0 insert stock:1 bolt Hull\n")
    replace_folder("backup", "db")
    _ = output_of("run db -", input: "0 insert stock:2 bolt Leeds\n")
    replace_folder("db/view", "backup/view")
    expect run_command("run db -", input: "0 fly\n").exit_code == 1
    replace_folder("db/sources/stock", "backup/sources/stock")
    expect output_of("status db") == output_of("status backup")
  })
}

type Condition = sound | no_id | older_view | stray_records

test "whatever a store has to recover from, a refused script changes no file" with scenarios {
  with_store(() => {
    replace_folder("backup", "db")
    _ = output_of("run db -", input: intrusion)
    match each(Condition.all) {
      :sound => {}
      :no_id => for (name, contents) in unlabeled {
        if name.starts_with("db/") { write_file(name, contents) }
      }
      :older_view => replace_folder("db/view", "backup/view")
      :stray_records => write_file("db/view/records.1", "half of a snapshot")
    }

    before = files_in("db")
    mistake = each("1 restart", "1 fly\n", "1 delete stock:4 nut Hull\n")
    script = "0 insert stock:3 bolt York\n{mistake}"
    expect run_command("run db - --commit-every 1", input: script).exit_code == 1
    expect files_in("db") == before
  })
}
