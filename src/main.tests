// These tests run the real main on a simulated machine.
import server/scenarios { read_file_bytes, run_command, start_command, write_file }
import ./fixtures { intrusion, view_after_intrusion }
import ./machine { failure, output_of, with_store }

test "refusals and their exit codes" with scenarios {
  with_store(() => {
    write_file("other", "a x\n")
    expect output_of("init db schema") == ""
    expect run_command("init db other") == failure(1, "there's a store with another schema there")
    expect run_command("show db --source x") == failure(1, "there's no source named x")
    expect run_command("status none") == failure(1, "there's no store there, so make one with init")
    expect run_command("init new none") == failure(2, "none: no such file or folder")
    expect run_command("show").exit_code == 2

    write_file("other", "a x\nb")
    expect run_command("init new other") == failure(1, "line 2: b has no columns")
    write_file("db/schema", "scribbles")
    expect run_command("show db") == failure(3, "db/schema is damaged: its checksum is wrong")
  })
}

test "a script with a mistake changes nothing" with scenarios {
  with_store(() => {
    before = output_of("status db")
    expect run_command(
      "run db - --commit-every 1",
      input: "0 insert stock:1 a b\n1 delete stock:2 c d\n",
    ) == failure(1, "line 2: stock:2 deletes a row that isn't there: c d")
    expect run_command("run db -", input: [255, '\n'])
      == failure(2, "standard input: it isn't UTF-8 text")
    expect run_command("run none") == failure(1, "there's no store there, so make one with init")
    expect output_of("status db") == before
  })
}

test "a script that's cut short in its last value is refused, and the whole one then runs"
    with scenarios {
  script = """
    0 insert orders:1 o1 bolt
    1 insert stock:1 bolt Hull
    2 insert shipments:1 s1 o1
    3 insert stock:2 bolt Leeds

    """
  with_store(() => {
    expect run_command("run db -", input: script.trim_suffix("eds\n"))
      == failure(1, "line 4: it doesn't end with a newline, so the script may be cut short")
    expect output_of("run db -", input: script) == """
      0 published orders:1 stock:0 shipments:0 (+0 -0)
      1 published orders:1 stock:1 shipments:0 (+0 -0)
      2 published orders:1 stock:1 shipments:1 (+1 -0)
      3 published orders:1 stock:2 shipments:1 (+1 -0)

      """
    expect run_command("run db -", input: "# York opens\r0 insert stock:3 bolt York\r")
      == failure(1, "line 1: it doesn't end with a newline, so the script may be cut short")
    expect output_of("run db -", input: "") == ""
  })
}

test "wherever a script is cut, only whole lines are played" with scenarios {
  script: [u8] = "\u{feff}0 insert stock:1 nut Köln\r\n \n# pins\n1 insert stock:2 pin 'St Ives'\n"
  arguments = each("run db -", "run db script")
  with_store(() => {
    var line = 1
    for size in 1..=script.size {
      write_file("script", script[..size])
      before = output_of("show db --source stock")
      result = run_command(arguments, input: script[..size])
      if script[size - 1] == '\n' {
        expect result.exit_code == 0
        line += 1
      } else {
        expect result == failure(
          1,
          "line {line}: it doesn't end with a newline, so the script may be cut short",
        )
        expect output_of("show db --source stock") == before
      }
    }

    expect output_of("show db --source stock")
      == "# stock:2\nitem depot\nnut 'Köln'\npin 'St Ives'\n"
  })
}

test "a source that's put back to before the view is reported" with scenarios {
  with_store(() => {
    empty_head = read_file_bytes("db/sources/stock/head") else panic("init makes it")
    _ = output_of("run db -", input: "0 insert stock:1 a b\n")
    write_file("db/sources/stock/head", empty_head)
    expect run_command(each("run db", "status db"))
      == failure(3, "db/sources/stock is damaged: it lacks changes that the view has applied")
  })
}

test "a reader that goes away ends the command quietly" with scenarios {
  with_store(() => {
    process = start_command("show db")
    process.close_output()
    expect process.wait_for_exit(1m) == 141 and process.stderr() == ""
  })
}

test "the other options may still be repeated" with scenarios {
  with_store(() => {
    write_file("script", intrusion)
    _ = output_of("run db script --until 0 --until 99 --commit-every 1 --commit-every 2")
    expect output_of("show db") == view_after_intrusion
    expect run_command("show db --csv --csv") == run_command("show db --csv")
  })
}

test "no other command takes --csv" with scenarios {
  with_store(() => {
    command = each("init db schema", "run db", "status db", "verify db", "compact db")
    result = run_command("{command} --csv")
    expect result.exit_code == 2 and result.stdout == "" and result.stderr.contains("--csv")
  })
}
