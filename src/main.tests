// These tests run the real main on a simulated machine.
import server/scenarios { CommandResult, read_file_bytes, run_command, start_command, write_file }
import ./fixtures { chasing_schema_text, intrusion }
import ./machine { failure, output_of, with_store }

test "refusals and their exit codes" with scenarios {
  with_store(() => {
    write_file("other", "a x\n")
    expect output_of("init db schema") == ""
    expect run_command("init db other") == failure(1, "there's a store with another schema there")
    expect run_command("show db --source x") == failure(1, "there's no source named x")
    expect run_command("status none") == failure(1, "there's no store there, so make one with init")
    expect run_command("init new none") == failure(2, "none: no such file or folder")
    expect run_command("show").exit_code == 2

    write_file("other", "a x\nb")
    expect run_command("init new other") == failure(1, "line 2: b has no columns")
    write_file("db/schema", "scribbles")
    expect run_command("show db") == failure(3, "db/schema is damaged: its checksum is wrong")
  })
}

const final_view = "# orders:1 stock:2 shipments:1\norder item depot ship\no1 bolt Hull s1\n"

test "a run publishes each view, and running it again changes nothing" with scenarios {
  with_store(() => {
    write_file("script", intrusion)
    expect output_of("run db script") == """
      0 published orders:0 stock:1 shipments:0 (+0 -0)
      0 published orders:0 stock:1 shipments:1 (+0 -0)
      15 published orders:1 stock:1 shipments:1 (+1 -0)
      15 published orders:1 stock:2 shipments:1 (+1 -1)

      """
    expect output_of("run db script") == "" and output_of("run db") == ""
    expect output_of("show db") == final_view
    expect output_of("show db --source stock") == "# stock:2\nitem depot\nbolt Hull\n"
  })
}

test "a run that stops in the middle of a question is caught up by the next" with scenarios {
  with_store(() => {
    write_file("script", intrusion)
    _ = output_of("run db script --until 12")
    expect output_of("status db") == """
      view orders:0 stock:1 shipments:1, 0 rows
      source orders:1, 1 row, 1 unapplied
      source stock:2, 1 row, 1 unapplied
      source shipments:1, 1 row, 0 unapplied

      """
    expect output_of("run db") == """
      0 published orders:1 stock:1 shipments:1 (+1 -0)
      0 published orders:1 stock:2 shipments:1 (+1 -1)

      """
    expect output_of("show db") == final_view
  })
}

test "a trace shows a correction, a restart and what's ignored after it" with scenarios {
  script = """
    0 delay b question 2
    0 insert a:1 'New York'
    1 insert b:1 'New York'
    1 restart
    2 resend a:1

    """
  with_store("a x\nb x", () => {
    expect output_of("run db - --trace", input: script) == """
      0 change a:1
          + 'New York'
      0 notice of a:1 arrives
      0 asking b about 1 key
      1 change b:1
          + 'New York'
      1 headquarters restarts from a:0 b:0
      1 notice of a:1 arrives
      1 asking b about 1 key
      1 notice of b:1 arrives
      2 notice of a:1 is a repeat, and is ignored
      3 reply from b:1 is sent, with 1 row
      3 reply from b:1 arrives
      3 reply from b:1 is corrected back to b:0, by undoing
          + 'New York'
      3 published a:1 b:0 (+0 -0)
      3 asking a about 1 key
      3 reply from a:1 is sent, with 1 row
      3 reply from a:1 arrives
      3 reply from a:1 needs no correction
      3 published a:1 b:1 (+1 -0)
          + 'New York'

      """
  })
}

test "a restart hurries a notice if the link has sped up, and never holds it back" with scenarios {
  with_store(() => {
    (delay, tick) = each((0, 5), (3, 8), (10, 10), (99, 10))
    expect output_of("run db -", input: """
      0 delay orders notice 10
      0 insert orders:1 o1 bolt
      5 delay orders notice {delay}
      5 restart

      """)
      == "{tick} published orders:1 stock:0 shipments:0 (+0 -0)\n"
  })
}

test "stock is loaded last, and an order changes between restarts" with scenarios {
  with_store(() => {
    expect output_of("run db -", input: """
      0 insert orders:1 o1 bolt
      0 insert orders:1 o2 bolt
      0 insert orders:1 o3 nut
      5 insert shipments:1 s1 o2
      10 insert stock:1 bolt Hull
      10 insert stock:1 bolt Leeds
      10 insert stock:1 nut York
      20 delay orders notice 10
      20 delete orders:2 o2 bolt
      20 insert orders:2 o2 nut
      20 restart
      20 restart

      """)
      == """
        0 published orders:1 stock:0 shipments:0 (+0 -0)
        5 published orders:1 stock:0 shipments:1 (+0 -0)
        10 published orders:1 stock:1 shipments:1 (+2 -0)
        30 published orders:2 stock:1 shipments:1 (+1 -2)

        """
    expect output_of("show db")
      == "# orders:2 stock:1 shipments:1\norder item depot ship\no2 nut York s1\n"
  })
}

test "a script with a mistake changes nothing" with scenarios {
  with_store(() => {
    before = output_of("status db")
    expect run_command(
      "run db - --commit-every 1",
      input: "0 insert stock:1 a b\n1 delete stock:2 c d\n",
    ) == failure(1, "line 2: stock:2 deletes a row that isn't there: c d")
    expect run_command("run db -", input: [255, '\n'])
      == failure(2, "standard input: it isn't UTF-8 text")
    expect run_command("run none") == failure(1, "there's no store there, so make one with init")
    expect output_of("status db") == before
  })
}

test "a script that's cut short in its last value is refused, and the whole one then runs"
    with scenarios {
  script = """
    0 insert orders:1 o1 bolt
    1 insert stock:1 bolt Hull
    2 insert shipments:1 s1 o1
    3 insert stock:2 bolt Leeds

    """
  with_store(() => {
    expect run_command("run db -", input: script.trim_suffix("eds\n"))
      == failure(1, "line 4: it doesn't end with a newline, so the script may be cut short")
    expect output_of("run db -", input: script) == """
      0 published orders:1 stock:0 shipments:0 (+0 -0)
      1 published orders:1 stock:1 shipments:0 (+0 -0)
      2 published orders:1 stock:1 shipments:1 (+1 -0)
      3 published orders:1 stock:2 shipments:1 (+1 -0)

      """
    expect run_command("run db -", input: "# York opens\r0 insert stock:3 bolt York\r")
      == failure(1, "line 1: it doesn't end with a newline, so the script may be cut short")
    expect output_of("run db -", input: "") == ""
  })
}

test "wherever a script is cut, only whole lines are played" with scenarios {
  script: [u8] = "\u{feff}0 insert stock:1 nut Köln\r\n \n# pins\n1 insert stock:2 pin 'St Ives'\n"
  arguments = each("run db -", "run db script")
  with_store(() => {
    var line = 1
    for size in 1..=script.size {
      write_file("script", script[..size])
      before = output_of("show db --source stock")
      result = run_command(arguments, input: script[..size])
      if script[size - 1] == '\n' {
        expect result.exit_code == 0
        line += 1
      } else {
        expect result == failure(
          1,
          "line {line}: it doesn't end with a newline, so the script may be cut short",
        )
        expect output_of("show db --source stock") == before
      }
    }

    expect output_of("show db --source stock")
      == "# stock:2\nitem depot\nnut 'Köln'\npin 'St Ives'\n"
  })
}

test "a source that's put back to before the view is reported" with scenarios {
  with_store(() => {
    empty_head = read_file_bytes("db/sources/stock/head") else panic("init makes it")
    _ = output_of("run db -", input: "0 insert stock:1 a b\n")
    write_file("db/sources/stock/head", empty_head)
    expect run_command(each("run db", "status db"))
      == failure(3, "db/sources/stock is damaged: it lacks changes that the view has applied")
  })
}

test "verify joins the sources at the stamp, and not as they are now" with scenarios {
  with_store(() => {
    write_file("script", concat([
      intrusion,
      "20 delay stock notice 9\n20 delete stock:3 bolt Hull\n",
    ]))
    _ = output_of("run db script --until 20")
    expect output_of("show db") == final_view
    expect output_of("verify db") == "the view is the exact join at orders:1 stock:2 shipments:1\n"
  })
}

test "a view that keeps changing is compacted as it runs" with scenarios {
  depot = "d".repeat(1000)
  var script = "0 insert orders:1 o1 bolt\n0 insert shipments:1 s1 o1\n"
  for number in 1..=201 {
    script.add(
      "{number} {if number % 2 == 1 { "insert" } else { "delete" }} stock:{number} bolt {depot}\n"
    )
  }

  with_store(() => {
    _ = output_of("run db - --commit-every 50", input: script)
    expect read_file_bytes("db/view/records.0") is none
    expect output_of("show db")
      == "# orders:1 stock:201 shipments:1\norder item depot ship\no1 bolt {depot} s1\n"
  })
}

test "a reader that goes away ends the command quietly" with scenarios {
  with_store(() => {
    process = start_command("show db")
    process.close_output()
    expect process.wait_for_exit(1m) == 141 and process.stderr() == ""
  })
}

const chasing_script = """
  0 insert orders:1 o1 bolt
  0 insert orders:1 o2 nut
  1 insert deliveries:1 '' Mon
  1 insert deliveries:1 ? Tue
  1 insert deliveries:1 s1 Wed
  2 insert stock:1 bolt Hull
  2 insert stock:1 bolt Leeds
  3 insert shipments:1 s1 o1
  4 insert shipments:2 s2 o1
  5 delete shipments:3 s1 o1
  6 delete shipments:4 s2 o1
  6 insert shipments:4 s3 o1
  7 delete shipments:5 s3 o1
  10 delay shipments notice 10
  10 insert shipments:6 s1 o3
  12 insert orders:2 o3 nut
  15 restart
  21 delay shipments notice 0
  21 insert orders:3 o4 ?
  22 insert stock:2 ? ''
  23 insert shipments:7 ? o4
  24 restart

  """

test "an order is kept with gaps, which come and go with its matches" with scenarios {
  with_store(chasing_schema_text, () => {
    expect output_of("run db -", input: chasing_script) == """
      0 published orders:1 stock:0 shipments:0 deliveries:0 (+2 -0)
      1 published orders:1 stock:0 shipments:0 deliveries:1 (+0 -0)
      2 published orders:1 stock:1 shipments:0 deliveries:1 (+2 -1)
      3 published orders:1 stock:1 shipments:1 deliveries:1 (+2 -2)
      4 published orders:1 stock:1 shipments:2 deliveries:1 (+2 -0)
      5 published orders:1 stock:1 shipments:3 deliveries:1 (+0 -2)
      6 published orders:1 stock:1 shipments:4 deliveries:1 (+2 -2)
      7 published orders:1 stock:1 shipments:5 deliveries:1 (+2 -2)
      20 published orders:2 stock:1 shipments:5 deliveries:1 (+1 -0)
      20 published orders:2 stock:1 shipments:6 deliveries:1 (+1 -1)
      21 published orders:3 stock:1 shipments:6 deliveries:1 (+1 -0)
      22 published orders:3 stock:2 shipments:6 deliveries:1 (+1 -1)
      23 published orders:3 stock:2 shipments:7 deliveries:1 (+1 -1)

      """
    if each(false, true) { _ = output_of("compact db") }
    expect output_of("show db") == """
      # orders:3 stock:2 shipments:7 deliveries:1
      order item depot shipment day
      o1 bolt Hull ? ?
      o1 bolt Leeds ? ?
      o2 nut ? ? ?
      o3 nut ? s1 Wed
      o4 '?' '' '?' Tue

      """
    stamp = "orders:3 stock:2 shipments:7 deliveries:1"
    expect output_of("verify db") == "the view is the exact join at {stamp}\n"
    expect output_of("status db").lines()[0] == "view {stamp}, 5 rows"
  })
}

test "show lists the rows that one optional source has no match for" with scenarios {
  with_store(chasing_schema_text, () => {
    _ = output_of("run db -", input: chasing_script)
    heading = "# orders:3 stock:2 shipments:7 deliveries:1\norder item depot shipment day\n"
    unshipped = "o1 bolt Hull ? ?\no1 bolt Leeds ? ?\no2 nut ? ? ?\n"
    expect output_of("show db --missing shipments") == heading + unshipped
    expect output_of("show db --missing deliveries") == heading + unshipped
    expect output_of("show db --missing stock") == heading + "o2 nut ? ? ?\no3 nut ? s1 Wed\n"

    expect run_command("show db --missing orders")
      == failure(1, "orders is required, so it's never missing")
    expect run_command("show db --missing holds") == failure(1, "there's no source named holds")
    both = run_command("show db --missing stock --source stock")
    expect both.exit_code == 2 and both.stdout == "" and both.stderr.contains("--missing")
  })
}

test "a second --missing or --source doesn't give the wrong list" with scenarios {
  with_store(chasing_schema_text, () => {
    _ = output_of("run db -", input: chasing_script)
    (option, arguments) = each(
      ("--missing", "--missing shipments --missing stock"),
      ("--source", "--source stock --csv --source stock"),
    )
    result = run_command("show db {arguments}")
    expect (result.exit_code, result.stdout) == (2, "") and result.stderr.contains(option)
  })
}

data Selection { is_source: Bool, is_stock: Bool, is_joined: Bool }
type Selections = List<Selection> where it.size <= 4

test "show picks rows by at most one name, and never ignores another" (
  selections: Selections,
  as_csv: Bool,
) with scenarios {
  with_store(chasing_schema_text, () => {
    options = selections.map(each => if each.is_source { "--source" } else { "--missing" })
    var command = if as_csv { "show db --csv" } else { "show db" }
    for at, selection in selections {
      command.add(" {options[at]}{if selection.is_joined { "=" } else { " " }}")
      command.add(if selection.is_stock { "stock" } else { "shipments" })
    }

    result = run_command(command)
    if selections.size <= 1 {
      expect result.exit_code == 0
    } else {
      expect (result.exit_code, result.stdout) == (2, "")
      expect options.any(option => result.stderr.lines()[0].contains(option))
    }
  })
}

test "the other options may still be repeated" with scenarios {
  with_store(() => {
    write_file("script", intrusion)
    _ = output_of("run db script --until 0 --until 99 --commit-every 1 --commit-every 2")
    expect output_of("show db") == final_view
    expect run_command("show db --csv --csv") == run_command("show db --csv")
  })
}

test "a trace shows a count being corrected, and a gap giving way to a match" with scenarios {
  script = """
    0 insert a:1 k
    1 delay b question 2
    1 insert b:1 k ?
    2 insert b:2 k ''

    """
  with_store("a x\nb? x y", () => {
    expect output_of("run db - --trace --until 3", input: script) == """
      0 change a:1
          + k
      0 notice of a:1 arrives
      0 asking b about 1 key
      0 reply from b:0 is sent, with 0 rows
      0 reply from b:0 arrives
      0 reply from b:0 needs no correction
      0 published a:1 b:0 (+1 -0)
          + k ?
      1 change b:1
          + k '?'
      1 notice of b:1 arrives
      1 asking b about 1 key
      2 change b:2
          + k ''
      2 notice of b:2 arrives
      3 reply from b:2 is sent, with 1 count
      3 reply from b:2 arrives
      3 reply from b:2 is corrected back to b:0, by undoing
          + k ''
          + k '?'
      3 asking a about 1 key
      3 reply from a:1 is sent, with 1 row
      3 reply from a:1 arrives
      3 reply from a:1 needs no correction
      3 published a:1 b:1 (+1 -1)
          - k ?
          + k '?'
      3 asking b about 1 key

      """
  })
}

fn csv_result(stamp: Str, stdout: Str) -> CommandResult {
  CommandResult { exit_code: 0, stdout, stderr: "# {stamp}\n" }
}

const awkward_script = """
  1 insert stock:1 '3" bolt' 'Hull, 4'
  1 insert stock:1 nut '#4'
  2 insert orders:1 o1 'Acme Ltd' '3" bolt'
  2 insert orders:1 o2 "O'Neil" nut
  2 insert orders:1 o3 ? washer
  2 insert orders:1 o4 $'Café\\nNord' nut
  3 insert shipments:1 s1 o1
  3 insert shipments:1 s2 o1
  3 insert shipments:1 s3 o3

  """

test "show prints the view, a list to chase or a source as CSV" with scenarios {
  declarations = "orders order customer item\nstock? item 'depot, bay'\nshipments? shipment order\n"
  with_store(declarations, () => {
    heading = "order,customer,item,\"depot, bay\",shipment\n"
    expect run_command("show db --csv") == csv_result("orders:0 stock:0 shipments:0", heading)

    expect output_of("run db -", input: awkward_script) == """
      1 published orders:0 stock:1 shipments:0 (+0 -0)
      2 published orders:1 stock:1 shipments:0 (+4 -0)
      3 published orders:1 stock:1 shipments:1 (+3 -2)

      """
    stamp = "orders:1 stock:1 shipments:1"
    expect run_command("show db --csv") == csv_result(
      stamp,
      heading + """
        o1,Acme Ltd,"3"" bolt","Hull, 4",s1
        o1,Acme Ltd,"3"" bolt","Hull, 4",s2
        o2,O'Neil,nut,#4,
        o3,?,washer,,s3
        o4,"Café
        Nord",nut,#4,

        """,
    )
    for options in ["db --missing shipments --csv", "--csv db --missing shipments"] {
      expect run_command("show {options}")
        == csv_result(stamp, heading + "o2,O'Neil,nut,#4,\no4,\"Café\nNord\",nut,#4,\n")
    }

    for options in ["--csv --source stock", "--source stock --csv"] {
      expect run_command("show db {options}")
        == csv_result("stock:1", "item,\"depot, bay\"\n\"3\"\" bolt\",\"Hull, 4\"\nnut,#4\n")
    }

    expect run_command("show db --csv --missing orders")
      == failure(1, "orders is required, so it's never missing")
    expect output_of("show db --missing stock")
      == "# {stamp}\norder customer item 'depot, bay' shipment\no3 '?' washer ? s3\n"
  })
}

test "in the CSV, an empty value and the text ? aren't taken for missing ones" with scenarios {
  with_store(chasing_schema_text, () => {
    _ = output_of("run db -", input: chasing_script)
    expect run_command("show db --csv") == csv_result(
      "orders:3 stock:2 shipments:7 deliveries:1",
      """
        order,item,depot,shipment,day
        o1,bolt,Hull,,
        o1,bolt,Leeds,,
        o2,nut,,,
        o3,nut,,s1,Wed
        o4,?,"",?,Tue

        """,
    )
  })
}

test "what show refuses, it refuses in the same way with --csv" with scenarios {
  with_store(chasing_schema_text, () => {
    (command, exit_code) = each(
      ("show none", 1),
      ("show db --source holds", 1),
      ("show db --missing holds", 1),
      ("show db --missing stock --source stock", 2),
      ("show", 2),
    )
    refusal = run_command(command)
    expect refusal.exit_code == exit_code and refusal.stdout == ""
    expect run_command("{command} --csv") == refusal
  })
}

test "no other command takes --csv" with scenarios {
  with_store(() => {
    command = each("init db schema", "run db", "status db", "verify db", "compact db")
    result = run_command("{command} --csv")
    expect result.exit_code == 2 and result.stdout == "" and result.stderr.contains("--csv")
  })
}

test "a reader of the CSV that goes away leaves just the stamp" with scenarios {
  with_store(() => {
    process = start_command("show db --csv")
    process.close_output()
    expect process.wait_for_exit(1m) == 141
    expect process.stderr() == "# orders:0 stock:0 shipments:0\n"
  })
}

test "a store that's compacted while it lags catches up, and later scripts carry on"
    with scenarios {
  script = """
    0 insert stock:1 bolt Leeds
    1 insert orders:1 o1 bolt
    5 delay stock question 4
    5 insert orders:2 o2 bolt
    6 delete stock:2 bolt Leeds
    6 insert stock:2 bolt Hull

    """
  with_store("orders order item\nstock item depot\n", () => {
    expect output_of("run db - --until 7", input: script)
      == "0 published orders:0 stock:1 (+0 -0)\n1 published orders:1 stock:1 (+1 -0)\n"
    expect output_of("compact db") == ""
    expect output_of("status db") == """
      view orders:1 stock:1, 1 row
      source orders:2, 2 rows, 1 unapplied
      source stock:2, 1 row, 1 unapplied

      """
    expect output_of("run db --trace") == """
      0 notice of orders:2 arrives
      0 asking stock about 1 key
      0 notice of stock:2 arrives
      0 reply from stock:2 is sent, with 1 row
      0 reply from stock:2 arrives
      0 reply from stock:2 is corrected back to stock:1, by undoing
          - bolt Leeds
          + bolt Hull
      0 published orders:2 stock:1 (+1 -0)
          + o2 bolt Leeds
      0 asking orders about 1 key
      0 reply from orders:2 is sent, with 2 rows
      0 reply from orders:2 arrives
      0 reply from orders:2 needs no correction
      0 published orders:2 stock:2 (+2 -2)
          - o1 bolt Leeds
          - o2 bolt Leeds
          + o1 bolt Hull
          + o2 bolt Hull

      """
    expect output_of("run db - --trace", input: script + "7 resend orders:2\n")
      == "7 notice of orders:2 is a repeat, and is ignored\n"
    expect run_command("run db -", input: "0 insert orders:3 o9 nut\n1 insert stock:2 bolt York\n")
      == failure(1, "line 2: stock:2 was already made, with other rows")
    expect output_of("run db - --commit-every 1 --until 0 --until 5", input: """
      0 delay orders notice 5
      0 insert orders:3 o3 bolt
      1 delay orders notice 0
      1 delete orders:4 o1 bolt
      6 insert stock:3 bolt York

      """)
      == "5 published orders:4 stock:2 (+1 -1)\n"
  })
}
