// The command `show`: which rows it picks, and how it prints them as CSV.
import server/scenarios { CommandResult, run_command, start_command }
import ./fixtures { chasing_schema_text, chasing_script }
import ./machine { failure, output_of, with_store }

test "show lists the rows that one optional source has no match for" with scenarios {
  with_store(chasing_schema_text, () => {
    _ = output_of("run db -", input: chasing_script)
    heading = "# orders:3 stock:2 shipments:7 deliveries:1\norder item depot shipment day\n"
    unshipped = "o1 bolt Hull ? ?\no1 bolt Leeds ? ?\no2 nut ? ? ?\n"
    expect output_of("show db --missing shipments") == heading + unshipped
    expect output_of("show db --missing deliveries") == heading + unshipped
    expect output_of("show db --missing stock") == heading + "o2 nut ? ? ?\no3 nut ? s1 Wed\n"

    expect run_command("show db --missing orders")
      == failure(1, "orders is required, so it's never missing")
    expect run_command("show db --missing holds") == failure(1, "there's no source named holds")
    both = run_command("show db --missing stock --source stock")
    expect both.exit_code == 2 and both.stdout == "" and both.stderr.contains("--missing")
  })
}

test "a second --missing or --source is a wrong command line" with scenarios {
  with_store(chasing_schema_text, () => {
    _ = output_of("run db -", input: chasing_script)
    (option, arguments) = each(
      ("--missing", "--missing shipments --missing stock"),
      ("--source", "--source stock --csv --source stock"),
    )
    result = run_command("show db {arguments}")
    expect (result.exit_code, result.stdout) == (2, "") and result.stderr.contains(option)
  })
}

data Selection { is_source: Bool, is_stock: Bool, is_joined: Bool }
type Selections = List<Selection> where it.size <= 4

test "show picks rows by at most one name, and never ignores another" (
  selections: Selections,
  as_csv: Bool,
) with scenarios {
  with_store(chasing_schema_text, () => {
    options = selections.map(each => if each.is_source { "--source" } else { "--missing" })
    var command = if as_csv { "show db --csv" } else { "show db" }
    for at, selection in selections {
      command.add(" {options[at]}{if selection.is_joined { "=" } else { " " }}")
      command.add(if selection.is_stock { "stock" } else { "shipments" })
    }

    result = run_command(command)
    if selections.size <= 1 {
      expect result.exit_code == 0
    } else {
      expect (result.exit_code, result.stdout) == (2, "")
      expect options.any(option => result.stderr.lines()[0].contains(option))
    }
  })
}

fn csv_result(stamp: Str, stdout: Str) -> CommandResult {
  CommandResult { exit_code: 0, stdout, stderr: "# {stamp}\n" }
}

const awkward_script = """
  1 insert stock:1 '3" bolt' 'Hull, 4'
  1 insert stock:1 nut '#4'
  2 insert orders:1 o1 'Acme Ltd' '3" bolt'
  2 insert orders:1 o2 "O'Neil" nut
  2 insert orders:1 o3 ? washer
  2 insert orders:1 o4 $'Café\\nNord' nut
  3 insert shipments:1 s1 o1
  3 insert shipments:1 s2 o1
  3 insert shipments:1 s3 o3

  """

test "show prints the view, a list to chase or a source as CSV" with scenarios {
  declarations = "orders order customer item\nstock? item 'depot, bay'\nshipments? shipment order\n"
  with_store(declarations, () => {
    heading = "order,customer,item,\"depot, bay\",shipment\n"
    expect run_command("show db --csv") == csv_result("orders:0 stock:0 shipments:0", heading)

    expect output_of("run db -", input: awkward_script) == """
      1 published orders:0 stock:1 shipments:0 (+0 -0)
      2 published orders:1 stock:1 shipments:0 (+4 -0)
      3 published orders:1 stock:1 shipments:1 (+3 -2)

      """
    stamp = "orders:1 stock:1 shipments:1"
    expect run_command("show db --csv") == csv_result(
      stamp,
      heading + """
        o1,Acme Ltd,"3"" bolt","Hull, 4",s1
        o1,Acme Ltd,"3"" bolt","Hull, 4",s2
        o2,O'Neil,nut,#4,
        o3,?,washer,,s3
        o4,"Café
        Nord",nut,#4,

        """,
    )
    for options in ["db --missing shipments --csv", "--csv db --missing shipments"] {
      expect run_command("show {options}")
        == csv_result(stamp, heading + "o2,O'Neil,nut,#4,\no4,\"Café\nNord\",nut,#4,\n")
    }

    for options in ["--csv --source stock", "--source stock --csv"] {
      expect run_command("show db {options}")
        == csv_result("stock:1", "item,\"depot, bay\"\n\"3\"\" bolt\",\"Hull, 4\"\nnut,#4\n")
    }

    expect run_command("show db --csv --missing orders")
      == failure(1, "orders is required, so it's never missing")
    expect output_of("show db --missing stock")
      == "# {stamp}\norder customer item 'depot, bay' shipment\no3 '?' washer ? s3\n"
  })
}

test "in the CSV, an empty value and the text ? aren't taken for missing ones" with scenarios {
  with_store(chasing_schema_text, () => {
    _ = output_of("run db -", input: chasing_script)
    expect run_command("show db --csv") == csv_result(
      "orders:3 stock:2 shipments:7 deliveries:1",
      """
        order,item,depot,shipment,day
        o1,bolt,Hull,,
        o1,bolt,Leeds,,
        o2,nut,,,
        o3,nut,,s1,Wed
        o4,?,"",?,Tue

        """,
    )
  })
}

test "what show refuses, it refuses in the same way with --csv" with scenarios {
  with_store(chasing_schema_text, () => {
    (command, exit_code) = each(
      ("show none", 1),
      ("show db --source holds", 1),
      ("show db --missing holds", 1),
      ("show db --missing stock --source stock", 2),
      ("show", 2),
    )
    refusal = run_command(command)
    expect refusal.exit_code == exit_code and refusal.stdout == ""
    expect run_command("{command} --csv") == refusal
  })
}

test "a reader of the CSV that goes away leaves just the stamp" with scenarios {
  with_store(() => {
    process = start_command("show db --csv")
    process.close_output()
    expect process.wait_for_exit(1m) == 141
    expect process.stderr() == "# orders:0 stock:0 shipments:0\n"
  })
}
