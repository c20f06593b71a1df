// The command `init`: what it makes, what it refuses, and what it leaves alone.
import io
import sim
import server/scenarios {
  check_all_or_nothing, check_concurrent, main_host, power_loss, remove_file, run_command,
  write_file,
}
import ./fixtures { chasing_schema_text, intrusion, narrow_schema_text }
import ./log
import ./machine { failure, files_in, output_of, with_machine, with_store }

test "a new store is empty" with scenarios {
  with_store(() => {
    expect output_of("show db") == "# orders:0 stock:0 shipments:0\norder item depot ship\n"
    expect output_of("show db --source shipments") == "# shipments:0\nship order\n"
    expect output_of("status db") == """
      view orders:0 stock:0 shipments:0, 0 rows
      source orders:0, 0 rows, 0 unapplied
      source stock:0, 0 rows, 0 unapplied
      source shipments:0, 0 rows, 0 unapplied

      """
  })
}

test "a schema with an optional source that can't be joined makes no store" with scenarios {
  (text, message) = each(
    (
      "orders order item\ndeliveries? shipment day\nshipments? shipment order\n",
      "line 2: deliveries is optional, but shares no column with a required source or an earlier optional one",
    ),
    (
      "shipments? shipment order\nholds? order\norders order item\n",
      "line 2: holds is optional, but has no column of its own",
    ),
    ("orders? order item\n", "line 1: orders is optional, but no source is required"),
  )
  with_machine(text, () => {
    expect run_command("init db schema") == failure(1, message)
    expect run_command("status db") == failure(1, "there's no store there, so make one with init")
  })
}

test "a schema that differs only in a ? is another schema" with scenarios {
  with_machine(chasing_schema_text, () => {
    write_file("other", chasing_schema_text.replace("stock?", "stock"))
    expect output_of("init db schema") == "" and output_of("init db schema") == ""
    expect run_command("init db other") == failure(1, "there's a store with another schema there")
  })
}

test "whatever fails, init makes a whole store or none" with scenarios {
  with_machine(() => check_all_or_nothing("init db schema", reads: ["status db"]))
}

test "of two inits at once, one wins" with scenarios {
  set_time_limit(120s)
  with_machine(() => {
    write_file("other", "a x\n")
    check_concurrent("init db schema", "init db other", reads: ["status db"])
  })
}

test "a run on a store whose init was killed survives a power cut" with scenarios {
  set_time_limit(120s)
  with_machine("p a", "0 insert p:1 k\n", () => {
    simulate(only: [:crash], () => { _ = run_command("init db schema") })
    if each(false, true) { _ = output_of("init db schema") }
    if run_command("run db script").exit_code == 1 { return }  // There's no store yet.
    power_loss()
    expect output_of("show db") == "# p:1\na\nk\n"
  })
}

test "empty logs with no schema are an init that didn't finish" with scenarios {
  with_store(() => {
    remove_file("db/schema")
    expect run_command("show db").exit_code == 1
    write_file("narrow", narrow_schema_text)
    _ = output_of("init db narrow")
    expect output_of("show db") == "# a:0 b:0 c:0\nx y z\n"
  })
}

test "an init that didn't finish can be run again, and other files are left alone" with scenarios {
  with_store(() => {
    others: List<Text> = ["db/notes.txt", "db/view/head.txt", "db/sources/holds/head"]
    for path in others { write_file(path, "mine") }
    if each(false, true) { _ = output_of("run db") }
    remove_file("db/schema")
    if each(false, true) { remove_file("db/sources/stock/head") }
    _ = output_of("init db schema")
    _ = output_of("run db -", input: intrusion)
    expect others.all(path => files_in("db")[path] == "mine".bytes)
  })
}

// Every file and folder on the machine.
fn whole_disk() -> (Map<Text, List<u8>>, Map<Text, Bool>) {
  main_host().edit_disk(disk => (copy disk.files, copy disk.folders))
}

// The init names the file that's in its way, and makes and changes nothing.
fn expect_in_the_way(command: Str, file: Str) {
  before = whole_disk()
  expect run_command(command) == failure(1, "{file} is in the way, and init won't replace it")
  expect whole_disk() == before
}

test "init doesn't replace a file of mine" with scenarios {
  with_store(() => {
    path = each("u/view/head", "u/sources/stock/head")
    write_file(path, "my list of heads of department\n")
    expect_in_the_way("init u schema", path)
  })
}

test "init doesn't replace a file of mine that comes while it's at work" with scenarios {
  with_machine(() => {
    path: Path = each("db/view/head", "db/sources/stock/head", "db/schema")
    var operation = 1
    loop {
      io.remove_tree("db")
      (result, written) = sim.pause_at_file_operation(
        operation,
        1m,
        () => run_command("init db schema"),
        _ => {
          is_free = not io.exists(path)
          if is_free { write_file("{path}", "mine") }
          is_free
        },
      )

      if written != true { break }
      expect result.exit_code != 0 and io.read_text(path) == "mine"
      operation += 1
    }

    expect operation > 5
  })
}

test "init doesn't take another store's source for its view" with scenarios {
  with_store(() => {
    write_file("first", "view k a\nother k b\n")
    _ = output_of("init outer first")
    expect_in_the_way("init outer/sources schema", "outer/sources/view/head")
    expect output_of("show outer --source view") == "# view:0\nk a\n"
  })
}

// Stores in these folders, with sources of these names, want the same names for their files.
const nested_folders: List<Text> = ["d", "d/sources", "d/view", "d/sources/sources"]
const awkward_names: List<Text> = ["view", "sources", "a"]

type Tenant =
  | store(folder: u8, source: u8, is_used: Bool)
  | note(folder: u8, source: u8?, is_empty: Bool)  // where a source's head would be, or the view's
  | stray_head(folder: u8)                         // of a view that has records elsewhere

type Tenants = List<Tenant> where it.size <= 6

fn pick(choices: [Text], choice: u8) -> Text { choices[Int(choice) % choices.size] }

test "whatever is in a folder, init changes no file that was there" (tenants: Tenants)
    with scenarios {
  with_store(() => {
    _ = output_of("run db -", input: intrusion)
    for tenant in tenants {
      match tenant {
        :note(folder, source, is_empty) => {
          place = if source is some(at) { "sources/{pick(awkward_names, at)}" } else { "view" }
          write_file(
            "{pick(nested_folders, folder)}/{place}/head",
            if is_empty { "" } else { "mine" },
          )
        }
        :stray_head(folder) =>
          write_file("{pick(nested_folders, folder)}/view/head", files_in("db")["db/view/head"])
        :store(folder, source, is_used) => {
          (top, name) = (pick(nested_folders, folder), pick(awkward_names, source))
          write_file("schema", "{name} x\n")
          before = whole_disk()
          exit_code = run_command("init {top} schema").exit_code
          after = whole_disk()
          expect before.0.all((path, contents) => after.0.get(path) == contents)
          expect exit_code == 0 or after == before
          if exit_code == 0 and is_used {
            _ = run_command("run {top} -", input: "0 insert {name}:1 k\n")
          }
        }
      }
    }
  })
}

// Makes empty logs as `init` did before there were ids.
fn make_unlabeled_logs(places: [Text]) {
  for place in places { log.create(io.Folder.open_to_edit("."), place, "") }
}

test "an init from before ids that didn't finish can be run again" with scenarios {
  with_store(() => {
    make_unlabeled_logs(["old/view", "old/sources/orders"])
    expect output_of("init old schema") == "" and output_of("run old") == ""
  })
}

test "init doesn't take a log of a store from before ids for its own" with scenarios {
  with_store(() => {
    make_unlabeled_logs(["old/view", "old/sources/view"])
    write_file("old/schema", files_in("db")["db/schema"])
    if each(false, true) { make_unlabeled_logs(["old/sources/sources"]) }
    expect_in_the_way("init old/sources schema", "old/sources/view/head")

    make_unlabeled_logs(["new/sources/view"])
    write_file("new/sources/schema", files_in("db")["db/schema"])
    write_file("first", "view k a\n")
    expect_in_the_way("init new first", "new/sources/view/head")
  })
}
