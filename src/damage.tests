// The real main, on stores whose files were lost or mixed up with other stores'.
import server/scenarios { read_file_bytes, remove_file, run_command, write_file }
import ./fixtures { intrusion, narrow_schema_text }
import ./machine {
  Deed, diverged, expect_damage, failure, files_in, full_readers, output_of, replace_folder,
  with_store,
}

test "a lost schema is damage, and init doesn't hide it" with scenarios {
  with_store(() => {
    write_file("narrow", narrow_schema_text)

    // With the second script only a source's log has a record, and the view's is empty.
    write_file("both", intrusion)
    write_file("source", "0 delay stock notice 5\n0 insert stock:1 a b\n")
    _ = output_of(each("run db both", "run db source --until 0", "compact db"))
    remove_file("db/schema")
    for command in full_readers + ["show db", "show db --csv", "init db schema", "init db narrow"] {
      expect_damage(command, "db/schema", "it's missing")
    }
  })
}

const foreign = "it belongs to another store or source"

// Runs a scene in which db has played the example, and rival is another store at the same stamp.
fn with_rival(scene: fn()) {
  with_store(() => {
    _ = output_of("run db -", input: intrusion)
    _ = output_of("init rival schema")
    _ = output_of("run rival -", input: """
      0 insert stock:1 nut A
      0 insert stock:2 bolt B
      0 insert orders:1 o2 nut
      0 insert shipments:1 s2 o2

      """)
    scene()
  })
}

test "a source from another store, or another source of this one, is damage" with scenarios {
  with_rival(() => {
    replace_folder("db/sources/stock", each("rival/sources/stock", "db/sources/orders"))
    write_file("more", each("0 insert shipments:2 s2 o1\n", "0 delete orders:2 o1 bolt\n"))
    for command in full_readers
        + ["run db more", "show db --source stock", "show db --source stock --csv"] {
      expect_damage(command, "db/sources/stock", foreign)
    }

    expect output_of("show db").ends_with("\no1 bolt Hull s1\n")
  })
}

test "a view or a schema from another store is damage" with scenarios {
  with_rival(() => {
    write_file("narrow", narrow_schema_text)
    _ = output_of("init small narrow")
    _ = output_of("run small -", input: "0 insert a:1 p\n0 insert b:1 q\n0 insert c:1 r\n")
    other = each("rival", "small")
    if each(false, true) { _ = output_of("compact {other}") }
    if each(false, true) {
      replace_folder("db/view", "{other}/view")
    } else {
      write_file("db/schema", files_in(other)["{other}/schema"])
    }

    for command in full_readers + ["show db", "show db --csv"] {
      expect_damage(command, "db/view", foreign)
    }
  })
}

test "a store keeps its id when it's copied whole, or made again" with scenarios {
  with_rival(() => {
    shown = output_of("show rival")
    replace_folder("db", "rival")
    _ = output_of("init db schema")
    expect output_of("run db") == "" and output_of("show db") == shown
  })
}

test "a log from a copy that went another way is damage" with scenarios {
  with_store(() => {
    _ = output_of("run db -", input: intrusion)
    replace_folder("copy", "db")
    _ = output_of("run db -", input: "0 insert stock:3 bolt York\n")
    _ = output_of("run copy -", input: "0 insert stock:3 bolt Bath\n")
    if each(false, true) { _ = output_of("compact db") + output_of("compact copy") }

    place = each("sources/stock", "view")
    if each(false, true) {
      _ = output_of(
        "run {if place == "view" { "db" } else { "copy" }} -",
        input: "0 insert stock:4 a b\n",
      )
    }

    replace_folder("db/{place}", "copy/{place}")
    for command in full_readers { expect_damage(command, "db/sources/stock", diverged) }
  })
}

test "a view that's put back from a backup is exact, and catches up" with scenarios {
  with_store(() => {
    _ = output_of("run db - --until 12", input: intrusion)
    replace_folder("backup", "db")
    _ = output_of("run db -", input: concat([intrusion, "20 insert stock:3 bolt York\n"]))
    shown = output_of("show db")
    replace_folder("db/view", "backup/view")
    expect output_of("verify db") == "the view is the exact join at orders:0 stock:1 shipments:1\n"
    _ = output_of("run db")
    expect output_of("show db") == shown
  })
}

test "a source that's put back to before the view is reported" with scenarios {
  with_store(() => {
    empty_head = read_file_bytes("db/sources/stock/head") else panic("init makes it")
    _ = output_of("run db -", input: "0 insert stock:1 a b\n")
    write_file("db/sources/stock/head", empty_head)
    expect run_command(each("run db", "status db"))
      == failure(3, "db/sources/stock is damaged: it lacks changes that the view has applied")
  })
}

test "a source that's put back is damage, though the view hadn't applied what it lost"
    with scenarios {
  with_store(() => {
    _ = output_of("run db -", input: "0 insert stock:1 bolt Hull\n")
    replace_folder("backup", "db")
    late = "0 delay stock notice 100\n0 insert stock:2 bolt Leeds\n"
    _ = output_of("run db - --until 5", input: late)
    replace_folder("db/sources/stock", "backup/sources/stock")
    for command in full_readers { expect_damage(command, "db/sources/stock", diverged) }
  })
}

const source_names: List<Text> = ["orders", "stock", "shipments"]

type Deeds = List<(u8, Deed)> where it.size <= 4

// Does these to db, and counts each source's changes in `positions`.
fn carry_out(deeds: Deeds, edit positions: List<Int>) {
  for (choice, deed) in deeds {
    source = Int(choice) % source_names.size
    deed.carry_out("db", source_names[source], edit positions[source], "v{positions[source] + 1}")
  }
}

test "logs that are put back are damage just when a change is lost and the view is kept" (
  earlier: Deeds,
  later: Deeds,
  is_source_put_back: [Bool; 3],
  is_view_put_back: Bool,
) with scenarios {
  with_store(() => {
    var positions: List<Int> = [0, 0, 0]
    carry_out(earlier, edit positions)
    replace_folder("backup", "db")
    backed_up = copy positions
    carry_out(later, edit positions)

    var losers = List<Text>()
    for source, name in source_names {
      if not is_source_put_back[source] { continue }
      replace_folder("db/sources/{name}", "backup/sources/{name}")
      if backed_up[source] < positions[source] { losers.push(name) }
    }

    if is_view_put_back { replace_folder("db/view", "backup/view") }
    for command in full_readers {
      result = run_command(command)
      if losers.first() is some(name) and not is_view_put_back {
        expect result.exit_code == 3 and result.stderr.contains("db/sources/{name} is damaged")
      } else {
        expect result.exit_code == 0
      }
    }
  })
}

test "any file that's lost, cut short or changed is reported" with scenarios {
  with_store(() => {
    _ = output_of("run db -", input: intrusion)
    if each(false, true) { _ = output_of("compact db") }
    expect files_in("db").size == 9
    for path, intact in files_in("db") {
      remove_file(path)
      expect_damage("status db", path, "it's missing")
      write_file(path, intact[..3])
      expect_damage("run db", path, "it's cut short")
      write_file(path, intact[..intact.size - 1] + [intact[intact.size - 1] ^ 1])
      expect_damage("compact db", path, "its checksum is wrong")
      write_file(path, intact)
    }
  })
}
