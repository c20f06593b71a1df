// The real main, on stores that were made before there were ids.
import server/scenarios { run_command, write_file }
import ./fixtures { unlabeled }
import ./machine {
  diverged, expect_damage, failure, files_in, full_readers, output_of, replace_folder, with_machine,
}

fn with_unlabeled_stores(scene: fn()) {
  with_machine(() => {
    for (name, contents) in unlabeled { write_file(name, contents) }
    scene()
  })
}

test "a store from before ids can be run, compacted and shown" with scenarios {
  with_unlabeled_stores(() => {
    expect output_of("run db -", input: "0 insert shipments:2 s2 o1\n")
      == "0 published orders:1 stock:2 shipments:2 (+1 -0)\n"
    _ = output_of("compact db")
    expect output_of("show db")
      == "# orders:1 stock:2 shipments:2\norder item depot ship\no1 bolt Hull s1\no1 bolt Hull s2\n"
  })
}

test "a view with the wrong columns is damage, even with no id" with scenarios {
  with_unlabeled_stores(() => {
    replace_folder("db/view", "narrow/view")
    for command in full_readers + ["show db"] {
      expect_damage(command, "db/view", "its rows don't have the schema's columns")
    }
  })
}

test "verify notices a source that was swapped for another" with scenarios {
  with_unlabeled_stores(() => {
    replace_folder("db/sources/shipments", "rival/sources/shipments")
    expect run_command("verify db")
      == failure(3, "the view isn't the join at its stamp: 1 missing, 1 extra")
  })
}

test "no run builds on a swapped source, even with no id" with scenarios {
  with_unlabeled_stores(() => {
    has_marks = each(false, true)
    if has_marks { _ = output_of("run db") }
    replace_folder("db/sources/stock", "rival/sources/stock")
    write_file("more", each("0 insert shipments:2 s2 o1\n", "0 delete orders:2 o1 bolt\n"))
    if has_marks {
      return expect_damage("run db more", "db/sources/stock", diverged)
    }

    before = files_in("db")
    expect run_command("run db more")
      == failure(3, "the view isn't the join at its stamp: 1 missing, 1 extra")
    expect files_in("db") == before
  })
}
