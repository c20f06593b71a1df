// The command `run`, on scripts whose output is written out in full.
import server/scenarios { read_file_bytes, run_command, write_file }
import ./fixtures { chasing_schema_text, chasing_script, intrusion, view_after_intrusion }
import ./machine { failure, output_of, with_store }

test "a run publishes each view, and running it again changes nothing" with scenarios {
  with_store(() => {
    write_file("script", intrusion)
    expect output_of("run db script") == """
      0 published orders:0 stock:1 shipments:0 (+0 -0)
      0 published orders:0 stock:1 shipments:1 (+0 -0)
      15 published orders:1 stock:1 shipments:1 (+1 -0)
      15 published orders:1 stock:2 shipments:1 (+1 -1)

      """
    expect output_of("run db script") == "" and output_of("run db") == ""
    expect output_of("show db") == view_after_intrusion
    expect output_of("show db --source stock") == "# stock:2\nitem depot\nbolt Hull\n"
  })
}

test "a run that stops in the middle of a question is caught up by the next" with scenarios {
  with_store(() => {
    write_file("script", intrusion)
    _ = output_of("run db script --until 12")
    expect output_of("status db") == """
      view orders:0 stock:1 shipments:1, 0 rows
      source orders:1, 1 row, 1 unapplied
      source stock:2, 1 row, 1 unapplied
      source shipments:1, 1 row, 0 unapplied

      """
    expect output_of("run db") == """
      0 published orders:1 stock:1 shipments:1 (+1 -0)
      0 published orders:1 stock:2 shipments:1 (+1 -1)

      """
    expect output_of("show db") == view_after_intrusion
  })
}

test "a trace shows a correction, a restart and what's ignored after it" with scenarios {
  script = """
    0 delay b question 2
    0 insert a:1 'New York'
    1 insert b:1 'New York'
    1 restart
    2 resend a:1

    """
  with_store("a x\nb x", () => {
    expect output_of("run db - --trace", input: script) == """
      0 change a:1
          + 'New York'
      0 notice of a:1 arrives
      0 asking b about 1 key
      1 change b:1
          + 'New York'
      1 headquarters restarts from a:0 b:0
      1 notice of a:1 arrives
      1 asking b about 1 key
      1 notice of b:1 arrives
      2 notice of a:1 is a repeat, and is ignored
      3 reply from b:1 is sent, with 1 row
      3 reply from b:1 arrives
      3 reply from b:1 is corrected back to b:0, by undoing
          + 'New York'
      3 published a:1 b:0 (+0 -0)
      3 asking a about 1 key
      3 reply from a:1 is sent, with 1 row
      3 reply from a:1 arrives
      3 reply from a:1 needs no correction
      3 published a:1 b:1 (+1 -0)
          + 'New York'

      """
  })
}

test "a restart hurries a notice if the link has sped up, and never holds it back" with scenarios {
  with_store(() => {
    (delay, tick) = each((0, 5), (3, 8), (10, 10), (99, 10))
    expect output_of("run db -", input: """
      0 delay orders notice 10
      0 insert orders:1 o1 bolt
      5 delay orders notice {delay}
      5 restart

      """)
      == "{tick} published orders:1 stock:0 shipments:0 (+0 -0)\n"
  })
}

test "a late notice is applied once, though headquarters restarts twice while it waits"
    with scenarios {
  with_store(() => {
    expect output_of("run db -", input: """
      0 insert orders:1 o1 bolt
      0 insert orders:1 o2 bolt
      0 insert orders:1 o3 nut
      5 insert shipments:1 s1 o2
      10 insert stock:1 bolt Hull
      10 insert stock:1 bolt Leeds
      10 insert stock:1 nut York
      20 delay orders notice 10
      20 delete orders:2 o2 bolt
      20 insert orders:2 o2 nut
      20 restart
      20 restart

      """)
      == """
        0 published orders:1 stock:0 shipments:0 (+0 -0)
        5 published orders:1 stock:0 shipments:1 (+0 -0)
        10 published orders:1 stock:1 shipments:1 (+2 -0)
        30 published orders:2 stock:1 shipments:1 (+1 -2)

        """
    expect output_of("show db")
      == "# orders:2 stock:1 shipments:1\norder item depot ship\no2 nut York s1\n"
  })
}

test "an order is kept with gaps, which come and go with its matches" with scenarios {
  with_store(chasing_schema_text, () => {
    expect output_of("run db -", input: chasing_script) == """
      0 published orders:1 stock:0 shipments:0 deliveries:0 (+2 -0)
      1 published orders:1 stock:0 shipments:0 deliveries:1 (+0 -0)
      2 published orders:1 stock:1 shipments:0 deliveries:1 (+2 -1)
      3 published orders:1 stock:1 shipments:1 deliveries:1 (+2 -2)
      4 published orders:1 stock:1 shipments:2 deliveries:1 (+2 -0)
      5 published orders:1 stock:1 shipments:3 deliveries:1 (+0 -2)
      6 published orders:1 stock:1 shipments:4 deliveries:1 (+2 -2)
      7 published orders:1 stock:1 shipments:5 deliveries:1 (+2 -2)
      20 published orders:2 stock:1 shipments:5 deliveries:1 (+1 -0)
      20 published orders:2 stock:1 shipments:6 deliveries:1 (+1 -1)
      21 published orders:3 stock:1 shipments:6 deliveries:1 (+1 -0)
      22 published orders:3 stock:2 shipments:6 deliveries:1 (+1 -1)
      23 published orders:3 stock:2 shipments:7 deliveries:1 (+1 -1)

      """
    if each(false, true) { _ = output_of("compact db") }
    expect output_of("show db") == """
      # orders:3 stock:2 shipments:7 deliveries:1
      order item depot shipment day
      o1 bolt Hull ? ?
      o1 bolt Leeds ? ?
      o2 nut ? ? ?
      o3 nut ? s1 Wed
      o4 '?' '' '?' Tue

      """
    stamp = "orders:3 stock:2 shipments:7 deliveries:1"
    expect output_of("verify db") == "the view is the exact join at {stamp}\n"
    expect output_of("status db").lines()[0] == "view {stamp}, 5 rows"
  })
}

test "a trace shows a count being corrected, and a gap giving way to a match" with scenarios {
  script = """
    0 insert a:1 k
    1 delay b question 2
    1 insert b:1 k ?
    2 insert b:2 k ''

    """
  with_store("a x\nb? x y", () => {
    expect output_of("run db - --trace --until 3", input: script) == """
      0 change a:1
          + k
      0 notice of a:1 arrives
      0 asking b about 1 key
      0 reply from b:0 is sent, with 0 rows
      0 reply from b:0 arrives
      0 reply from b:0 needs no correction
      0 published a:1 b:0 (+1 -0)
          + k ?
      1 change b:1
          + k '?'
      1 notice of b:1 arrives
      1 asking b about 1 key
      2 change b:2
          + k ''
      2 notice of b:2 arrives
      3 reply from b:2 is sent, with 1 count
      3 reply from b:2 arrives
      3 reply from b:2 is corrected back to b:0, by undoing
          + k ''
          + k '?'
      3 asking a about 1 key
      3 reply from a:1 is sent, with 1 row
      3 reply from a:1 arrives
      3 reply from a:1 needs no correction
      3 published a:1 b:1 (+1 -1)
          - k ?
          + k '?'
      3 asking b about 1 key

      """
  })
}

test "a view that keeps changing is compacted as it runs" with scenarios {
  depot = "d".repeat(1000)
  var script = "0 insert orders:1 o1 bolt\n0 insert shipments:1 s1 o1\n"
  for number in 1..=201 {
    script.add(
      "{number} {if number % 2 == 1 { "insert" } else { "delete" }} stock:{number} bolt {depot}\n"
    )
  }

  with_store(() => {
    _ = output_of("run db - --commit-every 50", input: script)
    expect read_file_bytes("db/view/records.0") is none
    expect output_of("show db")
      == "# orders:1 stock:201 shipments:1\norder item depot ship\no1 bolt {depot} s1\n"
  })
}

test "a store that's compacted while it lags catches up, and later scripts carry on"
    with scenarios {
  script = """
    0 insert stock:1 bolt Leeds
    1 insert orders:1 o1 bolt
    5 delay stock question 4
    5 insert orders:2 o2 bolt
    6 delete stock:2 bolt Leeds
    6 insert stock:2 bolt Hull

    """
  with_store("orders order item\nstock item depot\n", () => {
    expect output_of("run db - --until 7", input: script)
      == "0 published orders:0 stock:1 (+0 -0)\n1 published orders:1 stock:1 (+1 -0)\n"
    expect output_of("compact db") == ""
    expect output_of("status db") == """
      view orders:1 stock:1, 1 row
      source orders:2, 2 rows, 1 unapplied
      source stock:2, 1 row, 1 unapplied

      """
    expect output_of("run db --trace") == """
      0 notice of orders:2 arrives
      0 asking stock about 1 key
      0 notice of stock:2 arrives
      0 reply from stock:2 is sent, with 1 row
      0 reply from stock:2 arrives
      0 reply from stock:2 is corrected back to stock:1, by undoing
          - bolt Leeds
          + bolt Hull
      0 published orders:2 stock:1 (+1 -0)
          + o2 bolt Leeds
      0 asking orders about 1 key
      0 reply from orders:2 is sent, with 2 rows
      0 reply from orders:2 arrives
      0 reply from orders:2 needs no correction
      0 published orders:2 stock:2 (+2 -2)
          - o1 bolt Leeds
          - o2 bolt Leeds
          + o1 bolt Hull
          + o2 bolt Hull

      """
    expect output_of("run db - --trace", input: script + "7 resend orders:2\n")
      == "7 notice of orders:2 is a repeat, and is ignored\n"
    expect run_command("run db -", input: "0 insert orders:3 o9 nut\n1 insert stock:2 bolt York\n")
      == failure(1, "line 2: stock:2 was already made, with other rows")
    expect output_of("run db - --commit-every 1 --until 0 --until 5", input: """
      0 delay orders notice 5
      0 insert orders:3 o3 bolt
      1 delay orders notice 0
      1 delete orders:4 o1 bolt
      6 insert stock:3 bolt York

      """)
      == "5 published orders:4 stock:2 (+1 -1)\n"
  })
}
