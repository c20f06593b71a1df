import tasks
import server/scenarios { write_file }
import ./fixtures { chasing_schema_text, intrusion, rows_of, view_after_intrusion }
import ./machine { output_of, with_store }
import ./model { Model, Shape, inner_shapes }

test "the fresh join is the model's" (shape: Shape, seed: u32, step_count: u8) {
  model = Model(shape, seed, step_count)
  tables = model.tables.map(history => history[history.size - 1])
  expect join(schema.parse(shape.declarations), tables) == model.join_at(model.final_positions())
}

test "a row with no match is kept once, and its gap matches nothing" {
  orders = rows_of(["o1 bolt", "o2 nut"])
  stock = rows_of(["bolt Hull", "bolt Leeds", "pin York"])
  deliveries = Set<Row>.of([["", "Mon"], ["?", "Tue"], ["s2", "Wed"]])
  expect join(schema.parse(chasing_schema_text), [orders, stock, rows_of(["s2 o2"]), deliveries])
    == rows_of(["o1 bolt Hull ? ?", "o1 bolt Leeds ? ?", "o2 nut ? s2 Wed"])
}

// Joins tables of a few thousand rows, in far less memory than a million rows would take.
fn size_of_join(declarations: Str, tables: [Set<Row>]) -> Int {
  declared = schema.parse(declarations)
  tasks.isolated(limits: tasks.Limits { memory: 16 << 20 }, () => join(declared, tables).size)
}

test "orders that many depots could ship don't fill the memory" {
  orders = Set<Row>.of(List.filled_by(2000, order => ["o{order}", "bolt"]))
  stock = Set<Row>.of(List.filled_by(500, depot => ["bolt", "d{depot}"]))
  shipments = Set<Row>.of(List.filled_by(2000, order => ["o{order}", "d{order % 500}"]))
  declarations = "orders order item\nstock item depot\nshipments order depot"
  expect size_of_join(declarations, [orders, stock, shipments]) == 2000
}

test "in any shape, a small join takes little memory, whichever table makes it small" {
  shape = each(inner_shapes())
  declared = schema.parse(shape.declarations)

  // Any two of these tables join in a million rows or more.
  var crowded = Set<Row>()
  for number in 0..1000 { crowded.extend([["hub", "v{number}"], ["v{number}", "hub"]]) }

  var tables = List.filled(declared.tables.size, crowded)
  tables[each(0..tables.size)].clear()
  expect size_of_join(shape.declarations, tables) == 0

  // No three of these rows make a triangle, though no table is small.
  if shape is :cycle {
    expect size_of_join(shape.declarations, [crowded, crowded, crowded]) == 0
  }
}

test "verify joins the sources at the stamp, and not as they are now" with scenarios {
  with_store(() => {
    write_file("script", concat([
      intrusion,
      "20 delay stock notice 9\n20 delete stock:3 bolt Hull\n",
    ]))
    _ = output_of("run db script --until 20")
    expect output_of("show db") == view_after_intrusion
    expect output_of("verify db") == "the view is the exact join at orders:1 stock:2 shipments:1\n"
  })
}
