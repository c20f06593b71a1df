import tasks
import ./model { Model, Shape }

test "the fresh join is the model's" (shape: Shape, seed: u32, step_count: u8) {
  model = Model(shape, seed, step_count)
  tables = model.tables.map(history => history[history.size - 1])
  expect join(schema.parse(shape.declarations), tables) == model.join_at(model.final_positions())
}

// Joins tables of a few thousand rows, in far less memory than a million rows would take.
fn size_of_join(declarations: Str, tables: [Set<Row>]) -> Int {
  declared = schema.parse(declarations)
  tasks.isolated(limits: tasks.Limits { memory: 16 << 20 }, () => join(declared, tables).size)
}

test "orders that many depots could ship don't fill the memory" {
  orders = Set<Row>.of(List.filled_by(2000, order => ["o{order}", "bolt"]))
  stock = Set<Row>.of(List.filled_by(500, depot => ["bolt", "d{depot}"]))
  shipments = Set<Row>.of(List.filled_by(2000, order => ["o{order}", "d{order % 500}"]))
  declarations = "orders order item\nstock item depot\nshipments order depot"
  expect size_of_join(declarations, [orders, stock, shipments]) == 2000
}
