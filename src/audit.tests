import ./model { Model, Shape }

test "the fresh join is the model's" (shape: Shape, seed: u32, step_count: u8) {
  model = Model(shape, seed, step_count)
  tables = model.tables.map(history => history[history.size - 1])
  expect join(schema.parse(shape.declarations), tables) == model.join_at(model.final_positions())
}
