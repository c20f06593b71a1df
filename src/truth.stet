// What really happened at the sources, which headquarters never sees. The claims use these terms to
// say what it should work out from messages alone. None of this is in the built program.
import ./rows { Edit, Row, values_in }
import ./schema { Schema }

// One source's table at each of its positions, from 0.
pub spec data Past { tables: List<List<Row>> }

// The past of every source, in the schema's order.
pub type History = List<Past>

pub spec fn held(past: Past, position: Int, row: Row) -> Bool {
  0 <= position < past.tables.size and past.tables[position].has(row)
}

// What happened to a row, all told, between two positions.
pub spec fn edit_between(past: Past, from: Int, to: Int, row: Row) -> Edit? {
  if held(past, from, row) == held(past, to, row) { return none }
  if held(past, to, row) { :insert } else { :delete }
}

// At this position, the source had the row that agrees with a row of the view in all its columns.
pub spec fn backs(
  schema: Schema,
  history: History,
  source: Int,
  position: Int,
  whole: Row,
) -> Bool {
  0 <= source < min(schema.tables.size, history.size)
    and held(history[source], position, values_in(whole, schema.tables[source].columns))
}

// The definition of the join at a stamp: it has the rows that every source backs.
pub spec fn is_in_join(schema: Schema, history: History, stamp: [Int], whole: Row) -> Bool {
  whole.size == schema.columns.size
    and every source in 0..stamp.size { backs(schema, history, source, stamp[source], whole) }
}
