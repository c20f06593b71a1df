// What really happened at the sources, which headquarters never sees. The claims use these terms to
// say what it should work out from messages alone. None of this is in the built program.
import ./rows { Edit, Row, has_every_value, values_in }
import ./schema { Schema }

part proofs/truth

// One source's table at each of its positions, from 0.
pub spec data Past { tables: List<Set<Row>> }

// The past of every source, in the schema's order.
pub type History = List<Past>

// A source only ever holds rows that have every value, so a missing value matches none of them.
pub spec fn held(past: Past, position: Int, row: Row) -> Bool {
  0 <= position < past.tables.size
    and past.tables[position].keys().has(row)
    and has_every_value(row)
}

// What happened to a row, all told, between two positions.
pub spec fn edit_between(past: Past, from: Int, to: Int, row: Row) -> Edit? {
  if held(past, from, row) == held(past, to, row) { return none }
  if held(past, to, row) { :insert } else { :delete }
}

// The rows that the source held with this key in these columns.
pub spec fn matches_at(past: Past, position: Int, columns: [Int], key: Row) -> SpecSet<Row> {
  opaque

  claim every row: Row {
    result.has(row) == (held(past, position, row) and values_in(row, columns) == key)
  }

  if not (0 <= position < past.tables.size) { return SpecSet<Row>() }
  SpecSet.of(past.tables[position].keys())
    .filter(row => has_every_value(row) and values_in(row, columns) == key)
}

// The row has a value in none but the key's columns.
pub spec fn is_gap(row: Row, key_columns: [Int]) -> Bool {
  every at in 0..row.size { key_columns.has(at) or row[at] is none }
}

// What a source gives the join: each row that it holds, and if it's optional, a gap for each key
// that it holds no row with.
pub spec fn offers(schema: Schema, source: Int, past: Past, position: Int, row: Row) -> Bool {
  key_columns = schema.shared_in(source)
  held(past, position, row)
    or (0 <= source < schema.tables.size
      and schema.tables[source].is_optional
      and row.size == schema.tables[source].columns.size
      and is_gap(row, key_columns)
      and matches_at(past, position, key_columns, values_in(row, key_columns)).size() == 0)
}

// `edit_between`, for gaps as well as rows.
pub spec fn offer_between(
  schema: Schema,
  source: Int,
  past: Past,
  from: Int,
  to: Int,
  row: Row,
) -> Edit? {
  if offers(schema, source, past, from, row) == offers(schema, source, past, to, row) {
    return none
  }

  if offers(schema, source, past, to, row) { :insert } else { :delete }
}

// At this position, the source offered the row that agrees with a row of the view in all its
// columns.
pub spec fn backs(
  schema: Schema,
  history: History,
  source: Int,
  position: Int,
  whole: Row,
) -> Bool {
  0 <= source < min(schema.tables.size, history.size)
    and offers(
      schema,
      source,
      history[source],
      position,
      values_in(whole, schema.tables[source].columns),
    )
}

// The definition of the join at a stamp: it has the rows that every source backs.
pub spec fn is_in_join(schema: Schema, history: History, stamp: [Int], whole: Row) -> Bool {
  whole.size == schema.columns.size
    and every source in 0..stamp.size { backs(schema, history, source, stamp[source], whole) }
}
