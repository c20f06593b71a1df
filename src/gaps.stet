// An optional source is joined as if it had one more row for each key that it has no rows for. That
// row is the key's gap: it has the key in the shared columns, and the source's own are missing.
import ./messages { Question }
import ./rows { Counts, Delta, Row }
import ./schema { Schema }

fn gap_for(key: Row, key_columns: [Int], width: Size) -> Row {
  var gap: Row = List.filled(width, none)
  for at, column in key_columns { gap[column] = key[at] }

  gap
}

// A change doesn't say whether a row is its key's first or last, so the source has to be asked. A
// count is enough for that, and stays small however many rows have the key.
pub fn question_about(schema: Schema, source: Int, changed: Delta) -> Question {
  columns = schema.key_columns(source)
  var keys = Set<Row>()
  for row, _ in changed { keys.put(rows.project(row, columns)) }

  Question { source, columns, keys: Frozen.of(keys), wants_counts: true }
}

// Adds to a change the gaps that it closes or opens. The counts are from before the change.
pub fn add_edits(edit changed: Delta, schema: Schema, question: Question, counts: Counts) {
  width = schema.tables[question.source].columns.size
  for key, gain in rows.gains(changed, question.columns) {
    before = rows.count_for(counts, key)
    if (before == 0) == (before + gain == 0) { continue }
    changed[gap_for(key, question.columns, width)] = if before == 0 { :delete } else { :insert }
  }
}

// Keeps those of the view's rows in which an optional source's own columns are missing.
pub fn keep_unmatched(edit view_rows: Set<Row>, schema: Schema, source: Int) {
  own = schema.tables[source].columns.filter(column => schema.owns(source, column))
  view_rows.retain(row => own.all(column => row[column] is none))
}
