// An optional source is joined as if it had one more row for each key that it has no rows for. That
// row is the key's gap: it has the key in the shared columns, and the source's own are missing.
import ./messages { Question, describes, tallies }
import ./rows { Counts, Delta, Edit, Row, count_for, gain_of, has_every_value, values_in }
import ./schema { Schema, can_be_optional }
import ./truth { Past, edit_between, held, is_gap, matches_at, offer_between, offers }

part proofs/gaps

fn gap_for(key: Row, key_columns: [Int], width: Size) -> Row {
  claim if is_key(key, key_columns, width) {
    every row: Row {
      (row == result)
        == (row.size == width and is_gap(row, key_columns) and values_in(row, key_columns) == key)
    }
  }

  var gap: Row = List.filled(width, none)
  for at, column in key_columns {
    invariant gap.size == width and is_gap(gap, key_columns)

    gap[column] = key[at]
  }

  gap
}

// A change doesn't say whether a row is its key's first or last, so the source has to be asked. A
// count is enough for that, and stays small however many rows have the key.
pub fn question_about(schema: Schema, source: Int, changed: Delta) -> Question {
  claim is_about(result, schema, source)
  claim every row, _ in changed { result.asks_for(row) }

  columns = schema.key_columns(source)
  var keys = Set<Row>()
  for row, _ in changed { keys.put(rows.project(row, columns)) }

  Question { source, columns, keys: Frozen.of(keys), wants_counts: true }
}

// Adds to a change the gaps that it closes or opens. The counts are from before the change.
pub fn add_edits(edit changed: Delta, schema: Schema, question: Question, counts: Counts) {
  claim adds_gaps(changed, old changed, schema, question, counts)

  width = schema.tables[question.source].columns.size
  gained = rows.gains(changed, question.columns)
  for key, gain in gained {
    invariant if question.columns == schema.shared_in(question.source) {
      every row: Row {
        changed.get(row)
          == if row.size == width
              and is_gap(row, question.columns)
              and not _rest.has(values_in(row, question.columns))
              and gap_edit(old changed, question.columns, counts, values_in(row, question.columns))
                is some(change) {
                  some(change)
                } else {
                  (old changed).get(row)
                }
      }
    }

    prove if question.columns == schema.shared_in(question.source) {
      is_key(key, question.columns, width)
    }

    before = rows.count_for(counts, key)
    if (before == 0) == (before + gain == 0) { continue }
    changed[gap_for(key, question.columns, width)] = if before == 0 { :delete } else { :insert }
  }
}

// Keeps those of the view's rows in which an optional source's own columns are missing.
pub fn keep_unmatched(edit view_rows: Set<Row>, schema: Schema, source: Int) {
  claim every row in old view_rows {
    view_rows.has(row)
      == every column in 0..row.size { not schema.is_own(source, column) or row[column] is none }
  }

  claim (old view_rows).has_all(view_rows)

  own = schema.tables[source].columns.filter(column => schema.owns(source, column))
  view_rows.retain(row => own.all(column => row[column] is none))
}
