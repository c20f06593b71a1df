// What the join's definition means for someone who reads an exact view: no order is lost, none of
// its matches is left out, and none is shown both with a match and with a gap.
part of truth

// A row only has a missing value in a gap: all that source's own columns are missing, and none of
// its rows agrees with the row.
pub proof fn never_both(schema: Schema, history: History, stamp: [Int], source: Int) {
  require stamp.size == schema.tables.size and 0 <= source < min(stamp.size, history.size)
  claim every whole: Row {
    (own, key_columns) = (values_in(whole, schema.tables[source].columns), schema.shared_in(source))
    if is_in_join(schema, history, stamp, whole) and not has_every_value(own) {
      schema.tables[source].is_optional and is_gap(own, key_columns) and every row: Row {
        not held(history[source], stamp[source], row)
          or values_in(row, key_columns) != values_in(own, key_columns)
      }
    }
  }
}

// The required sources back the row, and so do the optional ones before `next`.
spec fn is_joined_up_to(
  next: Int,
  schema: Schema,
  history: History,
  stamp: [Int],
  whole: Row,
) -> Bool {
  whole.size == schema.columns.size and every source in 0..min(stamp.size, schema.tables.size) {
    if source < next or not schema.tables[source].is_optional {
      backs(schema, history, source, stamp[source], whole)
    }
  }
}

// The rows are the same in the columns of those sources.
spec fn agree_up_to(next: Int, schema: Schema, whole: Row, other: Row) -> Bool {
  every source in 0..schema.tables.size {
    if source < next or not schema.tables[source].is_optional {
      values_in(other, schema.tables[source].columns)
        == values_in(whole, schema.tables[source].columns)
    }
  }
}

// There's a past and a position for each source, and its rows are as wide as its table.
spec fn fit_together(schema: Schema, history: History, stamp: [Int]) -> Bool {
  history.size == schema.tables.size
    and stamp.size == schema.tables.size
    and every source in 0..stamp.size {
      every row: Row {
        if held(history[source], stamp[source], row) {
          row.size == schema.tables[source].columns.size
        }
      }
    }
}

// A row of the join so far is never lost, and nor is any match for it. With `next` at 0, that's
// each row of the required sources' join.
pub proof fn never_neither(schema: Schema, history: History, stamp: [Int], next: Int) {
  require fit_together(schema, history, stamp) and 0 <= next <= stamp.size
  decreases stamp.size - next
  claim every whole: Row {
    if is_joined_up_to(next, schema, history, stamp, whole) {
      any kept: Row {
        is_in_join(schema, history, stamp, kept) and agree_up_to(next, schema, whole, kept)
      }
    }
  }

  if next < stamp.size {
    never_neither(schema, history, stamp, next + 1)
    goes_on(schema, history, stamp, next)
  }
}

// The next source has a match or a gap for each row of the join so far.
proof fn goes_on(schema: Schema, history: History, stamp: [Int], next: Int) {
  require fit_together(schema, history, stamp) and 0 <= next < stamp.size
  claim every whole: Row {
    if is_joined_up_to(next, schema, history, stamp, whole) {
      any wider: Row {
        is_joined_up_to(next + 1, schema, history, stamp, wider)
          and agree_up_to(next, schema, whole, wider)
      }
    }
  } by {
    (columns, key_columns) = (schema.tables[next].columns, schema.shared_in(next))
    own = values_in(whole, columns)
    matches = matches_at(history[next], stamp[next], key_columns, values_in(own, key_columns))
    row: Row = if matches.size() > 0 { matches.keys()[0] } else { [] }
    wider = with_own(schema, next, whole, row)
    prove agree_up_to(next, schema, whole, wider)
    if schema.tables[next].is_optional {
      if matches.size() > 0 {
        prove matches.has(row)
        prove values_in(wider, columns) == row
      } else {
        prove values_in(values_in(wider, columns), key_columns) == values_in(own, key_columns)
        prove is_gap(values_in(wider, columns), key_columns)
      }

      prove backs(schema, history, next, stamp[next], wider)
    }

    prove is_joined_up_to(next + 1, schema, history, stamp, wider)
  }
}

// Fills a source's own columns from one of its rows, or with missing values if that's empty.
spec fn with_own(schema: Schema, source: Int, whole: Row, row: Row) -> Row {
  claim result.size == whole.size
  claim every column in 0..whole.size {
    schema.is_own(source, column) or result[column] == whole[column]
  }

  claim if 0 <= source < schema.tables.size and whole.size == schema.columns.size {
    every at, column in schema.tables[source].columns {
      if schema.is_own(source, column) {
        result[column] == if at < row.size { row[at] } else { none }
      }
    }
  }

  range_list(0, whole.size).map(column => {
    if not schema.is_own(source, column) {
      whole[column]
    } else if schema.tables[source].columns.find(column) is some(at) and at < row.size {
      row[at]
    } else {
      none
    }
  })
}
