// Why a count for each key says which gaps a change closes or opens.
part of gaps

// The question counts this source's rows by their shared columns.
pub spec fn is_about(question: Question, schema: Schema, source: Int) -> Bool {
  question.wants_counts
    and question.source == source
    and question.columns == schema.shared_in(source)
}

// The columns are different ones of a row this wide, and the key has a value for each.
spec fn is_key(key: Row, columns: [Int], width: Int) -> Bool {
  key.size == columns.size
    and (every at in 0..columns.size { 0 <= columns[at] < width })
    and columns.all_distinct(column => column)
}

// What happens to a key's gap, if the change is made to rows that have these counts.
spec fn gap_edit(changed: Delta, columns: [Int], counts: Counts, key: Row) -> Edit? {
  before = count_for(counts, key)
  after = before + gain_of(changed.entry_list(), columns, key)
  if (before == 0) == (after == 0) { none } else if before == 0 { :delete } else { :insert }
}

pub spec fn adds_gaps(
  with_gaps: Delta,
  changed: Delta,
  schema: Schema,
  question: Question,
  counts: Counts,
) -> Bool {
  0 <= question.source < schema.tables.size
    and if question.columns == schema.shared_in(question.source) {
      every row: Row {
        with_gaps.get(row)
          == if row.size == schema.tables[question.source].columns.size
              and is_gap(row, question.columns)
              and gap_edit(changed, question.columns, counts, values_in(row, question.columns))
                is some(change) {
                  some(change)
                } else {
                  changed.get(row)
                }
      }
    }
}

// Edits that lead from one set of a key's rows to another account for the difference in size.
proof fn gain_is_growth(
  edits: [MapEntry<Row, Edit>],
  columns: [Int],
  key: Row,
  before: SpecSet<Row>,
  after: SpecSet<Row>,
) {
  require edits.all_distinct(each => each.key)
  require every each in edits {
    if values_in(each.key, columns) == key {
      before.has(each.key) == (each.value is :delete)
        and after.has(each.key) == (each.value is :insert)
    }
  }

  require every row: Row {
    if before.has(row) != after.has(row) {
      values_in(row, columns) == key and any each in edits { each.key == row }
    }
  }

  claim after.size() == before.size() + gain_of(edits, columns, key)

  if edits.last() is some(last) {
    undone = if values_in(last.key, columns) != key {
      after
    } else if last.value is :insert {
      after.without(last.key)
    } else {
      after.with_key(last.key)
    }

    gain_is_growth(edits[..edits.size - 1], columns, key, before, undone)
  }
}

// If a delta has what happened to a key's rows between two positions, its gain is how their count
// changed.
proof fn gain_between(delta: Delta, columns: [Int], key: Row, past: Past, from: Int, to: Int) {
  require every row: Row {
    if values_in(row, columns) == key { delta.get(row) == edit_between(past, from, to, row) }
  }

  claim matches_at(past, to, columns, key).size()
    == matches_at(past, from, columns, key).size() + gain_of(delta.entry_list(), columns, key)

  gain_is_growth(
    delta.entry_list(),
    columns,
    key,
    matches_at(past, from, columns, key),
    matches_at(past, to, columns, key),
  )
}

// Taking the intrusions out of a reply's counts gives those at the view's position.
pub proof fn counts_are_corrected(
  corrected: Counts,
  replied: Counts,
  intrusions: Delta,
  question: Question,
  past: Past,
  applied: Int,
  position: Int,
) {
  require tallies(replied, question, past, position)
  require every row: Row {
    if question.asks_for(row) {
      intrusions.get(row) == edit_between(past, applied, position, row)
    }
  }

  require every key: Row {
    count_for(corrected, key)
      == count_for(replied, key) - gain_of(intrusions.entry_list(), question.columns, key)
  }

  claim tallies(corrected, question, past, applied)

  prove every key: Row {
    if question.keys.has(key) {
      count_for(corrected, key) == matches_at(past, applied, question.columns, key).size()
    }
  } by {
    gain_between(intrusions, question.columns, key, past, applied, position)
  }
}

// With its gaps' edits, a change is just how what the source offers has changed.
pub proof fn gaps_are_exact(
  with_gaps: Delta,
  changed: Delta,
  schema: Schema,
  question: Question,
  counts: Counts,
  past: Past,
  from: Int,
  to: Int,
) {
  require adds_gaps(with_gaps, changed, schema, question, counts)
  require is_about(question, schema, question.source) and schema.tables[question.source].is_optional
  require describes(changed, past, from, to) and tallies(counts, question, past, from)
  require every row: Row {
    edit_between(past, from, to, row) is none or question.asks_for(row)
  }

  claim every row: Row {
    with_gaps.get(row) == offer_between(schema, question.source, past, from, to, row)
  } by {
    key = values_in(row, question.columns)
    (before, after) =
      (matches_at(past, from, question.columns, key), matches_at(past, to, question.columns, key))
    gain_between(changed, question.columns, key, past, from, to)
    can_be_optional(schema, question.source)
    prove if row.size == schema.tables[question.source].columns.size
        and is_gap(row, question.columns) {
      not has_every_value(row)
    }

    if not question.keys.has(key) { gain_is_growth([], question.columns, key, before, after) }
  }
}
