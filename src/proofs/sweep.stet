// Why writing a table's row over a partial row gives the part of just one whole row.
part of sweep

spec fn is_overlay(merged: Row, partial: Row, columns: [Int], row: Row) -> Bool {
  merged.size == partial.size
    and row.size == columns.size
    and (every at in 0..columns.size {
      0 <= columns[at] < merged.size and merged[columns[at]] == row[at]
    })
    and every column in 0..merged.size { columns.has(column) or merged[column] == partial[column] }
}

// The link pairs exactly those of a table's columns that the joined sources hold.
spec fn is_link(link: Link, schema: Schema, joined: [Int], columns: [Int]) -> Bool {
  link.in_view.size == link.in_table.size
    and (every pair in 0..link.in_table.size {
      0 <= link.in_table[pair] < columns.size
        and link.in_view[pair] == columns[link.in_table[pair]]
        and schema.covers(joined, link.in_view[pair])
    })
    and every at in 0..columns.size {
      if schema.covers(joined, columns[at]) { link.in_table.has(at) }
    }
}

// Both sides of a whole row have the same key.
proof fn keys_agree(schema: Schema, joined: [Int], source: Int, link: Link) {
  require 0 <= source < schema.tables.size
  require is_link(link, schema, joined, schema.tables[source].columns)
  claim every whole: Row {
    if whole.size == schema.columns.size {
      values_in(part_of(whole, schema, joined), link.in_view)
        == values_in(values_in(whole, schema.tables[source].columns), link.in_table)
    }
  }
}

proof fn first_overlay(schema: Schema, source: Int, blank: Row, row: Row, merged: Row) {
  require 0 <= source < schema.tables.size
  require blank.size == schema.columns.size, every value in blank { value is none }
  require is_overlay(merged, blank, schema.tables[source].columns, row)
  claim is_partial(merged, schema, [source])
  claim every whole: Row {
    if whole.size == schema.columns.size {
      (merged == part_of(whole, schema, [source]))
        == (row == values_in(whole, schema.tables[source].columns))
    }
  }
}

proof fn next_overlay(
  schema: Schema,
  joined: [Int],
  source: Int,
  link: Link,
  partial: Row,
  row: Row,
  merged: Row,
) {
  require 0 <= source < schema.tables.size
  require is_link(link, schema, joined, schema.tables[source].columns)
  require is_overlay(merged, partial, schema.tables[source].columns, row)
  require values_in(row, link.in_table) == values_in(partial, link.in_view)
  claim if is_partial(partial, schema, joined) { is_partial(merged, schema, joined + [source]) }
  claim if is_partial(partial, schema, joined) {
    every whole: Row {
      if whole.size == schema.columns.size {
        (merged == part_of(whole, schema, joined + [source]))
          == (partial == part_of(whole, schema, joined)
            and row == values_in(whole, schema.tables[source].columns))
      }
    }
  }
}

// A partial row that's kept as it is becomes the part of just those whole rows that have a gap.
proof fn keeping(schema: Schema, joined: [Int], source: Int) {
  require 0 <= source < schema.tables.size
  claim every partial: Row {
    if is_partial(partial, schema, joined) { is_partial(partial, schema, joined + [source]) }
  }

  claim every whole: Row {
    if is_due(schema, joined, source) and whole.size == schema.columns.size {
      if is_gap(values_in(whole, schema.tables[source].columns), schema.shared_in(source)) {
        part_of(whole, schema, joined + [source]) == part_of(whole, schema, joined)
      } else {
        not is_partial(part_of(whole, schema, joined + [source]), schema, joined)
      }
    }
  }
}

// `rows.is_filed`, for the Lists of a Lookup.
spec fn is_listed(by_key: Map<Row, List<Row>>, key: Row, row: Row) -> Bool {
  by_key.get(key) is some(group) and group.has(row)
}

// The lookup has just this answer's rows.
spec fn Lookup.is_for(self, answer: Answer, schema: Schema, before: [Int]) -> Bool {
  0 <= answer.source < schema.tables.size
    and is_link(@link, schema, before, schema.tables[answer.source].columns)
    and every key: Row {
      every row: Row {
        is_listed(@by_key, key, row)
          == (answer.rows.has(row) and values_in(row, @link.in_table) == key)
      }
    }
}

// The sources that are joined before the pending answer at this position.
spec fn Sweep.before(self, at: Int) -> [Int] {
  @heard[..(@heard.size - @pending.size + at).clamp(0, @heard.size)]
}

// There's a lookup for each pending answer.
spec fn Sweep.is_indexed_by(self, lookups: [Lookup], schema: Schema) -> Bool {
  lookups.size == @pending.size
    and every at in 0..lookups.size { lookups[at].is_for(@pending[at], schema, @before(at)) }
}

// The pending answers from this position on back the row.
spec fn Sweep.is_backed_from(self, first: Int, schema: Schema, whole: Row) -> Bool {
  every at in 0..@pending.size {
    if at >= first { @pending[at].backs(schema, whole) }
  }
}

// Joining the partial row with the pending answers from this position on gives the whole one's
// part.
spec fn Sweep.leads_to(self, at: Int, partial: Row, schema: Schema, whole: Row) -> Bool {
  part_of(whole, schema, @before(at)) == partial and @is_backed_from(at, schema, whole)
}

spec fn Sweep.has_edits_of(self, other: Sweep, schema: Schema) -> Bool {
  every whole: Row {
    if whole.size == schema.columns.size { @edit_to(schema, whole) == other.edit_to(schema, whole) }
  }
}

// It has lost only rows that made no difference.
spec fn Sweep.is_trimmed_from(self, other: Sweep, schema: Schema) -> Bool {
  @heard == other.heard
    and @pending.size == other.pending.size
    and (every row, _ in @delta { other.delta.has(row) })
    and @has_edits_of(other, schema)
}
