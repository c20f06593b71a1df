// Indexes an answer by the columns that it's joined on.
part of sweep

// The columns that a source shares with the joined ones, as positions in its table and in the view.
data Link { in_table: List<Int>, in_view: List<Int> }

fn link_between(schema: Schema, joined: [Int], source: Int) -> Link {
  require 0 <= source < schema.tables.size
  claim is_link(result, schema, joined, schema.tables[source].columns)
  claim if is_due(schema, joined, source) { result.in_table == schema.shared_in(source) }

  var link = Link { in_table: [], in_view: [] }
  for at, column in schema.tables[source].columns {
    if schema.is_held_by(joined, column) {
      link.in_table.push(at)
      link.in_view.push(column)
    }
  }

  link
}

// An answer's rows, by their values in the columns that it shares with the sources before it.
//
// This is nearly a `rows.Index`, and is kept apart for speed. An index has a Set for each key, so
// that a source can delete from it. A lookup is only built and read, so a List will do, which saves
// hashing every row again. With an index here, large loads took 2 to 7% more instructions, and more
// memory.
data Lookup { link: Link, by_key: Map<Row, List<Row>> }

fn Lookup.new(schema: Schema, before: [Int], answer: Answer) -> Lookup {
  require 0 <= answer.source < schema.tables.size
  claim result.is_for(answer, schema, before)
  claim every _, group in result.by_key { group.size > 0 }
  claim if is_due(schema, before, answer.source) {
    result.link.in_table == schema.shared_in(answer.source)
  }

  link = link_between(schema, before, answer.source)
  var by_key = Map<Row, List<Row>>()
  for row in answer.rows {
    invariant every key: Row {
      every seen: Row {
        is_listed(by_key, key, seen)
          == (answer.rows.has(seen)
            and not _rest.has(seen)
            and values_in(seen, link.in_table) == key)
      }
    }

    by_key.get_or_insert(rows.project(row, link.in_table), []).push(row)
  }

  Lookup { link, by_key }
}

// Roughly how much memory a row takes.
fn bytes_in(row: Row) -> Int { row.sum(value => (value?.size else 0) + 32) }

// Returns whether the join with these partial rows would take no more memory than this.
fn Lookup.joins_within(self, delta: Delta, max_bytes: Int) -> Bool {
  var total = 0
  for partial, _ in delta {
    partners = @by_key.get(rows.project(partial, @link.in_view)) else continue
    for row in partners {
      total += bytes_in(partial) + bytes_in(row)
      if total > max_bytes { return false }
    }
  }

  true
}
