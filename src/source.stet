// A subsidiary's table, with every change that it has made. It can only answer from the table as it
// is now, which is why headquarters has to correct its replies.
import ./messages { Question, Reply, describes }
import ./rows {
  Counts, Delta, Edit, Index, Row, count_for, has_every_value, is_filed, is_index_of, values_in,
}
import ./schema { Schema }
import ./truth { History, Past, held, matches_at }
import ./view { View }

pub type Source {
  width: Int,
  pub readonly rows: Set<Row> = Set(),
  pub readonly changes: List<Delta> = [],  // Change number n is at n - 1.
  indexes: Map<List<Int>, Index> = Map(),  // One for each list of columns that was asked about.
  pub readonly past: ProofOnly<Past> = proof_only(Past { tables: [Set()] }),
}
  claim every row in @rows { has_every_value(row) }
  claim every columns, index in @indexes { is_index_of(index, @rows, columns) }
  claim @past.tables.size == @changes.size + 1 and tell_of(@changes, @past)
  claim every past: Past {
    if tell_of(@changes, past) {
      every row: Row { @rows.has(row) == held(past, @changes.size, row) }
    }
  }

// The past begins with an empty table and these changes. It may go on in any way, so what's true to
// every such past stays true when the source changes again.
pub spec fn tell_of(changes: [Delta], past: Past) -> Bool {
  (every row: Row { not held(past, 0, row) })
    and every at in 0..changes.size { describes(changes[at], past, at, at + 1) }
}

pub spec fn have_lived(sources: [Source], history: History) -> Bool {
  history.size == sources.size
    and every source in 0..sources.size { tell_of(sources[source].changes, history[source]) }
}

// The view is the exact join, at its stamp, of the tables that the sources' changes made.
pub spec fn is_join_of(view: View, schema: Schema, sources: [Source]) -> Bool {
  every history: History {
    if have_lived(sources, history) { view.is_exact(schema, history) }
  }
}

pub fn Source.new(width: Int) -> Source {
  claim result.changes.is_empty()

  Source { width }
}

pub fn Source.position(self) -> Int { @changes.size }

// Makes the next change. Returns false, and changes nothing, if it doesn't fit the table.
pub fn Source.change(edit self, take delta: Delta) -> Bool {
  claim if not result { identical(self, old self) }

  claim every past: Past {
    if tell_of(@changes, past) { tell_of(old @changes, past) }
  }

  // The change that's recorded, and so announced, is exactly what happened to the table.
  claim if result {
    identical(@changes, old @changes + [old delta]) and every row: Row {
      (old delta).get(row)
        == if @rows.has(row) == (old @rows).has(row) {
          none
        } else if @rows.has(row) {
          some(Edit.insert)
        } else {
          some(Edit.delete)
        }
    }
  }

  if delta.any((row, _) => row.size != @width or not rows.is_complete(row)) { return false }
  if not rows.apply_if_fits(edit @rows, delta) { return false }
  for columns, edit index in @indexes { update_index(edit index, columns, delta) }
  @changes.push(delta)
  @past = proof_only(Past { tables: @past.tables + [@rows] })
  prove every row: Row { held(@past, @changes.size, row) == @rows.has(row) }
  prove every row: Row {
    held(old @past, @changes.size - 1, row) == (old @rows).has(row)
  }

  prove every at in 0..@changes.size {
    every row: Row { held(@past, at, row) == held(old @past, at, row) }
  }

  true
}

fn update_index(edit index: Index, columns: [Int], delta: Delta) {
  claim every key: Row {
    every row: Row {
      is_filed(index, key, row)
        == if delta.get(row) is some(change) and values_in(row, columns) == key {
          change is :insert
        } else {
          is_filed(old index, key, row)
        }
    }
  }

  for row, change in delta {
    invariant every any_key: Row {
      every seen: Row {
        is_filed(index, any_key, seen)
          == if delta.get(seen) is some(done)
              and not _rest.has(seen)
              and values_in(seen, columns) == any_key {
                done is :insert
              } else {
                is_filed(old index, any_key, seen)
              }
      }
    }

    key = rows.project(row, columns)
    edit group = index.get_or_insert(key, Set())
    match change {
      :insert => group.add(row)
      :delete => group.swap_remove(row)
    }

    if group.is_empty() { index.swap_remove(key) }
  }
}

pub fn Source.answer(edit self, take question: Question) -> Reply {
  claim identical(@rows, old @rows) and identical(@changes, old @changes)
  claim identical(result.question, old question) and result.position == @changes.size
  claim if not result.question.wants_counts {
    every row: Row {
      result.rows.has(row) == (result.question.asks_for(row) and @rows.has(row))
    }
  }

  claim every past: Past {
    if tell_of(@changes, past) { result.is_true_to(past) }
  }

  if not @indexes.has(question.columns) {
    @indexes[question.columns] = rows.index_by(@rows, question.columns)
  }

  index = @indexes[question.columns]
  if question.wants_counts {
    counts = count_in(index, question.keys)
    prove every past: Past {
      if tell_of(@changes, past) {
        every key: Row {
          size_of_group(index, key) == matches_at(past, @changes.size, question.columns, key).size()
        }
      }
    } by {
      groups_are_matches(index, @rows, question.columns, past, @changes.size)
    }

    return Reply { question, position: @position(), rows: Set(), counts }
  }

  var found = Set<Row>()
  for key in question.keys {
    invariant every row: Row {
      found.has(row)
        == (@rows.has(row)
          and question.asks_for(row)
          and not _rest.has(values_in(row, question.columns)))
    }

    if index.get(key) is some(group) { found.add_all(group) }
  }

  Reply { question, position: @position(), rows: found }
}

fn count_in(index: Index, keys: Set<Row>) -> Counts {
  claim every key in keys { count_for(result, key) == size_of_group(index, key) }

  var counts = Counts()
  for key in keys {
    if index.get(key) is some(group) { counts[key] = group.size }
  }

  counts
}

spec fn size_of_group(index: Index, key: Row) -> Int {
  if index.get(key) is some(group) { group.size } else { 0 }
}

proof fn groups_are_matches(
  index: Index,
  all_rows: Set<Row>,
  columns: [Int],
  past: Past,
  position: Int,
) {
  require is_index_of(index, all_rows, columns)
  require every row: Row { all_rows.has(row) == held(past, position, row) }
  claim every key: Row {
    size_of_group(index, key) == matches_at(past, position, columns, key).size()
  } by {
    matches = matches_at(past, position, columns, key)
    if index.get(key) is some(group) {
      pigeonhole(group.keys(), row => row, matches.keys())
      pigeonhole(matches.keys(), row => row, group.keys())
    }
  }
}
