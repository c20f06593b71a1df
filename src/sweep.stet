// Works out what one source's change does to the view, by joining it with one other source at a
// time. The name is from the SWEEP algorithm of Agrawal, El Abbadi, Singh and Yurek.
//
// The claims follow one `whole` row of the view at a time, and say when its part is in the delta.
import ./messages { Question }
import ./rows { Delta, Row, is_filed, values_in }
import ./schema { Schema, Table }

part proofs/sweep

pub type Sweep {
  // The sources that are joined so far, beginning with the one that changed.
  pub readonly joined: List<Int>,

  // The change to their join. Its rows are as wide as the view's, with "" in the columns that no
  // joined source holds. Only `joined` says which those are, since "" is a value too.
  pub readonly delta: Delta,
}

// As much of a row of the view as these sources hold.
pub spec fn part_of(whole: Row, schema: Schema, sources: [Int]) -> Row {
  opaque

  claim result.size == whole.size
  claim every column in 0..whole.size {
    result[column] == if schema.covers(sources, column) { whole[column] } else { "" }
  }

  range_list(0, whole.size)
    .map(column => if schema.covers(sources, column) { whole[column] } else { "" })
}

pub spec fn is_partial(row: Row, schema: Schema, sources: [Int]) -> Bool {
  row.size == schema.columns.size
    and every column in 0..row.size { schema.covers(sources, column) or row[column] == "" }
}

pub spec fn Sweep.is_well_formed(self, schema: Schema) -> Bool {
  every row, _ in @delta { is_partial(row, schema, @joined) }
}

// Returns a row of the view with a table's row written into that table's columns.
fn overlay(partial: Row, of_table: Table, row: Row) -> Row {
  require row.size == of_table.columns.size
  claim is_overlay(result, partial, of_table.columns, row)

  var merged = copy partial
  for at, column in of_table.columns { merged[column] = row[at] }

  merged
}

pub fn Sweep.new(schema: Schema, source: Int, changed: Delta) -> Sweep {
  require 0 <= source < schema.tables.size
  claim result.joined == [source] and result.is_well_formed(schema)
  claim every whole: Row {
    if whole.size == schema.columns.size {
      result.delta.get(part_of(whole, schema, [source]))
        == changed.get(values_in(whole, schema.tables[source].columns))
    }
  }

  blank: Row = List.filled(schema.columns.size, "")
  var delta = Delta()
  for row, change in changed {
    invariant every whole: Row {
      if whole.size == schema.columns.size {
        own = values_in(whole, schema.tables[source].columns)
        delta.get(part_of(whole, schema, [source]))
          == if _rest.has(own) { none } else { changed.get(own) }
      }
    }

    partial = overlay(blank, schema.tables[source], row)
    proof first_overlay(schema, source, blank, row, partial)
    delta[partial] = change
  }

  Sweep { joined: [source], delta }
}

// The columns that a source shares with the joined ones, as positions in its table and in the view.
data Link { in_table: List<Int>, in_view: List<Int> }

fn link_between(schema: Schema, joined: [Int], source: Int) -> Link {
  require 0 <= source < schema.tables.size
  claim is_link(result, schema, joined, schema.tables[source].columns)

  var link = Link { in_table: [], in_view: [] }
  for at, column in schema.tables[source].columns {
    if schema.is_held_by(joined, column) {
      link.in_table.push(at)
      link.in_view.push(column)
    }
  }

  link
}

// The question leaves out no row that could join with the delta.
pub spec fn Sweep.is_served_by(self, schema: Schema, question: Question) -> Bool {
  0 <= question.source < schema.tables.size
    and not @joined.has(question.source)
    and every whole: Row {
      if whole.size == schema.columns.size and @delta.has(part_of(whole, schema, @joined)) {
        question.asks_for(values_in(whole, schema.tables[question.source].columns))
      }
    }
}

// Returns what to ask next, or none if `delta` is the change to the whole view.
pub fn Sweep.next_question(self, schema: Schema) -> Question? {
  claim if result is some(question) { @is_served_by(schema, question) }
  claim if result is none {
    @delta.is_empty() or every source in 0..schema.tables.size { @joined.has(source) }
  }

  if @delta.is_empty() { return none }  // Nothing can join with no rows.
  var best = @question_for(schema, try schema.next_to_join(@joined))

  // A reply's row is joined with each of the delta's rows that has its key. So the more keys those
  // are spread over, the smaller the result is likely to be.
  for source in best.source + 1..schema.tables.size {
    if best.keys.size == @delta.size { break }
    if @joined.has(source) { continue }
    other = @question_for(schema, source)
    if other.keys.size > best.keys.size { best = other }
  }

  best
}

fn Sweep.question_for(self, schema: Schema, source: Int) -> Question {
  require 0 <= source < schema.tables.size and not @joined.has(source)
  claim @is_served_by(schema, result)

  link = link_between(schema, @joined, source)
  var keys = Set<Row>()
  for partial, _ in @delta { keys.put(rows.project(partial, link.in_view)) }

  proof keys_agree(schema, @joined, source, link)
  Question { source, columns: link.in_table, keys }
}

// Joins the rows of `source` that answer `next_question`.
pub fn Sweep.join(edit self, schema: Schema, source: Int, answer: Set<Row>) {
  require 0 <= source < schema.tables.size
  claim @joined == old @joined + [source]
  claim if (old self).is_well_formed(schema) {
    @is_well_formed(schema) and every whole: Row {
      if whole.size == schema.columns.size {
        @delta.get(part_of(whole, schema, @joined))
          == if answer.has(values_in(whole, schema.tables[source].columns)) {
            (old @delta).get(part_of(whole, schema, old @joined))
          } else {
            none
          }
      }
    }
  }

  spec well_formed = @is_well_formed(schema)
  spec wider = @joined + [source]
  spec columns = schema.tables[source].columns
  link = link_between(schema, @joined, source)
  by_key = rows.index_by(answer, link.in_table)
  proof keys_agree(schema, @joined, source, link)
  var extended = Delta()
  for partial, change in @delta {
    invariant if well_formed {
      every merged, _ in extended { is_partial(merged, schema, wider) }
    }

    invariant if well_formed {
      every whole: Row {
        if whole.size == schema.columns.size {
          known = part_of(whole, schema, @joined)
          extended.get(part_of(whole, schema, wider))
            == if answer.has(values_in(whole, columns)) and not _rest.has(known) {
              @delta.get(known)
            } else {
              none
            }
        }
      }
    }

    key = rows.project(partial, link.in_view)
    prove every row: Row {
      is_filed(by_key, key, row) == (answer.has(row) and values_in(row, link.in_table) == key)
    }

    partners = by_key.get(key) else continue
    spec before = extended
    for row in partners {
      invariant if well_formed {
        every merged, _ in extended { is_partial(merged, schema, wider) }
      }

      invariant if well_formed {
        every whole: Row {
          if whole.size == schema.columns.size {
            own = values_in(whole, columns)
            extended.get(part_of(whole, schema, wider))
              == if part_of(whole, schema, @joined) == partial
                  and partners.has(own)
                  and not _rest.has(own) {
                    some(change)
                  } else {
                    before.get(part_of(whole, schema, wider))
                  }
          }
        }
      }

      merged = overlay(partial, schema.tables[source], row)
      proof next_overlay(schema, @joined, source, link, partial, row, merged)
      extended[merged] = change
    }
  }

  @delta = extended
  @joined.push(source)
}
