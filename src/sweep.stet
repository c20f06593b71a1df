// Works out what one source's change does to the view, by joining it with one other source at a
// time. The name is from the SWEEP algorithm of Agrawal, El Abbadi, Singh and Yurek.
//
// Two tables can match in far more ways than the view has rows. So a join that would be large is
// put off until every source that must match has answered, and its rows are then finished one at a
// time. The other sources come last, since they rule no row out.
//
// This file has a sweep's state, and each of its jobs has a file in sweep/.
//
// The claims follow one `whole` row of the view at a time, and say what the change does to it.
import ./messages { Question }
import ./rows { Delta, Edit, Row, values_in }
import ./schema { Schema, Table }
import ./truth { is_gap }

part sweep/questions, sweep/joins, sweep/optional, sweep/lookups, sweep/dead_ends, proofs/sweep

pub type Sweep {
  // The source that changed, and then those that have answered.
  pub readonly heard: List<Int>,

  // The change to the join of the `joined` ones. Its rows are as wide as the view's, with no value
  // in the columns that none of them holds.
  pub readonly delta: Delta,

  // The answers that have been heard and aren't joined yet. Most are joined as soon as they come,
  // but one that's too large stays here, along with all those after it.
  pub readonly pending: List<Answer> = [],
}
  claim @pending.size <= @heard.size
  claim every at in 0..@pending.size {
    @pending[at].source == @heard[@heard.size - @pending.size + at]
  }

// The sources that were heard from, but for those whose answers are pending.
pub fn Sweep.joined(self) -> [Int] { @heard[..@heard.size - @pending.size] }

// A source's rows at the view's stamp, or at least those that could join with the change.
pub data Answer { source: Int, rows: Set<Row> }

pub spec fn Answer.backs(self, schema: Schema, whole: Row) -> Bool {
  0 <= @source < schema.tables.size and @rows.has(values_in(whole, schema.tables[@source].columns))
}

// What the change does to a row of the view, if the sources that haven't answered yet back it.
pub spec fn Sweep.edit_to(self, schema: Schema, whole: Row) -> Edit? {
  if not @is_backed_from(0, schema, whole) { return none }
  @delta.get(part_of(whole, schema, @joined()))
}

// As much of a row of the view as these sources hold.
pub spec fn part_of(whole: Row, schema: Schema, sources: [Int]) -> Row {
  opaque

  claim result.size == whole.size
  claim every column in 0..whole.size {
    result[column] == if schema.covers(sources, column) { whole[column] } else { none }
  }

  range_list(0, whole.size)
    .map(column => if schema.covers(sources, column) { whole[column] } else { none })
}

pub spec fn is_partial(row: Row, schema: Schema, sources: [Int]) -> Bool {
  row.size == schema.columns.size
    and every column in 0..row.size { schema.covers(sources, column) or row[column] is none }
}

spec fn Sweep.has_partial_rows(self, schema: Schema) -> Bool {
  every row, _ in @delta { is_partial(row, schema, @joined()) }
}

// Nothing is left pending once every source that must match has answered.
pub spec fn Sweep.is_well_formed(self, schema: Schema) -> Bool {
  @has_partial_rows(schema)
    and (@pending.is_empty() or any source in 0..schema.tables.size {
      not @heard.has(source) and schema.is_needed(@heard, source)
    })
}

// Returns a row of the view with a table's row written into that table's columns.
fn overlay(partial: Row, of_table: Table, row: Row) -> Row {
  require row.size == of_table.columns.size
  claim is_overlay(result, partial, of_table.columns, row)

  var merged = copy partial
  for at, column in of_table.columns { merged[column] = row[at] }

  merged
}

// It stands for just this change, which nobody has been asked about.
pub spec fn Sweep.starts_from(self, changed: Delta, schema: Schema, source: Int) -> Bool {
  0 <= source < schema.tables.size
    and @heard == [source]
    and @pending.is_empty()
    and @is_well_formed(schema)
    and every whole: Row {
      if whole.size == schema.columns.size {
        @delta.get(part_of(whole, schema, [source]))
          == changed.get(values_in(whole, schema.tables[source].columns))
      }
    }
}

// An optional source's change has to include what it does to the gaps.
pub fn Sweep.new(schema: Schema, source: Int, changed: Delta) -> Sweep {
  require 0 <= source < schema.tables.size
  claim result.starts_from(changed, schema, source)

  blank: Row = List.filled(schema.columns.size, none)
  var delta = Delta()
  for row, change in changed {
    invariant every whole: Row {
      if whole.size == schema.columns.size {
        own = values_in(whole, schema.tables[source].columns)
        delta.get(part_of(whole, schema, [source]))
          == if _rest.has(own) { none } else { changed.get(own) }
      }
    }

    partial = overlay(blank, schema.tables[source], row)
    proof first_overlay(schema, source, blank, row, partial)
    delta[partial] = change
  }

  Sweep { heard: [source], delta }
}
