// Works out what one source's change does to the view, by joining it with one other source at a
// time. The name is from the SWEEP algorithm of Agrawal, El Abbadi, Singh and Yurek.
import ./messages { Question }
import ./rows { Delta, Row }
import ./schema { Schema }

pub type Sweep {
  // The sources that are joined so far, beginning with the one that changed.
  pub readonly joined: List<Int>,

  // The change to their join. Its rows are as wide as the view's, with "" in the columns that no
  // joined source holds. Only `joined` says which those are, since "" is a value too.
  pub readonly delta: Delta,
}

// Returns a row of the view with a table's row written into that table's columns.
fn overlay(partial: Row, columns: [Int], row: Row) -> Row {
  var merged = copy partial
  for at, column in columns { merged[column] = row[at] }
  merged
}

pub fn Sweep.new(schema: Schema, source: Int, changed: Delta) -> Sweep {
  blank: Row = List.filled(schema.columns.size, "")
  var delta = Delta()
  for row, change in changed {
    delta[overlay(blank, schema.tables[source].columns, row)] = change
  }

  Sweep { joined: [source], delta }
}

// The columns that a source shares with the joined ones, as positions in its table and in the view.
data Link { in_table: List<Int>, in_view: List<Int> }

fn Sweep.link_to(self, schema: Schema, source: Int) -> Link {
  var link = Link { in_table: [], in_view: [] }
  for at, column in schema.tables[source].columns {
    if schema.is_held_by(@joined, column) {
      link.in_table.push(at)
      link.in_view.push(column)
    }
  }

  link
}

// Returns what to ask next, or none if `delta` is the change to the whole view.
pub fn Sweep.next_question(self, schema: Schema) -> Question? {
  if @delta.is_empty() { return none }  // Nothing can join with no rows.
  source = try schema.next_to_join(@joined)
  link = @link_to(schema, source)
  var keys = Set<Row>()
  for partial, _ in @delta { keys.put(rows.project(partial, link.in_view)) }
  Question { source, columns: link.in_table, keys }
}

// Joins the rows of `source` that answer `next_question`.
pub fn Sweep.join(edit self, schema: Schema, source: Int, take answer: Set<Row>) {
  link = @link_to(schema, source)
  by_key = answer.into_list().group_by(row => rows.project(row, link.in_table))
  var extended = Delta()
  for partial, change in @delta {
    partners = by_key.get(rows.project(partial, link.in_view)) else continue
    for row in partners {
      extended[overlay(partial, schema.tables[source].columns, row)] = change
    }
  }

  @delta = extended
  @joined.push(source)
}
