// Checks a saved view by joining the sources' tables afresh. It's a second opinion, so it doesn't
// use the sweep's join or any correction.
import ./rows { Row }
import ./schema { Schema }
import ./source { Source }
import ./store { Contents }

// The view isn't the join at its stamp.
pub data Mismatch { missing: Int, extra: Int }

fn table_at(source: Source, position: Int) -> Set<Row> {
  var replayed = Set<Row>()
  for delta in source.changes[..position] { rows.apply(edit replayed, delta) }
  replayed
}

// A row of the view that's being built. A column is none until a joined table gives it a value.
type Partial = Row

// A table's rows, by their values in some of its columns.
type Lookup = Map<Row, List<Int>>

// Builds the join's rows one at a time, so that it never holds the join of just some of the tables,
// which can be far larger.
type Search {
  declared: read Schema,
  tables: List<List<Row>>,
  lookups: Map<(Int, List<Int>), Lookup> = Map(),  // by source, and the columns that are known
  found: Set<Row> = Set(),
}

// Returns the positions of the rows in this source's table that agree with a partial row.
fn Search.partners(edit self, source: Int, partial: Partial) -> edit List<Int>? {
  var known = List<Int>(), key = Row()
  for at, column in @declared.tables[source].columns {
    value = partial[column] else continue
    known.push(at)
    key.push(value)
  }

  if not @lookups.has((source, known)) {
    var lookup = Lookup()
    for position, row in @tables[source] {
      lookup.get_or_insert(rows.project(row, known), []).push(position)
    }

    @lookups[(source, known)] = lookup
  }

  @lookups[(source, known)].get(key)
}

// Finds every way to finish a row. The required table with the fewest partners goes next, so that a
// dead end is met early.
fn Search.finish(edit self, partial: Partial, unjoined: [Int]) {
  next = unjoined.min_by(source => @partners(source, partial)?.size else 0)
    else return @join_optional(partial, 0)

  positions = copy @partners(next, partial) else return
  rest = unjoined.filter(source => source != next)
  var wider = copy partial
  for position in positions {
    for at, column in @declared.tables[next].columns { wider[column] = @tables[next][position][at] }
    @finish(wider, rest)
  }
}

// Finishes a row of the required tables' join, with each optional table from this position on.
fn Search.join_optional(edit self, partial: Partial, first: Int) {
  ahead = @declared.tables[first..].find_where(each => each.is_optional) else {
    @found.add(partial)
    return
  }

  source = first + ahead
  columns = @declared.tables[source].columns
  can_match = columns.all(column => partial[column] is not none or @declared.owns(source, column))
  if not can_match { return @join_optional(partial, source + 1) }

  positions = copy @partners(source, partial) else return @join_optional(partial, source + 1)
  var wider = copy partial
  for position in positions {
    for at, column in columns { wider[column] = @tables[source][position][at] }
    @join_optional(wider, source + 1)
  }
}

fn join(declared: Schema, tables: [Set<Row>]) -> Set<Row> {
  var search = Search { declared, tables: tables.map(table_rows => table_rows.keys()) }
  required = List.filled_by(tables.size, at => at).filter(at => not declared.tables[at].is_optional)
  search.finish(List.filled(declared.columns.size, none), required)
  take search.found
}

pub fn check(contents: Contents) {
  stamp = contents.view.stamp
  tables = List.filled_by(stamp.size, source => table_at(contents.sources[source], stamp[source]))
  expected = join(contents.schema, tables)
  missing = expected.count(row => not contents.view.rows.has(row))
  extra = contents.view.rows.size - (expected.size - missing)
  if missing + extra > 0 { fail Mismatch { missing, extra } }
}
