// Checks a saved view by joining the sources' tables afresh. It's a second opinion, so it doesn't
// use the sweep's join or any correction.
import ./rows { Row }
import ./schema { Schema }
import ./source { Source }
import ./store { Contents }

// The view isn't the join at its stamp.
pub data Mismatch { missing: Int, extra: Int }

fn table_at(source: Source, position: Int) -> Set<Row> {
  var replayed = Set<Row>()
  for delta in source.changes[..position] { rows.apply(edit replayed, delta) }
  replayed
}

// A hash join. Each table appends its new columns, and the last step puts them in the view's order.
fn join(declared: Schema, tables: [Set<Row>]) -> Set<Row> {
  var joined = List<Int>(), columns = List<Int>(), so_far: List<Row> = [[]]
  while declared.next_to_join(joined) is some(source) {
    var left_key = List<Int>(), right_key = List<Int>(), added = List<Int>()
    for at, column in declared.tables[source].columns {
      if columns.find(column) is some(position) {
        left_key.push(position)
        right_key.push(at)
      } else {
        columns.push(column)
        added.push(at)
      }
    }

    by_key = tables[source].keys().group_by(row => rows.project(row, right_key))
    var wider = List<Row>()
    for left in so_far {
      partners = by_key.get(rows.project(left, left_key)) else continue
      for right in partners { wider.push(left + rows.project(right, added)) }
    }

    so_far = wider
    joined.push(source)
  }

  view_order = List.filled_by(
    declared.columns.size,
    column => columns.find(column) else panic("no table has the column"),
  )
  Set.of(so_far.map(row => rows.project(row, view_order)))
}

pub fn check(contents: Contents) {
  stamp = contents.view.stamp
  tables = List.filled_by(stamp.size, source => table_at(contents.sources[source], stamp[source]))
  expected = join(contents.schema, tables)
  missing = expected.count(row => not contents.view.rows.has(row))
  extra = contents.view.rows.count(row => not expected.has(row))
  if missing + extra > 0 { fail Mismatch { missing, extra } }
}
