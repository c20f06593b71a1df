// Rows, and the changes to a set of them. Sources' tables and the view are both sets of rows.

pub type Row = List<Text>
pub type Edit = insert | delete

// A change to a set of rows. Each row that it names comes or goes.
pub type Delta = Map<Row, Edit>

// Returns the row's values in these columns.
pub fn project(row: Row, columns: [Int]) -> Row { columns.map(column => row[column]) }

// Only a row that's there can be deleted, and only one that isn't can be inserted.
pub fn Edit.fits(self, is_present: Bool) -> Bool { is_present == (self is :delete) }

pub fn fits(rows: Set<Row>, delta: Delta) -> Bool {
  delta.all((row, change) => change.fits(rows.has(row)))
}

pub fn apply(edit rows: Set<Row>, delta: Delta) {
  for row, change in delta {
    match change {
      :insert => rows.add(row)
      :delete => rows.swap_remove(row)
    }
  }
}

// Extends `delta` with the change that came next. A row's edits alternate, so two of them cancel.
pub fn compose(edit delta: Delta, next: Delta) {
  for row, change in next {
    if delta.has(row) { delta.swap_remove(row) } else { delta[row] = change }
  }
}

// Takes a change back out of rows that include it.
pub fn undo(edit rows: Set<Row>, delta: Delta) {
  for row, change in delta {
    match change {
      :insert => rows.swap_remove(row)
      :delete => rows.add(row)
    }
  }
}
