// Rows, and the changes to a set of them. Sources' tables and the view are both sets of rows.

// A value is none where it's missing, which it never is in a source's own rows.
pub type Row = List<Text?>
pub type Edit = insert | delete

// A change to a set of rows. Each row that it names comes or goes.
pub type Delta = Map<Row, Edit>

// Rows, by their values in some columns.
pub type Index = Map<Row, Set<Row>>

pub fn is_complete(row: Row) -> Bool {
  claim result == has_every_value(row)

  row.all(value => value is not none)
}

pub spec fn has_every_value(row: Row) -> Bool {
  every at in 0..row.size { row[at] is not none }
}

// The order that rows are printed in. A missing value comes before every value, even an empty one.
pub fn is_before(row: Row, other: Row) -> Bool {
  require row.size == other.size

  for at, value in row {
    if value == other[at] { continue }
    return other[at] is some(theirs) and if value is some(ours) { ours < theirs } else { true }
  }

  false
}

// Returns the row's values in these columns.
pub fn project(row: Row, columns: [Int]) -> Row {
  claim result == values_in(row, columns)

  columns.map(column => row[column])
}

// `project` for claims, which need a value even where a column is out of range.
pub spec fn values_in(row: Row, columns: [Int]) -> Row {
  claim result.size == columns.size
  claim every at in 0..columns.size {
    if 0 <= columns[at] < row.size { result[at] == row[columns[at]] }
  }

  claim if has_every_value(row) { has_every_value(result) }

  columns.map(column => if 0 <= column < row.size { row[column] } else { some("") })
}

// How many rows have each key. One that's left out has none.
pub type Counts = Map<Row, Int>

pub fn count_for(counts: Counts, key: Row) -> Int { counts.get(key) else 0 }

pub spec fn gain_of(edits: [MapEntry<Row, Edit>], columns: [Int], key: Row) -> Int {
  edits.sum(each => if values_in(each.key, columns) != key {
    0
  } else if each.value is :insert {
    1
  } else {
    -1
  })
}

// Returns how many rows a change adds to each key in these columns, less those that it takes away.
pub fn gains(delta: Delta, columns: [Int]) -> Counts {
  claim every key, _ in result { key.size == columns.size }
  claim every key: Row {
    count_for(result, key) == gain_of(delta.entry_list(), columns, key)
  }

  var gained = Counts()
  for row, change in delta {
    invariant every key: Row {
      count_for(gained, key) + gain_of(_rest.entry_list(), columns, key)
        == gain_of(delta.entry_list(), columns, key)
    }

    gained.get_or_insert(project(row, columns), 0) += if change is :insert { 1 } else { -1 }
  }

  gained
}

// Takes a change back out of counts that include it.
pub fn undo_counts(edit counts: Counts, columns: [Int], delta: Delta) {
  claim every key: Row {
    count_for(counts, key) == count_for(old counts, key) - gain_of(delta.entry_list(), columns, key)
  }

  for key, gain in gains(delta, columns) { counts.get_or_insert(key, 0) -= gain }
}

// Returns the values that the rows have in these columns.
pub fn keys_in(rows: Set<Row>, columns: [Int]) -> Set<Row> {
  claim every row in rows { result.has(values_in(row, columns)) }

  var keys = Set<Row>()
  for row in rows { keys.put(project(row, columns)) }

  keys
}

pub spec fn is_filed(index: Index, key: Row, row: Row) -> Bool {
  index.get(key) is some(group) and group.has(row)
}

pub spec fn is_index_of(index: Index, rows: Set<Row>, columns: [Int]) -> Bool {
  every key: Row {
    every row: Row {
      is_filed(index, key, row) == (rows.has(row) and values_in(row, columns) == key)
    }
  }
}

pub fn index_by(rows: Set<Row>, columns: [Int]) -> Index {
  claim is_index_of(result, rows, columns)

  var index = Index()
  for row in rows {
    invariant every key: Row {
      every seen: Row {
        is_filed(index, key, seen)
          == (rows.has(seen) and not _rest.has(seen) and values_in(seen, columns) == key)
      }
    }

    index.get_or_insert(project(row, columns), Set()).add(row)
  }

  index
}

// Only a row that's there can be deleted, and only one that isn't can be inserted.
pub fn Edit.fits(self, is_present: Bool) -> Bool { is_present == (self is :delete) }

pub fn fits(rows: Set<Row>, delta: Delta) -> Bool {
  delta.all((row, change) => change.fits(rows.has(row)))
}

pub fn apply(edit rows: Set<Row>, delta: Delta) {
  claim every row: Row {
    rows.has(row)
      == if delta.get(row) is some(change) { change is :insert } else { (old rows).has(row) }
  }

  for row, change in delta {
    match change {
      :insert => rows.add(row)
      :delete => rows.swap_remove(row)
    }
  }
}

// Returns false, and changes nothing, unless the change fits.
pub fn apply_if_fits(edit rows: Set<Row>, delta: Delta) -> Bool {
  claim result == fits(old rows, delta)
  claim if not result { identical(rows, old rows) }
  claim if result {
    every row: Row {
      rows.has(row)
        == if delta.get(row) is some(change) { change is :insert } else { (old rows).has(row) }
    }
  }

  // A change of one row can't fail halfway, so that row is only looked up once.
  if delta.size == 1 {
    row = delta.key_at(0)
    return if delta.value_at(0) is :insert { rows.add(row) } else { rows.swap_remove(row) }
  }

  if not fits(rows, delta) { return false }
  apply(edit rows, delta)
  true
}

// Extends `delta` with the change that came next. A row's edits alternate, so two of them cancel.
pub fn compose(edit delta: Delta, next: Delta) {
  claim every row: Row {
    delta.get(row)
      == if not next.has(row) {
        (old delta).get(row)
      } else if (old delta).has(row) {
        none
      } else {
        next.get(row)
      }
  }

  for row, change in next {
    if delta.has(row) { delta.swap_remove(row) } else { delta[row] = change }
  }
}

// Takes a change back out of rows that include it.
pub fn undo(edit rows: Set<Row>, delta: Delta) {
  claim every row: Row {
    rows.has(row)
      == if delta.get(row) is some(change) { change is :delete } else { (old rows).has(row) }
  }

  for row, change in delta {
    match change {
      :insert => rows.swap_remove(row)
      :delete => rows.add(row)
    }
  }
}
