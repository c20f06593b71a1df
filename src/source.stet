// A subsidiary's table, with every change that it has made. It can only answer from the table as it
// is now, which is why headquarters has to correct its replies.
import ./messages { Question, Reply }
import ./rows { Delta, Index, Row }

pub type Source {
  width: Int,
  pub readonly rows: Set<Row> = Set(),
  pub readonly changes: List<Delta> = [],  // Change number n is at n - 1.
  indexes: Map<List<Int>, Index> = Map(),  // One for each list of columns that was asked about.
}

pub fn Source.new(width: Int) -> Source { Source { width } }

pub fn Source.position(self) -> Int { @changes.size }

// Makes the next change. Returns false, and changes nothing, if it doesn't fit the table.
pub fn Source.change(edit self, take delta: Delta) -> Bool {
  if delta.any((row, _) => row.size != @width) or not rows.fits(@rows, delta) { return false }
  rows.apply(edit @rows, delta)
  for columns, edit index in @indexes { update_index(edit index, columns, delta) }
  @changes.push(delta)
  true
}

fn update_index(edit index: Index, columns: [Int], delta: Delta) {
  for row, change in delta {
    key = rows.project(row, columns)
    edit group = index.get_or_insert(key, Set())
    match change {
      :insert => group.add(row)
      :delete => group.swap_remove(row)
    }

    if group.is_empty() { index.swap_remove(key) }
  }
}

pub fn Source.answer(edit self, take question: Question) -> Reply {
  if not @indexes.has(question.columns) {
    @indexes[question.columns] = rows.index_by(@rows, question.columns)
  }

  index = @indexes[question.columns]
  var found = Set<Row>()
  for key in question.keys {
    if index.get(key) is some(group) { found.add_all(group) }
  }

  Reply { question, position: @position(), rows: found }
}
