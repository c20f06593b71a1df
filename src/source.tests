import ./fixtures { delta_of, row_of, rows_of }

test "a change that doesn't fit is refused whole" {
  var stock = Source(2)
  expect stock.change(delta_of(["+bolt Leeds"]))
  expect not stock.change(delta_of(["+nut Hull", "+bolt Leeds"]))
  expect not stock.change(delta_of(["-bolt Leeds", "-nut Hull"]))
  expect not stock.change(delta_of(["+nut"]))
  expect not stock.change(delta_of(["+nut ?"]))
  expect stock.position() == 1 and stock.rows == rows_of(["bolt Leeds"])
}

type Value = a | b | c
type Step = toggle(Value, Value) | ask_first(List<Value>) | ask_second(List<Value>) | ask_all

test "answers are those of a scan of the table as it is now" (steps: List<Step>) {
  var source = Source(2), present = Set<Row>(), position = 0
  for step in steps {
    (columns, keys): (List<Int>, List<Row>) = match step {
      :toggle(first, second) => {
        row = row_of("{first.name} {second.name}")
        change: rows.Edit = if present.swap_remove(row) { :delete } else { :insert }
        if change is :insert { present.add(row) }
        expect source.change(Map.of_pairs([(row, change)]))
        position += 1
        continue
      }
      :ask_first(values) => ([0], values.map(value => row_of(value.name)))
      :ask_second(values) => ([1], values.map(value => row_of(value.name)))
      :ask_all => ([], [[]])
    }

    question = Question { source: 0, columns, keys: Frozen.of(Set.of(keys)) }
    scanned = present.filter(row => question.matches(row))
    expect source.answer(question) == Reply { question, position, rows: scanned }

    var counts = Counts()
    for row in scanned { counts.increment(columns.map(at => row[at])) }
    counting = Question { ..question, wants_counts: true }
    expect source.answer(counting) == Reply { question: counting, position, rows: Set(), counts }
  }
}
