import ./fixtures { delta_of, row_of, rows_of }

expect project(row_of("a b c"), [2, 0]) == row_of("c a")

test "a change fits only if each edit would alter its row" {
  rows = rows_of(["a"])
  expect fits(rows, delta_of(["-a", "+b"]))
  expect not fits(rows, delta_of(["+a"]))
  expect not fits(rows, delta_of(["-a", "-b"]))
}

test "a change is applied whole if it fits, and otherwise not at all" {
  delta = delta_of(each(["-a"], ["+a"], ["-b"], ["+b"], ["+b", "-a"], ["+b", "+a"]))
  var rows = rows_of(["a"]), expected = rows_of(["a"])
  is_fitting = fits(rows, delta)
  if is_fitting { apply(edit expected, delta) }
  expect apply_if_fits(edit rows, delta) == is_fitting and rows == expected
}

type Value = a | b | c

test "changes that are composed do what they did one by one, and can be undone" (
  tables: List<List<Value>>,
) {
  start = rows_of(["a"])
  var stepped = copy start, composed = Delta()
  for values in tables {
    wanted = Set.of(values.map(value => row_of(value.name)))
    var step = Delta()
    for row in wanted.difference(stepped) { step[row] = :insert }
    for row in stepped.difference(wanted) { step[row] = :delete }
    apply(edit stepped, step)
    expect stepped == wanted
    compose(edit composed, step)
  }

  expect fits(start, composed)
  var at_once = copy start
  apply(edit at_once, composed)
  expect at_once == stepped
  undo(edit at_once, composed)
  expect at_once == start
}

test "rows are in the order of their values, and a missing one comes first" (
  pairs: List<(Text?, Text?)>,
) {
  var sorted = List<Row>()
  for (first, second) in pairs { sorted.push([first, second]) }
  expected =
    sorted.sorted_by(row => row.map(value => if value is some(text) { "+{text}" } else { "" }))
  sorted.sort_with(is_before)
  expect sorted == expected
}

expect is_before([none, "b"], ["", "a"]) and not is_before(["", "a"], [none, "b"])

test "a change is taken back out of counts, key by key" {
  var counts: Counts = Map.of_pairs([(row_of("a"), 3), (row_of("b"), 1)])
  undo_counts(edit counts, [1], delta_of(["+1 a", "+2 a", "-3 a", "+4 b", "-5 c"]))
  expect ["a", "b", "c", "d"].map(key => count_for(counts, row_of(key))) == [2, 0, 1, 0]
}
