import ./fixtures { delta_of, row_of, rows_of }

expect project(row_of("a b c"), [2, 0]) == row_of("c a")

test "a change fits only if each edit would alter its row" {
  rows = rows_of(["a"])
  expect fits(rows, delta_of(["-a", "+b"]))
  expect not fits(rows, delta_of(["+a"]))
  expect not fits(rows, delta_of(["-a", "-b"]))
}

type Value = a | b | c

test "changes that are composed do what they did one by one, and can be undone" (
  tables: List<List<Value>>,
) {
  start = rows_of(["a"])
  var stepped = copy start, composed = Delta()
  for values in tables {
    wanted = Set.of(values.map(value => row_of(value.name)))
    var step = Delta()
    for row in wanted.difference(stepped) { step[row] = :insert }
    for row in stepped.difference(wanted) { step[row] = :delete }
    apply(edit stepped, step)
    expect stepped == wanted
    compose(edit composed, step)
  }

  expect fits(start, composed)
  var at_once = copy start
  apply(edit at_once, composed)
  expect at_once == stepped
  undo(edit at_once, composed)
  expect at_once == start
}
