import ./fixtures { trading_schema }

test "columns of the same name are one column of the view" {
  schema = trading_schema()
  expect schema.columns == ["order", "item", "depot", "ship"]
  expect schema.tables.map(each => each.columns) == [[0, 1], [1, 2], [3, 0]]
  expect schema.find("stock") == 1 and schema.find("stocks") is none
  expect schema.column_names(2) == ["ship", "order"]
}

test "comments, blank lines and quotes" {
  expect parse("# tables\n\na 'unit price' x  # two columns\r\n").columns == ["unit price", "x"]
}

test "a source that shares a column is joined before one that doesn't" {
  schema = trading_schema()
  expect schema.next_to_join([1]) == 0
  expect schema.next_to_join([1, 0]) == 2
  expect schema.next_to_join([1, 0, 2]) is none
  expect parse("a x\nb y\nc x").next_to_join([0]) == 2
  expect parse("a x\nb y\nc x").next_to_join([0, 2]) == 1
}

expect parse("# nothing") fails Mistake { line: 1, message: "no source is declared" }
expect parse("a x\na y") fails Mistake { line: 2, message: "a is declared twice" }
expect parse("a") fails Mistake { line: 1, message: "a has no columns" }
expect parse("a x y x") fails Mistake { line: 1, message: "a has the column x twice" }
expect parse("a x\n../b x") fails Mistake { line: 2, .. }
expect parse("'' x") fails Mistake { line: 1, .. }
expect parse("a 'x") fails Mistake { line: 1, message: "a quote or an escape is malformed" }
