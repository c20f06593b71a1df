import ./fixtures { chasing_schema_text, trading_schema }

test "columns of the same name are one column of the view" {
  schema = trading_schema()
  expect schema.columns == ["order", "item", "depot", "ship"]
  expect schema.tables.map(each => each.columns) == [[0, 1], [1, 2], [3, 0]]
  expect schema.find("stock") == 1 and schema.find("stocks") is none
  expect schema.column_names(2) == ["ship", "order"]
}

test "a schema may have comments, blank lines and quotes" {
  expect parse("# tables\n\na 'unit price' x  # two columns\r\n").columns == ["unit price", "x"]
}

expect parse("# nothing") fails Mistake { line: 1, message: "no source is declared" }
expect parse("a x\na y") fails Mistake { line: 2, message: "a is declared twice" }
expect parse("a") fails Mistake { line: 1, message: "a has no columns" }
expect parse("a x y x") fails Mistake { line: 1, message: "a has the column x twice" }
expect parse("a x\n../b x") fails Mistake { line: 2, .. }
expect parse("'' x") fails Mistake { line: 1, .. }
expect parse("a 'x") fails Mistake { line: 1, message: "a quote or an escape is malformed" }

fn Schema.own_names(self) -> List<Text> {
  List.filled_by(@tables.size, source => {
    @tables[source].columns
      .filter(column => @owns(source, column))
      .map(column => @columns[column])
      .join(" ")
  })
}

test "a ? makes a source optional, and is no part of its name" {
  schema = parse(chasing_schema_text)
  expect schema.tables.map(each => each.is_optional) == [false, true, true, true]
  expect schema.find("stock") == 1 and schema.find("stock?") is none
  expect schema.own_names() == ["", "depot", "shipment", "day"]
  expect schema != parse(chasing_schema_text.replace("stock?", "stock"))
}

test "a required source's columns are shared, wherever it's declared" {
  schema = parse("a? x y z\nb? z w\nc y")
  expect schema.columns == ["x", "y", "z", "w"] and schema.own_names() == ["x z", "w", ""]
}

expect parse("# two\na? x y\nb? x z") fails Mistake {
  line: 2,
  message: "a is optional, but no source is required",
}

expect parse("a x\n\nb? y z\nc? x y") fails Mistake {
  line: 3,
  message: "b is optional, but shares no column with a required source or an earlier optional one",
}

expect parse("a? x y\nb? y\nc? z\nd x") fails Mistake {
  line: 2,
  message: "b is optional, but has no column of its own",
}

expect parse("a? x y\nb x\nc y") fails Mistake { line: 1, .. }
expect parse("a x\na? x y") fails Mistake { line: 2, message: "a is declared twice" }
expect parse("a x\n{each("?", "b??", "?b")} x y") fails Mistake { line: 2, .. }
