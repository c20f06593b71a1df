import csv

fn line_of(row: [Text?]) -> Text {
  var text = ""
  add_row(edit text, row)
  text
}

expect line_of(["Acme Ltd", "O'Neil", "#4", "?", " a ", "=1+1"])
  == "Acme Ltd,O'Neil,#4,?, a ,=1+1\n"

expect line_of(["3\" bolt", "Hull, 4", "\""]) == `"3"" bolt","Hull, 4",""""` + "\n"
expect line_of(["a\rb", "Café\nNord", "\r\n"]) == "\"a\rb\",\"Café\nNord\",\"\r\n\"\n"
expect line_of(["\u{feff}a", "a\tb;c", "\u{1b}\u{2028}"]) == "\u{feff}a,a\tb;c,\u{1b}\u{2028}\n"
expect line_of([`\.`]) == "\\.\n"
expect line_of([none, "", "a", none, none]) == ",\"\",a,,\n"
expect line_of([""]) == "\"\"\n"

expect heading(["item", "depot, bay", "", "a\"b"]) == "item,\"depot, bay\",,\"a\"\"b\"\n"
expect heading(["", "a"]) == ",a\n"
expect heading([""]) == "\"\"\n"
expect heading(["\u{feff}a", "\u{feff}b"]) == "\"\u{feff}a\",\u{feff}b\n"

// Checks the lines against the library's reader, which drops a byte order mark and blank lines.
fn expect_read_back(names: [Text], rows: [List<Text?>]) {
  var text = heading(names)
  for row in rows { add_row(edit text, row) }

  var reader = csv.reader(text, ','), nulls = List<Bool>()
  expect reader.next() and reader.row == names
  for row in rows {
    expect reader.next_with_nulls(edit nulls)
    expect reader.row == row.map(value => copy value else "")
    expect nulls == row.map(value => value is none)
  }

  expect not reader.next()
}

test "any names and values read back in their own places" (
  first: Text,
  others: List<Text>,
  rest: List<Text?>,
) {
  // A row always has a value, since some source is required.
  row: List<Text?> = [first]
  expect_read_back([first] + others, [row + rest, rest + row, row])
}

test "every short run of awkward characters reads back in its own place" {
  pieces: List<Text> = ["", "a", ",", "\"", "\r", "\n", " ", "\u{feff}"]
  word = each(pieces) + each(pieces) + each(pieces)
  expect_read_back([word], [[word], [word]])
  expect_read_back([word, "b", word], [[word, none, word], [none, word, none]])
}
