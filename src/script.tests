import ./fixtures { delta_of, trading_schema }

test "each instruction is read, and adjacent rows make one change" {
  text = """
    0 delay stock reply 7  # a slow link
    0 insert stock:1 bolt Leeds
    0 delete stock:1 nut Hull
    0 insert stock:2 pin York
    3 resend stock:1
    9 restart
    """
  change = Notice { source: 1, number: 1, delta: delta_of(["+bolt Leeds", "-nut Hull"]) }
  next = Notice { source: 1, number: 2, delta: delta_of(["+pin York"]) }
  expect parse(text, trading_schema()) == [
    Step { line: 1, tick: 0, instruction: :delay(source: 1, kind: :reply, ticks: 7) },
    Step { line: 2, tick: 0, instruction: :change(change) },
    Step { line: 4, tick: 0, instruction: :change(next) },
    Step { line: 5, tick: 3, instruction: :resend(source: 1, number: 1) },
    Step { line: 6, tick: 9, instruction: :restart },
  ]
}

// Checks a script against sources of which stock has made one change.
fn verdict(text: Str) -> Text {
  var sources = List.filled(3, Source(2))
  expect sources[1].change(delta_of(["+bolt Leeds"]))
  check(parse(text, trading_schema()), trading_schema(), sources) catch mistake {
    return "{mistake.line}: {mistake.message}"
  }

  "ok"
}

test "a line that can't be read is refused, with its number and the reason" {
  expect verdict("-1 restart") == "1: expected a number of ticks, but found -1"
  expect verdict("0 delay stock reply 9223372036854775808")
    == "1: expected a number of ticks, but found 9223372036854775808"
  expect verdict("0 delay stock letter 1") == "1: expected notice, question or reply"
  expect verdict("2 restart\n1 restart") == "2: ticks can't go backward"
  expect verdict("0 resend stocks:1") == "1: there's no source named stocks"
  expect verdict("0 resend {each("stock", "stock:", "stock:0", "stock:x")}")
    == "1: expected the number of a change, as in stock:1"
  expect verdict("0 insert stock:2 bolt") == "1: expected a value for each of: item depot"
  expect verdict("0 insert stock:2 a b\n0 delete stock:2 a b")
    == "2: this change already names that row"
  expect verdict(each("0", "0 insert", "0 restart now", "0 fly")).starts_with("1: expected one of")
}

test "a change that its source couldn't make is refused" {
  expect verdict("0 insert stock:3 a b")
    == "1: stock:3 is out of turn, since the next change is number 2"
  expect verdict("0 insert stock:2 a b\n1 insert stock:2 c d")
    == "2: stock:2 is out of turn, since the next change is number 3"
  expect verdict("0 insert stock:1 a b") == "1: stock:1 was already made, with other rows"
  expect verdict("0 insert stock:2 bolt Leeds")
    == "1: stock:2 inserts a row that's already there: bolt Leeds"
  expect verdict("0 delete stock:2 bolt Leeds\n0 delete stock:3 bolt Leeds")
    == "2: stock:3 deletes a row that isn't there: bolt Leeds"
  expect verdict("0 resend stock:2\n0 insert stock:2 a b") == "1: stock:2 hasn't been made yet"
}

test "a script may repeat what was made, or carry on from it" {
  expect verdict("0 insert stock:1 bolt Leeds\n1 delete stock:2 bolt Leeds\n1 resend stock:2")
    == "ok"
  expect verdict("0 resend stock:1\n0 insert stock:2 a b\n0 delete stock:3 a b") == "ok"
}
