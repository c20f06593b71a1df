expect join(["bolt", "New York", "", "#1", "a\nb"]) == `bolt 'New York' '' '#1' $'a\x0ab'`
expect each_line("a\0b", (_, _) => {}) fails Mistake { line: 1, .. }
expect each_line(`$'a\x00'`, (_, _) => {}) fails Mistake { line: 1, .. }

test "words read back from one line" (words: List<Text>) {
  // No word has a NUL, since `each_line` refuses one.
  spellable = words.map(word => word.replace("\0", ""))
  var read_back = List<Text>()
  each_line(join(spellable), (line, found) => {
    expect line == 1
    read_back = found
  })

  expect read_back == spellable
}

expect join_row([none, "?", "", "a b"]) == `? '?' '' 'a b'`

test "a missing value never prints as a value does" (word: Text) {
  expect join_row([word]) != join_row([none]) and join_row([word]) == join([word])
}

fn words_by_line(text: Str) -> List<List<Text>> {
  var found = List<List<Text>>()
  each_line(text, (_, words) => found.push(copy words))
  found
}

test "a lone carriage return doesn't end a line" {
  expect words_by_line("a b\rc d\r\ne\n") == [["a", "b", "c", "d"], ["e"]]
  expect words_by_line("# a comment\r0 restart\r\n").is_empty()
}

test "a value keeps its quotes and backslashes only if it's quoted" {
  expect words_by_line(`O'Neil's C:\depot`) == [["ONeils", "C:depot"]]
  expect words_by_line(`"O'Neil's" 'C:\depot'`) == [["O'Neil's", `C:\depot`]]
}
