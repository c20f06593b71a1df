// A reader of CSV, a byte at a time, and why it gets back each row that's written.
part of csv_lines

spec type Mode = at_start | bare | in_quotes | after_quote | malformed

// `rows` are the finished lines, and `fields` the finished part of this one. An empty field with no
// quotes is none.
spec data Reading {
  rows: List<List<List<u8>?>>,
  fields: List<List<u8>?>,
  word: List<u8>,
  mode: Mode,
}

// What the line would hold if it ended here.
spec fn line_so_far(so_far: Reading) -> List<List<u8>?> {
  so_far.fields + [if so_far.mode is :at_start { none } else { some(so_far.word) }]
}

spec fn step(so_far: Reading, byte: u8) -> Reading {
  Reading { rows, word, mode, .. } = so_far
  if mode is :malformed { return so_far }
  if mode is :in_quotes {
    if byte == '"' { return Reading { ..so_far, mode: :after_quote } }
    return Reading { ..so_far, word: word + [byte] }
  }

  ended = line_so_far(so_far)
  if byte == ',' {
    return Reading { rows, fields: ended, word: [], mode: :at_start }
  }

  if byte == '\n' {
    return Reading { rows: rows + [ended], fields: [], word: [], mode: :at_start }
  }

  if byte == '"' and mode is :at_start { return Reading { ..so_far, mode: :in_quotes } }
  if byte == '"' and mode is :after_quote {
    return Reading { ..so_far, word: word + [byte], mode: :in_quotes }
  }

  if byte == '"' or byte == '\r' or mode is :after_quote {
    return Reading { ..so_far, mode: :malformed }
  }

  Reading { ..so_far, word: word + [byte], mode: :bare }
}

spec fn read_on(so_far: Reading, bytes: [u8]) -> Reading {
  last = bytes.last() else return so_far
  step(read_on(so_far, bytes[..bytes.size - 1]), last)
}

spec fn nothing_read() -> Reading { Reading { rows: [], fields: [], word: [], mode: :at_start } }

spec fn reading(bytes: [u8]) -> Reading { read_on(nothing_read(), bytes) }

// The text is well formed, and has just a line of these names and then a line for each row.
pub spec fn reads_as(text: [u8], names: [Text], rows: [List<Text?>]) -> Bool {
  found = reading(text).rows
  is_between_lines(reading(text))
    and found.size == rows.size + 1
    and are_names(found[0], names)
    and every at in 0..rows.size { found[at + 1] == fields_of(rows[at]) }
}

spec fn are_names(fields: [List<u8>?], names: [Text]) -> Bool {
  fields.size == names.size
    and every at in 0..names.size { (fields[at] else []) == names[at].bytes }
}

spec fn fields_of(row: [Text?]) -> List<List<u8>?> {
  row.map(value => if value is some(word) { some(word.bytes) } else { none })
}

// The field can end here.
spec fn is_whole(so_far: Reading) -> Bool { so_far.mode is not :in_quotes | :malformed }

spec fn is_between_lines(so_far: Reading) -> Bool {
  is_between_fields(so_far) and so_far.fields == []
}

spec fn is_between_fields(so_far: Reading) -> Bool {
  so_far.mode is :at_start and so_far.word == []
}

proof fn reads_in_parts(so_far: Reading, first: [u8], second: [u8]) {
  claim read_on(so_far, first + second) == read_on(read_on(so_far, first), second)

  if second.size > 0 { reads_in_parts(so_far, first, second[..second.size - 1]) }
}

proof fn reads_bare(so_far: Reading, word: [u8]) {
  require is_between_fields(so_far)
  require every byte in word { byte is not ',' | '"' | '\r' | '\n' }
  claim read_on(so_far, word)
    == Reading { ..so_far, word, mode: if word.size == 0 { :at_start } else { :bare } }

  if word.size > 0 { reads_bare(so_far, word[..word.size - 1]) }
}

proof fn reads_inside(so_far: Reading, word: [u8]) {
  require so_far.mode is :in_quotes
  require every byte in word { byte != '"' }
  claim read_on(so_far, word) == Reading { ..so_far, word: so_far.word + word }

  if word.size > 0 { reads_inside(so_far, word[..word.size - 1]) }
}

proof fn reads_doubled(so_far: Reading, word: [u8]) {
  require so_far.mode is :in_quotes
  claim read_on(so_far, word.replace("\"", "\"\""))
    == Reading { ..so_far, word: so_far.word + word }
  decreases word.size

  if word.find_bytes("\"") is some(at) {
    reads_inside(so_far, word[..at])
    reads_in_parts(so_far, word[..at], "\"\"")
    reads_in_parts(so_far, word[..at] + "\"\"", word[at + 1..].replace("\"", "\"\""))
    reads_doubled(Reading { ..so_far, word: so_far.word + word[..at + 1] }, word[at + 1..])
  } else {
    reads_inside(so_far, word)
  }
}
