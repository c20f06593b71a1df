// Lines of CSV. The library's writer won't do, since it quotes values that have to stay as they
// are, such as a lone \. or any that begins with U+FEFF.

const special = ascii_set(",\"\r\n")

// Writes the columns' names. A reader would drop a byte order mark or a blank first line, so quotes
// keep the first name from being either.
pub fn heading(names: [Text]) -> Text {
  var line = ""
  for at, name in names {
    if at > 0 { line.push(',') }
    would_be_dropped = at == 0 and name.starts_with("\u{feff}") or names == [""]
    add_field(edit line, name, force_quotes: would_be_dropped)
  }

  line + "\n"
}

// Only a missing value is an empty field, so an empty one is written as "".
pub fn add_row(edit text: Text, row: [Text?]) {
  for at, value in row {
    if at > 0 { text.push(',') }
    if value is some(word) { add_field(edit text, word, force_quotes: word.is_empty()) }
  }

  text.push('\n')
}

fn add_field(edit text: Text, word: Str, force_quotes: Bool) {
  if force_quotes or word.find_in(special) is not none {
    text.add("\"{word.replace("\"", "\"\"")}\"")
  } else {
    text.add(word)
  }
}
