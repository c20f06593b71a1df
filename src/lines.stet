// The syntax that schemas and scripts share: lines of words, quoted as in a shell, and # comments.
import shlex

// A mistake in a schema or a script. `line` counts from 1.
pub data Mistake { line: Int, message: Text }

// Passes on the number and the words of each line that has any.
pub fn each_line(text: Str, handle: fn(Int, [Text]) fails Mistake) {
  for index, line_text in text.trim_prefix("\u{feff}").lines() {
    line = index + 1
    if line_text.has(0) { fail Mistake { line, message: "a word can't hold a NUL" } }
    words = shlex.split(line_text, skip_comments: true)
      else fail Mistake { line, message: "a quote or an escape is malformed" }

    if not words.is_empty() { handle(line, words) }
  }
}

// Writes words as one line that reads back as the same words.
pub fn join(words: [Text]) -> Text { words.map(word => quote(word)).join(" ") }

// Writes a row as `join` does, with a bare ? for a missing value. The text ? is always quoted.
pub fn join_row(row: [Text?]) -> Text {
  var line = ""
  for at, value in row {
    if at > 0 { line.push(' ') }
    if value is some(word) { line.add(quote(word)) } else { line.push('?') }
  }

  line
}

// shlex leaves control characters as they are, where they could break a line or drive a terminal.
fn quote(word: Str) -> Text {
  is_plain_ascii = word.bytes.all(byte => byte is ' '..='~')  // This is much the quicker test.
  if is_plain_ascii or not word.chars.any(char => char.is_unsafe_to_print()) {
    return shlex.quote(word)
  }

  var quoted = "$'"
  for byte in word.bytes {
    if byte is ' '..='~' and byte is not '\'' | '\\' {
      quoted.push(byte)
    } else {
      quoted.add("\\x{Int(byte).hex(2)}")
    }
  }

  quoted + "'"
}
