// Lines of CSV. The library's writer won't do, since it quotes values that have to stay as they
// are, such as a lone \. or any that begins with U+FEFF.

part proofs/csv_lines

const special = ascii_set(",\"\r\n")

// Writes the columns' names. A reader would drop a byte order mark or a blank first line, so quotes
// keep the first name from being either.
pub fn heading(names: [Text]) -> Text {
  claim if not names.is_empty() { reads_as(result, names, []) }

  var line = ""
  for at, name in names {
    invariant reading(line).rows == []
      and if at == 0 {
        line == ""
      } else {
        is_whole(reading(line)) and are_names(line_so_far(reading(line)), names[..at])
      }

    if at > 0 { line.push(',') }
    would_be_dropped = at == 0 and name.starts_with("\u{feff}") or names == [""]
    add_field(edit line, name, force_quotes: would_be_dropped)
  }

  line + "\n"
}

// Only a missing value is an empty field, so an empty one is written as "".
pub fn add_row(edit text: Text, row: [Text?]) {
  claim if is_between_lines(reading(old text)) and not row.is_empty() {
    is_between_lines(reading(text))
      and reading(text).rows == reading(old text).rows + [fields_of(row)]
  }

  spec before = reading(text)
  for at, value in row {
    invariant if is_between_lines(before) {
      reading(text).rows == before.rows
        and if at == 0 {
          is_between_lines(reading(text))
        } else {
          is_whole(reading(text)) and line_so_far(reading(text)) == fields_of(row[..at])
        }
    }

    if at > 0 { text.push(',') }
    if value is some(word) { add_field(edit text, word, force_quotes: word.is_empty()) }
  }

  text.push('\n')
}

fn add_field(edit text: Text, word: Str, force_quotes: Bool) {
  claim if is_between_fields(reading(old text)) {
    is_whole(reading(text))
      and reading(text).rows == reading(old text).rows
      and line_so_far(reading(text))
        == reading(old text).fields
          + [if word.is_empty() and not force_quotes { none } else { some(word.bytes) }]
  }

  spec before = reading(text)
  if force_quotes or word.find_in(special) is not none {
    text.add("\"{word.replace("\"", "\"\"")}\"")
    prove if is_between_fields(before) {
      reading(text) == Reading { ..before, word: word.bytes, mode: :after_quote }
    } by {
      reads_in_parts(nothing_read(), (old text).bytes + ['"'], word.bytes.replace("\"", "\"\""))
      reads_doubled(Reading { ..before, mode: :in_quotes }, word)
    }
  } else {
    text.add(word)
    prove if is_between_fields(before) {
      reading(text) == Reading {
        ..before,
        word: word.bytes,
        mode: if word.is_empty() { :at_start } else { :bare },
      }
    } by {
      reads_bare(before, word)
    }
  }
}
