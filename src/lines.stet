// The syntax that schemas and scripts share: lines of words, quoted as in a shell, and # comments.
import shlex

// A mistake in a schema or a script. `line` counts from 1.
pub data Mistake { line: Int, message: Text }

// Passes on the number and the words of each line that has any.
pub fn each_line(text: Str, handle: fn(Int, [Text]) fails Mistake) {
  for index, line_text in text.trim_prefix("\u{feff}").lines() {
    line = index + 1
    words = shlex.split(line_text, skip_comments: true)
      else fail Mistake { line, message: "a quote or an escape is malformed" }

    if not words.is_empty() { handle(line, words) }
  }
}
