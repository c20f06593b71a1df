// A script says what the sources do at each tick, and how long their messages take.
import shlex
import ./lines { Mistake }
import ./messages { Notice }
import ./rows { Edit, Row }
import ./schema { Schema }
import ./source { Source }

pub type Ticks = Int where it >= 0
pub type MessageKind = notice | question | reply

pub type Instruction =
  | change(Notice)
  | delay(source: Int, kind: MessageKind, ticks: Ticks)  // for the messages sent from now on
  | resend(source: Int, number: Int)
  | restart

pub data Step { line: Int, tick: Ticks, instruction: Instruction }

// Reads the words of one line.
data LineReader { schema: read Schema, line: Int }

fn LineReader.mistake(self, take message: Text) -> Mistake { Mistake { line: @line, message } }

fn LineReader.ticks(self, word: Str) -> Ticks {
  if word.parse_digits(10) is some(number) and Ticks.of(number) is some(ticks) { return ticks }
  fail @mistake("expected a number of ticks, but found {shlex.quote(word)}")
}

fn LineReader.source(self, name: Str) -> Int {
  @schema.find(name) else fail @mistake("there's no source named {shlex.quote(name)}")
}

// Reads a source and the number of one of its changes, as in stock:3.
fn LineReader.change_name(self, word: Str) -> (Int, Int) {
  (name, digits) = word.cut(':')
  source = @source(name)
  if digits is some(text) and text.to_int() is some(number) and number >= 1 {
    return (source, number)
  }

  fail @mistake("expected the number of a change, as in {name}:1")
}

fn LineReader.change(self, change: Edit, name: Str, values: [Text]) -> Instruction {
  (source, number) = @change_name(name)
  if values.size != @schema.tables[source].columns.size {
    fail @mistake("expected a value for each of: {shlex.join(@schema.column_names(source))}")
  }

  row: Row = values.map(value => some(copy value))
  :change(Notice { source, number, delta: Map.of_pairs([(row, change)]) })
}

fn LineReader.instruction(self, words: [Text]) -> Instruction {
  match words {
    ["insert", name, ..] => @change(:insert, name, words[2..])
    ["delete", name, ..] => @change(:delete, name, words[2..])
    ["delay", name, kind_name, ticks] => {
      kind =
        MessageKind.from_name(kind_name) else fail @mistake("expected notice, question or reply")
      :delay(source: @source(name), kind: kind, ticks: @ticks(ticks))
    }
    ["resend", name] => {
      (source, number) = @change_name(name)
      :resend(source: source, number: number)
    }
    ["restart"] => :restart
    else => fail @mistake("expected one of: {instruction_forms}")
  }
}

const instruction_forms = "insert SOURCE:N VALUE..., delete SOURCE:N VALUE..., "
  + "delay SOURCE KIND TICKS, resend SOURCE:N, restart"

// Adds a step, or merges it into the last one if they're rows of the same change.
fn add_step(edit steps: List<Step>, take step: Step) {
  if edit steps.last() is some(last) {
    if step.tick < last.tick {
      fail Mistake { line: step.line, message: "ticks can't go backward" }
    }

    if step.tick == last.tick
        and step.instruction is :change(more)
        and edit last.instruction is :change(begun)
        and (more.source, more.number) == (begun.source, begun.number) {
      for row, change in more.delta {
        if begun.delta.put(row, change) is not none {
          fail Mistake { line: step.line, message: "this change already names that row" }
        }
      }

      return
    }
  }

  steps.push(step)
}

// What's left of a line that was cut short may read as another change. This takes bytes, since the
// cut may be inside a character.
pub fn check_ending(contents: [u8]) {
  if contents.is_empty() or contents.ends_with("\n") { return }

  fail Mistake {
    line: contents.count(byte => byte == '\n') + 1,
    message: "it doesn't end with a newline, so the script may be cut short",
  }
}

pub fn parse(text: Str, schema: Schema) -> List<Step> {
  var steps = List<Step>()
  lines.each_line(text, (line, words) => {
    reader = LineReader { schema, line }
    tick = reader.ticks(words[0])
    add_step(edit steps, Step { line, tick, instruction: reader.instruction(words[1..]) })
  })

  steps
}

// What a source will be like after the steps that have been checked so far.
data Forecast {
  last_number: Int? = none,            // of the script's latest change to it
  is_present: Map<Row, Bool> = Map(),  // for the rows that the script has changed
}

// Returns why the source couldn't make this change next, or else adds it to the forecast.
fn Forecast.add(edit self, source: Source, change: Notice) -> Text? {
  expected = (@last_number else source.position()) + 1
  if change.number > expected or (@last_number is not none and change.number < expected) {
    return "is out of turn, since the next change is number {expected}"
  }

  @last_number = change.number
  if source.changes.get(change.number - 1) is some(made) {
    return if made == change.delta { none } else { "was already made, with other rows" }
  }

  for row, row_edit in change.delta {
    if not row_edit.fits(@is_present.get(row) else source.rows.has(row)) {
      values = shlex.join(row.map(value => value else panic("a script has no missing values")))
      return match row_edit {
        :insert => "inserts a row that's already there: {values}"
        :delete => "deletes a row that isn't there: {values}"
      }
    }

    @is_present[row] = row_edit is :insert
  }

  none
}

// Fails unless every step can be carried out, so that a script is refused before it changes
// anything. It may repeat changes that were already made, as when it's run again after a crash.
pub fn check(steps: [Step], schema: Schema, sources: [Source]) {
  var forecasts = List.filled(sources.size, Forecast {})
  for step in steps {
    (source, number, problem): (Int, Int, Text?) = match step.instruction {
      :change(change) => {
        (change.source, change.number, forecasts[change.source].add(sources[change.source], change))
      }
      :resend(source, number) => {
        made = max(sources[source].position(), forecasts[source].last_number else 0)
        (source, number, if number > made { "hasn't been made yet" } else { none })
      }
      :delay(_, _, _) | :restart => continue
    }

    if problem is some(reason) {
      fail Mistake { line: step.line, message: "{schema.tables[source].name}:{number} {reason}" }
    }
  }
}
