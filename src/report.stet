// What the commands print.
import ./csv_lines
import ./lines
import ./rows { Delta, Row }
import ./schema { Schema }
import ./store { Contents }
import ./world { Event }

// Names a source's position or one of its changes, as in stock:3.
pub fn position(declared: Schema, source: Int, number: Int) -> Text {
  "{declared.tables[source].name}:{number}"
}

pub fn stamp(declared: Schema, positions: [Int]) -> Text {
  var text = ""
  for source, number in positions {
    if source > 0 { text.push(' ') }
    text.add(position(declared, source, number))
  }

  text
}

pub fn stamp_line(stamp_text: Str) -> Text { "# {stamp_text}" }

// The stamp, the columns and then the rows.
pub fn listing(stamp_text: Str, columns: [Text], in_order: [Row]) -> Text {
  var text = "{stamp_line(stamp_text)}\n{lines.join(columns)}\n"
  for row in in_order { text.add("{lines.join_row(row)}\n") }
  text
}

// The columns and then the rows, with no stamp. No value spills into another column or row.
pub fn csv_listing(columns: [Text], in_order: [Row]) -> Text {
  claim if not columns.is_empty() and every row in in_order { row.size == columns.size } {
    csv_lines.reads_as(result, columns, in_order)
  }

  var text = csv_lines.heading(columns)
  for row in in_order { csv_lines.add_row(edit text, row) }
  text
}

pub fn status(contents: Contents) -> Text {
  var text = "view {stamp(contents.schema, contents.view.stamp)}, {contents.view.rows.size.with_noun("row", "rows")}\n"
  for index, source in contents.sources {
    unapplied = source.position() - contents.view.stamp[index]
    text.add("source {position(contents.schema, index, source.position())}, ")
    text.add("{source.rows.size.with_noun("row", "rows")}, {unapplied} unapplied\n")
  }

  text
}

fn counts(delta: Delta) -> Text {
  inserted = delta.count((_, change) => change is :insert)
  "+{inserted} -{delta.size - inserted}"
}

// A line for each edit, indented below an event's own line. The deletions come first.
fn edits(delta: Delta) -> Text {
  var in_order = delta.map((row, change) => (change is :insert, copy row)), text = ""
  in_order.sort_with((a, b) => if a.0 == b.0 { rows.is_before(a.1, b.1) } else { b.0 })
  for (is_insert, row) in in_order {
    text.add("\n    {if is_insert { "+" } else { "-" }} {lines.join_row(row)}")
  }

  text
}

pub fn published(declared: Schema, view_stamp: [Int], delta: Delta) -> Text {
  "published {stamp(declared, view_stamp)} ({counts(delta)})"
}

// Describes an event for a trace. `view_stamp` is the view's once the event is over.
pub fn traced(declared: Schema, view_stamp: [Int], event: Event) -> Text {
  match event {
    :changed(notice) =>
      "change {position(declared, notice.source, notice.number)}{edits(notice.delta)}"
    :notice_arrived(source, number, is_new) => {
      "notice of {position(declared, source, number)} {if is_new { "arrives" } else { "is a repeat, and is ignored" }}"
    }
    :acted(:ask(question)) => {
      "asking {declared.tables[question.source].name} about {question.keys.size.with_noun("key", "keys")}"
    }
    :answered(source, at, row_count) => {
      "reply from {position(declared, source, at)} is sent, with {row_count.with_noun("row", "rows")}"
    }
    :counted(source, at, key_count) => {
      "reply from {position(declared, source, at)} is sent, with {key_count.with_noun("count", "counts")}"
    }
    :reply_arrived(source, at, is_wanted) => {
      "reply from {position(declared, source, at)} {if is_wanted { "arrives" } else { "is stale, and is ignored" }}"
    }
    :acted(:correct(correction)) => {
      reply = "reply from {position(declared, correction.source, correction.from)}"
      if correction.intrusions.is_empty() { return "{reply} needs no correction" }
      back_to = position(declared, correction.source, correction.back_to)
      "{reply} is corrected back to {back_to}, by undoing{edits(correction.intrusions)}"
    }
    :acted(:publish(publication)) =>
      published(declared, view_stamp, publication.delta) + edits(publication.delta)
    :stopped => "headquarters restarts from {stamp(declared, view_stamp)}"
  }
}
