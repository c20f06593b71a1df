// What the commands print.
import ./lines
import ./rows { Row }
import ./schema { Schema }
import ./store { Contents }

// Names a source's position or one of its changes, as in stock:3.
pub fn position(declared: Schema, source: Int, number: Int) -> Text {
  "{declared.tables[source].name}:{number}"
}

pub fn stamp(declared: Schema, positions: [Int]) -> Text {
  List.filled_by(positions.size, source => position(declared, source, positions[source])).join(" ")
}

// The stamp, the columns and then the rows in order.
pub fn listing(stamp_text: Str, columns: [Text], take all_rows: Set<Row>) -> Text {
  var in_order = all_rows.into_list(), text = "# {stamp_text}\n{lines.join(columns)}\n"
  in_order.sort()
  for row in in_order { text.add("{lines.join(row)}\n") }
  text
}

pub fn status(contents: Contents) -> Text {
  var text = "view {stamp(contents.schema, contents.view.stamp)}, {contents.view.rows.size.with_noun("row", "rows")}\n"
  for index, source in contents.sources {
    unapplied = source.position() - contents.view.stamp[index]
    text.add("source {position(contents.schema, index, source.position())}, ")
    text.add("{source.rows.size.with_noun("row", "rows")}, {unapplied} unapplied\n")
  }

  text
}
