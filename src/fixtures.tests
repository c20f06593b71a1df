// Short ways to write the values that tests share.
import ./rows { Delta, Edit, Row }
import ./schema { Schema }

// Reads a row such as "o1 bolt", or "o1 ?" if its second value is missing.
pub fn row_of(text: Str) -> Row {
  text.words().map(word => if word == "?" { none } else { some(copy word) })
}

pub fn rows_of(texts: [Text]) -> Set<Row> { Set.of(texts.map(text => row_of(text))) }

pub fn keys_of(texts: [Text]) -> Frozen<Set<Row>> { Frozen.of(rows_of(texts)) }

// Reads edits such as "+o1 bolt" and "-o2 nut".
pub fn delta_of(texts: [Text]) -> Delta {
  Map.of(texts, text => (row_of(text[1..]), if text[0] == '+' { Edit.insert } else { Edit.delete }))
}

pub const trading_schema_text = "orders order item\nstock item depot\nshipments ship order\n"

pub const chasing_schema_text =
  "orders order item\nstock? item depot\nshipments? shipment order\ndeliveries? shipment day\n"

pub fn trading_schema() -> Schema { schema.parse(trading_schema_text) }
