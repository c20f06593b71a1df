// Short ways to write the values that tests share.
import random
import ./rows { Delta, Edit, Row }
import ./schema { Schema }

// Reads a row such as "o1 bolt", or "o1 ?" if its second value is missing.
pub fn row_of(text: Str) -> Row {
  text.words().map(word => if word == "?" { none } else { some(copy word) })
}

pub fn rows_of(texts: [Text]) -> Set<Row> { Set.of(texts.map(text => row_of(text))) }

pub fn keys_of(texts: [Text]) -> Frozen<Set<Row>> { Frozen.of(rows_of(texts)) }

// Reads edits such as "+o1 bolt" and "-o2 nut".
pub fn delta_of(texts: [Text]) -> Delta {
  Map.of(texts, text => (row_of(text[1..]), if text[0] == '+' { Edit.insert } else { Edit.delete }))
}

pub const trading_schema_text = "orders order item\nstock item depot\nshipments ship order\n"

pub const chasing_schema_text =
  "orders order item\nstock? item depot\nshipments? shipment order\ndeliveries? shipment day\n"

// A script for the trading schema, in which a change intrudes on a reply.
pub const intrusion: [u8] = embed "../examples/intrusion.script"

// What `show` prints once that has been played.
pub const view_after_intrusion =
  "# orders:1 stock:2 shipments:1\norder item depot ship\no1 bolt Hull s1\n"

pub fn trading_schema() -> Schema { schema.parse(trading_schema_text) }

// Draws a schema with no ring, and its lines in any order. Each source has some columns of an
// earlier one, and maybe a new one. Up to two are optional.
pub fn ringless_schema(edit rng: random.Rng) -> Schema {
  required_count = 2 + rng.below(5)
  var tables: List<List<Text>> = [["a", "b", "c"]], declared: List<Text> = ["s0 a b c"]
  for source in 1..required_count + rng.below(3) {
    parent = copy tables[rng.below(source)]
    var columns = parent.filter(_ => rng.below(3) > 0)
    is_optional = source >= required_count
    if is_optional and columns.is_empty() { columns = parent }
    if is_optional or columns.is_empty() or rng.below(4) > 0 { columns.push("own{source}") }
    line = "s{source}{if is_optional { "?" } else { "" }} {columns.join(" ")}"
    declared.insert(if is_optional { source } else { rng.below(source + 1) }, line)
    tables.push(columns)
  }

  schema.parse(declared.join("\n"))
}

// Draws a table for each source, with so few values that many rows match and many don't.
pub fn small_tables(declared: Schema, edit rng: random.Rng) -> List<Set<Row>> {
  declared.tables.map(each => {
    Set.of(List.filled_by(1 + rng.below(12), _ => each.columns.map(_ => some("{rng.below(2)}"))))
  })
}

// It has as many sources as the trading schema, with one column each.
pub const narrow_schema_text = "a x\nb y\nc z"

// A script for the chasing schema, whose gaps come and go, and whose values could pass for gaps.
pub const chasing_script = """
  0 insert orders:1 o1 bolt
  0 insert orders:1 o2 nut
  1 insert deliveries:1 '' Mon
  1 insert deliveries:1 ? Tue
  1 insert deliveries:1 s1 Wed
  2 insert stock:1 bolt Hull
  2 insert stock:1 bolt Leeds
  3 insert shipments:1 s1 o1
  4 insert shipments:2 s2 o1
  5 delete shipments:3 s1 o1
  6 delete shipments:4 s2 o1
  6 insert shipments:4 s3 o1
  7 delete shipments:5 s3 o1
  10 delay shipments notice 10
  10 insert shipments:6 s1 o3
  12 insert orders:2 o3 nut
  15 restart
  21 delay shipments notice 0
  21 insert orders:3 o4 ?
  22 insert stock:2 ? ''
  23 insert shipments:7 ? o4
  24 restart

  """

// Files that were written before stores had ids. db has played the example, rival has other rows,
// and narrow is the view of three sources with one column each.
pub const unlabeled = embed "unlabeled/"
