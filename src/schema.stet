// Which sources there are, and which of the view's columns each one holds. The view is their
// natural join: rows match where columns of the same name have the same value. An optional source
// rules no row out, and leaves a gap where it has no match.
import bytes { Bytes }
import ./lines { Mistake }

// One source's table. `columns` are positions in the view's columns, in the table's own order.
pub data Table { name: Text, columns: List<Int>, is_optional: Bool = false }
  where has_no_repeats(columns)

// Everywhere else, a source is named by its position in `tables`.
pub type Schema { pub readonly columns: List<Text>, pub readonly tables: List<Table> }
  where every each in tables {
    every column in each.columns { 0 <= column < columns.size }
  },
    every column in 0..columns.size {
      any each in tables { each.columns.has(column) }
    },
    every source in 0..tables.size {
      not tables[source].is_optional or flaw_in(tables, source) is none
    }

pub Schema is Bytes { is_saved = true }

fn has_no_repeats(columns: [Int]) -> Bool {
  every later in 0..columns.size {
    every earlier in 0..later { columns[earlier] != columns[later] }
  }
}

// Returns whether a required source has this column, or an optional one before `source`.
fn is_shared(tables: [Table], source: Int, column: Int) -> Bool {
  any other in 0..tables.size {
    (other < source or not tables[other].is_optional) and tables[other].columns.has(column)
  }
}

table Flaw         | message: Str {
  nothing_required | "no source is required"
  nothing_shared   | "shares no column with a required source or an earlier optional one"
  nothing_own      | "has no column of its own"
}

// Returns why this source can't be optional.
fn flaw_in(tables: [Table], source: Int) -> Flaw? {
  columns = tables[source].columns
  if tables.all(each => each.is_optional) { return :nothing_required }
  if not columns.any(column => is_shared(tables, source, column)) { return :nothing_shared }
  if columns.all(column => is_shared(tables, source, column)) { return :nothing_own }
  none
}

// A source's name is also a folder's name, and appears in stamps.
fn is_source_name(name: Str) -> Bool {
  not name.is_empty() and name.bytes.all(byte => byte is 'a'..='z' | '0'..='9' | '_')
}

// Reads a line for each source: its name, with a ? if it's optional, and then its columns.
pub fn parse(text: Str) -> Schema {
  var columns = List<Text>(), tables = List<Table>(), line_numbers = List<Int>()
  lines.each_line(text, (line, words) => {
    name = words[0].trim_suffix("?")
    if not is_source_name(name) {
      fail Mistake { line, message: "a source's name may only have a to z, 0 to 9 and _" }
    }

    if tables.any(other => other.name == name) {
      fail Mistake { line, message: "{name} is declared twice" }
    }

    if words.size == 1 { fail Mistake { line, message: "{name} has no columns" } }

    var positions = List<Int>()
    for column in words[1..] {
      position = columns.find(column) else columns.size
      if position == columns.size { columns.push(column) }
      if positions.has(position) {
        fail Mistake { line, message: "{name} has the column {column} twice" }
      }

      positions.push(position)
    }

    tables.push(Table { name, columns: positions, is_optional: words[0].ends_with("?") })
    line_numbers.push(line)
  })

  if tables.is_empty() { fail Mistake { line: 1, message: "no source is declared" } }
  for source, each in tables {
    if each.is_optional and flaw_in(tables, source) is some(flaw) {
      message = "{each.name} is optional, but {flaw.message}"
      fail Mistake { line: line_numbers[source], message }
    }
  }

  Schema { columns, tables }
}

pub fn Schema.find(self, name: Str) -> Int? { @tables.find_where(each => each.name == name) }

pub fn Schema.column_names(self, source: Int) -> List<Text> {
  @tables[source].columns.map(column => @columns[column])
}

// Returns whether this is one of an optional source's own columns, which are missing in its gaps.
pub fn Schema.owns(self, source: Int, column: Int) -> Bool {
  claim result == @is_own(source, column)

  @tables[source].columns.has(column) and not is_shared(@tables, source, column)
}

// `owns` for claims: the source has the column, and only optional sources from it on do.
pub spec fn Schema.is_own(self, source: Int, column: Int) -> Bool {
  0 <= source < @tables.size
    and @tables[source].columns.has(column)
    and every other in 0..@tables.size {
      if @tables[other].columns.has(column) { @tables[other].is_optional and other >= source }
    }
}

// What `init` checks, in the claims' terms.
pub proof fn can_be_optional(schema: Schema, source: Int) {
  require 0 <= source < schema.tables.size and schema.tables[source].is_optional
  claim any other in 0..schema.tables.size { not schema.tables[other].is_optional }
  claim any at in 0..schema.tables[source].columns.size {
    schema.is_own(source, schema.tables[source].columns[at])
  }
}

// Returns the positions of a source's shared columns in its table.
pub fn Schema.key_columns(self, source: Int) -> List<Int> {
  claim result == @shared_in(source)

  var positions = List<Int>()
  for at, column in @tables[source].columns {
    if not @owns(source, column) { positions.push(at) }
  }

  positions
}

// `key_columns` for claims.
pub spec fn Schema.shared_in(self, source: Int) -> [Int] {
  claim result.all_distinct(at => at)
  claim if 0 <= source < @tables.size {
    every at: Int {
      result.has(at)
        == (0 <= at < @tables[source].columns.size
          and not @is_own(source, @tables[source].columns[at]))
    }
  }

  if not (0 <= source < @tables.size) { return [] }
  range_list(0, @tables[source].columns.size)
    .filter(at => not @is_own(source, @tables[source].columns[at]))
}

// Returns whether one of these sources has this column of the view.
pub fn Schema.is_held_by(self, sources: [Int], column: Int) -> Bool {
  claim result == @covers(sources, column)

  for source in sources {
    if @tables[source].columns.has(column) { return true }
  }

  false
}

// `is_held_by` for claims, which need a value even where a source is out of range.
pub spec fn Schema.covers(self, sources: [Int], column: Int) -> Bool {
  any source in sources {
    0 <= source < @tables.size and @tables[source].columns.has(column)
  }
}

// Returns whether a row of the joined sources is only in the view if this one matches it. An
// optional source has to if the row has a value in one of its own columns, as a delivery's does in
// `shipment`.
pub fn Schema.must_match(self, joined: [Int], source: Int) -> Bool {
  claim result == @is_needed(joined, source)

  not @tables[source].is_optional
    or @tables[source].columns.any(column => @owns(source, column) and @is_held_by(joined, column))
}

// `must_match` for claims.
pub spec fn Schema.is_needed(self, joined: [Int], source: Int) -> Bool {
  0 <= source < @tables.size
    and (not @tables[source].is_optional or any column in @tables[source].columns {
      @is_own(source, column) and @covers(joined, column)
    })
}

// Returns whether every source that must match is joined.
pub fn Schema.has_all_needed(self, joined: [Int]) -> Bool {
  claim result
    == every source in 0..@tables.size { joined.has(source) or not @is_needed(joined, source) }

  for source in reverse 0..@tables.size {
    if not joined.has(source) and @must_match(joined, source) { return false }
  }

  true
}

// Returns the first source that isn't joined, or none if all are.
pub fn Schema.first_unjoined(self, joined: [Int]) -> Int? {
  claim if result is some(source) { 0 <= source < @tables.size and not joined.has(source) }
  claim every source in 0..(result else @tables.size) { joined.has(source) }

  for source in 0..@tables.size {
    if not joined.has(source) { return source }
  }

  none
}
