// Random scripts, and a slow and obvious account of what the spec says they should publish. It
// keeps a copy of each table at every position, and calls nothing of the program's.
import random

pub table Shape  | declarations: Str {
  chain          | "p a b\nq b c\nr c d"
  star           | "p a b\nq a c\nr d a"
  cycle          | "p a b\nq b c\nr c a"
  twins          | "p a b\nq b a"
  apart          | "p a b\nq c d\nr d e"
  alone          | "p a b"
  square         | "p a b\nq c d\nr b c\ns d a"
  chased         | "p a b\nq? b c\nr? d a\ns? d e"
  optional_first | "p? a b\nq c b\nr c d"
  nested         | "p a\nq? a b\nr? b c\ns? c d"
  bridged        | "p a b\nq? b c\nr? a d\ns? c d e"
  straddling     | "p a\nq? a b c\nr b\ns? c a d e"
}

// The shapes with no optional source. Each of their tables has two columns.
pub fn inner_shapes() -> List<Shape> { Shape.all.filter(shape => not shape.declarations.has('?')) }

type Table = Set<List<Text?>>

pub type Model {
  pub readonly names: List<Text>,
  is_optional: List<Bool>,
  columns: List<List<Text>>,
  pub readonly tables: List<List<Table>>,  // by source, and then by position
  pub readonly script: Text = "",
}

// Follows a script that was written by hand, with no quotes or comments.
pub fn Model.of(shape: Shape, script: Str) -> Model {
  declared = shape.declarations.lines().map(line => line.words().map(word => copy word))
  var model = Model {
    names: declared.map(words => copy words[0].trim_suffix("?")),
    is_optional: declared.map(words => words[0].ends_with("?")),
    columns: declared.map(words => copy words[1..]),
    tables: declared.map(_ => [Table()]),
    script,
  }

  for line in script.lines() {
    words = line.words().map(word => copy word)
    if words[1] is not "insert" | "delete" { continue }
    (name, some(digits)) = words[2].cut(':') else panic("a change has a number")
    number = digits.to_int() else panic("a change has a number")
    edit history = model.tables[model.names.find(name) else panic("no such source")]
    if number == history.size { history.push(copy history[number - 1]) }
    row = words[3..].map(word => some(copy word))
    if words[1] == "insert" { history[number].add(row) } else { history[number].swap_remove(row) }
  }

  model
}

// Writes a script with few values and long delays, so that most replies are intruded on.
pub fn Model.new(shape: Shape, seed: Int, step_count: Int) -> Model {
  var model = Model.of(shape, ""), rng = random.new(seed), tick = 0
  for _ in 0..step_count {
    tick += rng.below(3)
    source = rng.below(model.names.size)
    name = model.names[source]
    made = model.tables[source].size - 1
    match rng.below(20) {
      0 => model.script += "{tick} restart\n"
      1 | 2 if made > 0 => model.script += "{tick} resend {name}:{1 + rng.below(made)}\n"
      3..=8 => {
        kind = ["notice", "question", "reply"][rng.below(3)]
        model.script += "{tick} delay {name} {kind} {rng.below(9)}\n"
      }
      else => model.add_change(tick, source, edit rng)
    }
  }

  model
}

fn Model.add_change(edit self, tick: Int, source: Int, edit rng: random.Rng) {
  number = @tables[source].size
  var next = copy @tables[source][number - 1], touched = Table()
  for _ in 0..=rng.below(3) {
    words = List.filled_by(@columns[source].size, at => "v{rng.below(if at == 1 { 3 } else { 2 })}")
    row = words.map(word => some(copy word))
    if not touched.add(row) { continue }
    verb = if next.swap_remove(row) { "delete" } else { "insert" }
    if verb == "insert" { next.add(row) }
    @script += "{tick} {verb} {@names[source]}:{number} {words.join(" ")}\n"
  }

  @tables[source].push(next)
}

pub fn Model.final_positions(self) -> List<Int> { @tables.map(history => history.size - 1) }

// Tries every combination of one row from each table, and keeps those that agree. The optional
// tables come last, and a combination that none of a table's rows agrees with is kept with a gap.
pub fn Model.join_at(self, stamp: [Int]) -> Table {
  var combinations: List<Map<Text, Text?>> = [Map()]
  for source in List.filled_by(stamp.size, at => at).sorted_by(at => @is_optional[at]) {
    var longer = List<Map<Text, Text?>>()
    for combination in combinations {
      size_before = longer.size
      for row in @tables[source][stamp[source]] {
        var values = copy combination, agrees = true
        for at, column in @columns[source] {
          if values.put(column, row[at]) is some(other) and other != row[at] { agrees = false }
        }

        if agrees { longer.push(values) }
      }

      if @is_optional[source] and longer.size == size_before {
        var values = copy combination
        for column in @columns[source] {
          if not values.has(column) { values[column] = none }
        }

        longer.push(values)
      }
    }

    combinations = longer
  }

  in_order = Set.of(@columns.flat_map(names => copy names))
  Set.of(combinations.map(values => in_order.map(column => copy values[column])))
}
