import random
import ./fixtures {
  chasing_schema_text, delta_of, keys_of, ringless_schema, row_of, rows_of, small_tables,
  trading_schema, trading_schema_text,
}
import ./gaps
import ./model { Model, Shape }
import ./rows { Edit }

test "a change to stock is joined with orders, and then with shipments" {
  schema = trading_schema()
  var sweep = Sweep(schema, 1, delta_of(["+bolt Leeds", "-nut Hull"]))
  expect sweep.next_question(schema)
    == Question { source: 0, columns: [1], keys: keys_of(["bolt", "nut"]) }

  sweep.join(schema, 0, rows_of(["o1 bolt", "o2 bolt", "o3 nut"]))
  expect sweep.next_question(schema)
    == Question { source: 2, columns: [1], keys: keys_of(["o1", "o2", "o3"]) }

  sweep.join(schema, 2, rows_of(["s1 o1", "s2 o1", "s3 o3"]))
  expect sweep.next_question(schema) is none
  expect sweep.delta == delta_of(["+o1 bolt Leeds s1", "+o1 bolt Leeds s2", "-o3 nut Hull s3"])
}

test "a delivery has to match a shipment and an order, and only then is stock asked" {
  chasing = schema.parse(chasing_schema_text)
  var sweep = Sweep(chasing, 3, delta_of(["+s1 Wed", "-s1 ?"]))
  for (source, answer) in [(2, "s1 o1"), (0, "o1 bolt")] {
    expect sweep.next_question(chasing)?.source == source
    expect chasing.must_match(sweep.heard, source)
    sweep.join(chasing, source, rows_of([answer]))
  }

  expect sweep.next_question(chasing)?.source == 1 and not chasing.must_match(sweep.heard, 1)
  sweep.join_optional(chasing, 1, Set())
  expect sweep.next_question(chasing) is none
  expect sweep.delta == delta_of(["+o1 bolt ? s1 Wed", "-o1 bolt ? s1 ?"])
}

test "a row that an optional source doesn't match is kept once, and its gap matches nothing" {
  chasing = schema.parse(chasing_schema_text)
  var sweep = Sweep(chasing, 0, delta_of(["+o1 bolt", "-o2 nut"]))
  sweep.join_optional(chasing, 1, Set())
  sweep.join_optional(chasing, 2, rows_of(["s1 o1", "s2 o1"]))
  sweep.join_optional(chasing, 3, Set.of([["s1", "Wed"], ["", "Mon"], ["?", "Tue"]]))
  expect sweep.delta == delta_of(["+o1 bolt ? s1 Wed", "+o1 bolt ? s2 ?", "-o2 nut ? ? ?"])
}

test "nobody else is asked once no rows are left" {
  schema = trading_schema()
  var sweep = Sweep(schema, 1, delta_of(["+bolt Leeds"]))
  sweep.join(schema, 0, Set())
  expect sweep.next_question(schema) is none and sweep.delta.is_empty()
}

test "the source that closes a cycle has to match on both sides" {
  triangle = schema.parse("ab a b\nbc b c\nca c a")
  var sweep = Sweep(triangle, 0, delta_of(["+1 2"]))
  sweep.join(triangle, 1, rows_of(["2 3", "2 4"]))
  expect sweep.next_question(triangle)
    == Question { source: 2, columns: [0, 1], keys: keys_of(["3 1", "4 1"]) }

  sweep.join(triangle, 2, rows_of(["4 1"]))
  expect sweep.delta == delta_of(["+1 2 4"])
}

test "an empty value only matches an empty value" {
  pair = schema.parse("a x\nb x y")
  var sweep = Sweep(pair, 0, Map.of_pairs([([""], :insert)]))
  sweep.join(pair, 1, Set.of([["", "1"], ["k", "2"]]))
  expect sweep.delta.keys() == [["", "1"]]
}

test "no source's question would have more keys than the one that's asked" (
  shape: Shape,
  source: u8,
  values: List<[u8; 4]>,
) {
  declared = schema.parse(shape.declarations)
  changed = Int(source) % declared.tables.size
  own = declared.tables[changed].columns
  delta = Map.of(values, row => (row[..own.size].map(value => some("{value % 4}")), Edit.insert))
  question = Sweep(declared, changed, delta).next_question(declared) else return
  for other, linked in declared.tables {
    if other == changed or not declared.must_match([changed], other) { continue }
    shared_at = linked.columns.filter_map(column => own.find(column))
    keys = Set.of(delta.map((row, _) => shared_at.map(at => row[at])))
    expect question.keys.size >= keys.size
  }
}

test "whichever answers are put off, the delta is how the model's join changes" (
  shape: Shape,
  seed: u32,
  max_bytes: u16,
) {
  (declared, model) = (schema.parse(shape.declarations), Model(shape, seed, 40))
  for changed, history in model.tables {
    var stamp = model.final_positions(), delta = Delta()
    (from, to) = (stamp[changed] / 2, stamp[changed])
    for row in history[to].difference(history[from]) { delta[row] = :insert }
    for row in history[from].difference(history[to]) { delta[row] = :delete }

    if declared.tables[changed].is_optional {
      question = gaps.question_about(declared, changed, delta)
      var counts = rows.Counts()
      for row in history[from] { counts.increment(rows.project(row, question.columns)) }
      gaps.add_edits(edit delta, declared, question, counts)
    }

    var sweep = Sweep(declared, changed, delta)
    while sweep.next_question(declared) is some(question) {
      var answer = copy model.tables[question.source][stamp[question.source]]
      answer.retain(row => question.matches(row))
      if declared.must_match(sweep.heard, question.source) {
        sweep.join(declared, question.source, answer, max_bytes % 1500)
      } else {
        sweep.join_optional(declared, question.source, answer)
      }
    }

    after = model.join_at(stamp)
    stamp[changed] = from
    before = model.join_at(stamp)
    var expected = Delta()
    for row in after.difference(before) { expected[row] = :insert }
    for row in before.difference(after) { expected[row] = :delete }
    expect sweep.delta == expected
  }
}

test "a pending answer gives the next question its keys" {
  schema = trading_schema()
  var sweep = Sweep(schema, 1, delta_of(["+bolt Leeds"]))
  sweep.join(schema, 0, rows_of(["o1 bolt"]), max_bytes: 0)
  expect sweep.joined() == [1]
  expect sweep.next_question(schema) == Question { source: 2, columns: [1], keys: keys_of(["o1"]) }
}

test "nobody else is asked after an empty answer, even if an earlier one was put off" {
  chain = schema.parse("a w\nb w x\nc x y\nd y z")
  var sweep = Sweep(chain, 0, delta_of(["+1"]))
  sweep.join(chain, 1, rows_of(["1 2"]), max_bytes: 0)
  sweep.join(chain, 2, Set())
  expect sweep.next_question(chain) is none and sweep.delta.is_empty()
}

test "rows that lead nowhere are dropped, however far on they end" {
  chain = schema.parse("a w\nb w x\nc x y\nd y z")
  var sweep = Sweep(chain, 0, delta_of(["+1", "+2"]))
  sweep.heard = [0, 1, 2, 3]
  sweep.pending = [
    Answer { source: 1, rows: rows_of(["1 p", "1 q", "2 r"]) },
    Answer { source: 2, rows: rows_of(["p k", "q m", "r m"]) },
    Answer { source: 3, rows: rows_of(["k end"]) },
  ]

  sweep.drop_dead_ends(chain)
  expect sweep.delta.keys() == [row_of("1 ? ? ?")]
  expect sweep.pending.map(answer => answer.rows.keys())
    == [[["1", "p"]], [["p", "k"]], [["k", "end"]]]
}

// Returns the rows that are begun on the way to the whole join, by the first pending answers.
fn Sweep.begun_rows(self, declared: Schema, answer_count: Int) -> List<Row> {
  var begun = Sweep {
    heard: @heard[..@joined().size + answer_count],
    delta: @delta,
    pending: @pending[..answer_count],
  }

  if answer_count > 0 { begun.join_pending(declared, begun.lookups(declared)) }
  begun.delta.keys()
}

// Sweeps one source's whole table, up to the last answer that must match.
fn expect_no_dead_end(declared: Schema, tables: [Set<Row>], changed: Int, max_bytes: Int) {
  var sweep =
    Sweep(declared, changed, Map.of(tables[changed].keys(), row => (copy row, Edit.insert)))
  while sweep.next_question(declared) is some(question)
      and declared.must_match(sweep.heard, question.source) {
    var answer = copy tables[question.source], last = copy sweep
    answer.retain(row => question.matches(row))
    sweep.join(declared, question.source, copy answer, max_bytes)
    if not sweep.pending.is_empty() or last.pending.is_empty() { continue }

    last.heard.push(question.source)
    last.pending.push(Answer { source: question.source, rows: answer })
    last.drop_dead_ends(declared)
    for answer_count in 0..last.pending.size {
      for begun in last.begun_rows(declared, answer_count) {
        expect sweep.delta.any((whole, _) => {
          every column in 0..begun.size { begun[column] is none or begun[column] == whole[column] }
        })
      }
    }
  }
}

test "with no ring, every row that a large join begins is finished" (seed: u32) {
  var rng = random.new(seed)
  for _ in 0..10 {
    declared = ringless_schema(edit rng)
    tables = small_tables(declared, edit rng)
    for changed in 0..tables.size {
      for max_bytes in [0, rng.below(10_000)] {
        expect_no_dead_end(declared, tables, changed, max_bytes)
      }
    }
  }
}

test "orders that no contract covers are dropped, in any order of the schema's lines" {
  var sources: List<(Text, List<Text>)> = [
    ("orders order customer item", ["o1 ann bolt", "o2 bo nut", "o3 bo bolt"]),
    ("customers customer region", ["ann north", "bo north"]),
    ("contracts customer item", ["ann nut", "bo bolt"]),
    ("stock item depot", ["bolt Hull", "nut Hull"]),
  ]

  for at in 0..3 { sources.swap(at, each(at..4)) }
  declared = schema.parse(sources.map(source => copy source.0).join("\n"))
  expect_no_dead_end(declared, sources.map(source => rows_of(source.1)), each(0..4), 0)
}

test "a source waits for one that has more of the columns that are known" {
  declared = schema.parse("a x p\nb x q\nc x p m\nd x m q")
  expect Sweep(declared, 0, delta_of(["+1 2"])).next_question(declared)?.source == 2
}

// Returns the sources in the order that they're asked, if every table has one row and all match.
fn order_of_asking(declarations: Str, changed: Int) -> List<Int> {
  declared = schema.parse(declarations)
  only_rows: List<Row> = declared.tables.map(each => each.columns.map(_ => some("k")))
  var sweep = Sweep(declared, changed, Map.of_pairs([(only_rows[changed], :insert)]))
  while sweep.next_question(declared) is some(question) {
    sweep.join(declared, question.source, Set.of([only_rows[question.source]]))
  }

  copy sweep.heard[1..]
}

test "a source that shares a column is asked before one that doesn't" {
  expect order_of_asking(trading_schema_text, 1) == [0, 2]
  expect order_of_asking("a x\nb y\nc x", 0) == [2, 1]
}

test "of sources with as many keys, the first in the schema is asked first" {
  expect order_of_asking("a x p\nb x q\nc x r\nd x s", 2) == [0, 1, 3]
  expect order_of_asking("a x\nb y\nc z", 1) == [0, 2]
}
