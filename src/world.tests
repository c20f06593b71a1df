import tasks
import ./fixtures { chasing_schema_text, rows_of, trading_schema_text }
import ./model { Model, Shape, inner_shapes }
import ./rows { Delta }

fn world_of(declarations: Str, script_text: Str) -> World {
  declared = schema.parse(declarations)
  sources = declared.tables.map(each => Source(each.columns.size))
  steps = script.parse(script_text, declared)
  script.check(steps, declared, sources)
  World(declared, sources, View.empty(sources.size), steps)
}

// Plays the model's script, and checks each event against the model. Returns how many rows were
// taken out of replies or put back.
fn play_and_check(shape: Shape, model: Model) -> Int {
  var world = world_of(shape.declarations, model.script)
  var saved = View.empty(model.names.size), asked: Question? = none, reply_position = 0
  var corrected_rows = 0
  while world.next_time() is not none {
    for event in world.advance() {
      match event {
        :stopped => world.restart(saved)
        :reply_arrived(_, position, true) => reply_position = position
        :acted(:ask(question)) => asked = question
        :acted(:correct(correction)) => {
          question = asked else panic("nothing was asked")
          history = model.tables[question.source]
          (included, applied) = (history[reply_position], history[saved.stamp[question.source]])
          var expected = Delta()
          for row in included.difference(applied) { expected[row] = :insert }
          for row in applied.difference(included) { expected[row] = :delete }
          expected.retain((row, _) => question.keys.has(question.columns.map(at => row[at])))
          expect correction.intrusions == expected
          corrected_rows += expected.size
        }
        :acted(:publish(publication)) => {
          expect publication.after == saved.stamp[publication.source]
          expect saved.apply(publication)
          expect saved.rows == model.join_at(saved.stamp)
        }
        else => {}
      }
    }
  }

  expect saved.stamp == model.final_positions() and world.headquarters.view == saved
  corrected_rows
}

test "every view is the join at its stamp, and the last one has caught up" (
  shape: Shape,
  seed: u32,
  step_count: u8,
) {
  _ = play_and_check(shape, Model(shape, seed, step_count))
}

test "the model's scripts do intrude on replies" {
  shape = each(Shape.chain, Shape.star, Shape.cycle, Shape.square, Shape.chased, Shape.bridged)
  expect play_and_check(shape, Model(shape, 1, 300)) > 20
}

test "the longest delays at the last tick don't overflow" {
  last = Int.max_value()
  var world = world_of(
    "a x\nb x",
    """
      0 delay a notice {last}
      0 delay b question {last}
      0 delay b reply {last}
      0 insert b:1 k
      {last} insert a:1 k
      """,
  )
  while world.next_time() is not none { _ = world.advance() }
  expect world.now == 4 * Time(last) and world.headquarters.view.rows.size == 1
}

// Plays a script in far less memory than a million rows would take. Returns the view's size after
// each publication.
fn view_sizes_in_little_memory(declarations: Str, script_text: Str) -> List<Int> {
  tasks.isolated(limits: tasks.Limits { memory: 16 << 20 }, () => {
    var world = world_of(declarations, script_text), sizes = List<Int>()
    var saved = View.empty(world.sources.size)
    while world.next_time() is not none {
      for event in world.advance() {
        if event is :stopped { world.restart(saved) }
        if event is :acted(:publish(publication)) {
          expect saved.apply(publication)
          sizes.push(saved.rows.size)
        }
      }
    }

    expect saved.stamp == world.sources.map(source => source.position())
    sizes
  })
}

// A thousand orders for bolts, which 500 depots stock, are held up and then announced together.
// Returns the size of the view, having used far less memory than orders times depots would take.
fn rows_after_backlog(declarations: Str) -> Int {
  var text = ""
  for depot in 0..500 { text.add("0 insert stock:1 bolt d{depot}\n") }
  for order in 1..=1000 { text.add("1 insert shipments:1 o{order} d{order % 500}\n") }
  text.add("2 delay orders notice 5\n")
  for order in 1..=1000 { text.add("2 insert orders:{order} o{order} bolt\n") }

  view_sizes_in_little_memory(declarations, text).last() else panic("nothing was published")
}

test "a backlog of orders that many depots could ship doesn't fill the memory" {
  expect rows_after_backlog("orders order item\nstock item depot\nshipments order depot") == 1000
}

test "a backlog of orders doesn't fill the memory in any order of the schema's lines" {
  var declared: List<Text> = ["orders order item", "stock item depot", "shipments order depot"]
  declared.swap(0, each(0..3))
  declared.swap(1, each(1..3))
  expect rows_after_backlog(declared.join("\n")) == 1000
}

test "stock that comes and goes after many unshipped orders doesn't fill the memory" {
  shipped = each(0, 3)
  var text = ""
  for order in 0..2000 { text.add("0 insert orders:1 o{order} bolt\n") }
  for order in 0..shipped { text.add("0 insert shipments:1 s{order} o{order}\n") }
  for depot in 0..500 { text.add("10 insert stock:1 bolt d{depot}\n") }
  for depot in 0..500 { text.add("20 delete stock:2 bolt d{depot}\n") }
  expect view_sizes_in_little_memory(trading_schema_text, text).last_items(2) == [500 * shipped, 0]
}

test "in any shape, a change takes little memory, whichever table rules out its matches" {
  set_time_limit(120s)
  shape = each(inner_shapes())
  names = Model.of(shape, "").names

  // Any two crowded tables join in half a million rows. No three of their rows make a triangle.
  var crowded = List<Text>()
  for number in 0..700 { crowded.extend(["hub v{number}", "v{number} hub"]) }
  var tables = List.filled(names.size, crowded)
  if shape is not :cycle or each(false, true) { tables[each(0..names.size)] = ["left right"] }
  if shape is :apart and tables[0].size == 1 { return }  // The view itself is large.

  last = each(0..names.size)
  var text = ""
  for source, name in names {
    if source == last { continue }
    for row in tables[source] { text.add("0 insert {name}:1 {row}\n") }
  }

  for row in tables[last] { text.add("1 insert {names[last]}:1 {row}\n") }
  for row in tables[last] { text.add("2 delete {names[last]}:2 {row}\n") }
  expect view_sizes_in_little_memory(shape.declarations, text).last_items(2)
    == [if shape is :alone { 1 } else { 0 }, 0]
}

test "an optional source's matches aren't held for rows that a required one rules out" {
  declarations = "orders order item\nstock? item depot\nroutes? depot van\npaid order"
  var loads: List<List<Text>> = [
    List.filled_by(2000, order => "orders:1 o{order} bolt"),
    List.filled_by(500, depot => "stock:1 bolt d{depot}"),
    List.filled_by(500, depot => "routes:1 d{depot} v1"),
    ["paid:1 o1"],
  ]

  loads.swap(3, each(0..4))
  var text = ""
  for tick, load in loads {
    for words in load { text.add("{tick} insert {words}\n") }
  }

  expect view_sizes_in_little_memory(declarations, text).last() == 500
}

test "a change to one of an order's many shipments fetches none of the others" {
  var text = "0 insert orders:1 o1 bolt\n"
  for number in 1..=50 {
    text.add("{number} insert shipments:{number} s{number} o1\n")
  }

  for number in 1..=50 {
    text.add("{50 + number} delete shipments:{50 + number} s{number} o1\n")
  }

  var world = world_of(chasing_schema_text, text)
  while world.next_time() is not none {
    for event in world.advance() {
      if event is :answered(_, _, row_count) { expect row_count <= 1 }
    }
  }

  expect world.headquarters.view.rows == rows_of(["o1 bolt ? ? ?"])
}

test "a long value isn't held once for each match that's ruled out" {
  var text = ""
  for order in 0..1000 { text.add("0 insert orders:1 o{order} bolt\n") }
  text.add("1 insert shipments:1 s1 o1\n2 insert stock:1 bolt {"d".repeat(100_000)}\n")
  expect view_sizes_in_little_memory(trading_schema_text, text) == [0, 0, 1]
}

test "restarts behind a slow link don't fill the memory" {
  var text = "0 delay orders notice 1000000\n"
  for order in 1..=2000 {
    text.add("{order} insert orders:{order} o{order} bolt\n")
    if order % 10 == 0 { text.add("{order} restart\n") }
  }

  expect view_sizes_in_little_memory(trading_schema_text, text).last() == 0
}

test "whichever link is slow, sending a large change again doesn't hold it again" {
  (source, kind) = (each("orders", "stock"), each("notice", "question", "reply"))
  (again, is_speeding_up) = (each("restart", "resend orders:1"), each(false, true))
  var text = "0 insert shipments:1 s1 o1\n"
  for order in 0..2000 { text.add("0 insert stock:1 i{order} Hull\n") }
  text.add("1 delay {source} {kind} 1000\n")
  for order in 0..2000 { text.add("1 insert orders:1 o{order} i{order}\n") }
  for tick in 2..150 {
    if is_speeding_up { text.add("{tick} delay {source} {kind} {1000 - 2 * tick}\n") }
    text.add("{tick} {again}\n")
  }

  expect view_sizes_in_little_memory(trading_schema_text, text).last() == 1
}

test "what's in transit never outgrows the script" (shape: Shape, seed: u32, step_count: u8) {
  model = Model(shape, seed, step_count)
  var world = world_of(shape.declarations, model.script), resends = 0
  while world.next_time() is some(time) {
    if world.steps.first() is some(step)
        and step.tick == time
        and step.instruction is :resend(_, _) {
      resends += 1
    }

    if world.advance() is [:stopped] {
      world.restart(copy world.headquarters.view)
      resends = 0
    }

    // There's room for the unapplied notices, the script's repeats, and one question or reply.
    unapplied = world.sources.sum(source => source.position()) - world.headquarters.view.stamp.sum()
    expect world.in_transit.size <= unapplied + resends + 1
  }
}
