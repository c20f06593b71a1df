// Before a large join is built, takes out the rows that a later answer would rule out.
part of sweep

// Drops the rows that have no match in a later answer, working back from the last, as Yannakakis's
// algorithm does. Unless the sources' links form a ring, each row that's begun can then be
// finished. That relies on the order of the questions, which `Sweep.has_to_wait` explains.
fn Sweep.drop_dead_ends(edit self, schema: Schema) {
  claim @is_trimmed_from(old self, schema)

  for later in reverse 0..@pending.size { @trim_before(schema, later) }
}

// Trims each answer that this one is linked to, back to one that has the whole link. A row may
// match on each column of the link and still not on all of them together.
fn Sweep.trim_before(edit self, schema: Schema, later: Int) {
  require 0 <= later < @pending.size
  claim @is_trimmed_from(old self, schema)

  link = link_between(schema, @heard[..@joined().size + later], @pending[later].source).in_view
  for earlier in reverse 0..later {
    held = link.count(column => schema.is_held_by([@pending[earlier].source], column))
    if held == 0 { continue }
    @trim_answer(schema, earlier, later)
    if held == link.size { return }
  }

  @trim_delta(schema, later)
}

// Keeps those of the earlier answer's rows that match one of the later's.
fn Sweep.trim_answer(edit self, schema: Schema, earlier: Int, later: Int) {
  require 0 <= earlier < later < @pending.size
  claim @is_trimmed_from(old self, schema)

  question = @pending[later].question_for(schema, @pending[earlier].source)
  @pending[earlier].rows.retain(row => question.matches(row))
  prove every row: Row {
    @pending[earlier].rows.has(row)
      == ((old @pending)[earlier].rows.has(row) and question.asks_for(row))
  }
}

// Keeps those of the delta's rows that match one of this answer's.
fn Sweep.trim_delta(edit self, schema: Schema, at: Int) {
  claim @is_trimmed_from(old self, schema)

  link = link_between(schema, @joined(), @pending[at].source)
  keys = rows.keys_in(@pending[at].rows, link.in_table)
  proof keys_agree(schema, @joined(), @pending[at].source, link)
  @delta.retain((partial, _) => keys.has(rows.project(partial, link.in_view)))
  prove every partial: Row {
    @delta.get(partial)
      == if keys.has(values_in(partial, link.in_view)) { (old @delta).get(partial) } else { none }
  }
}
