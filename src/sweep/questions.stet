// Which source a sweep asks next, and for which rows.
part of sweep

// The question leaves out no row that could join with the change and the answers so far.
pub spec fn Sweep.is_served_by(self, schema: Schema, question: Question) -> Bool {
  0 <= question.source < schema.tables.size
    and not question.wants_counts
    and not @heard.has(question.source)
    and every whole: Row {
      if whole.size == schema.columns.size and @edit_to(schema, whole) is not none {
        question.asks_for(values_in(whole, schema.tables[question.source].columns))
      }
    }
}

// The joined sources hold all of this one's shared columns, and none of its own.
pub spec fn is_due(schema: Schema, joined: [Int], source: Int) -> Bool {
  0 <= source < schema.tables.size and every column in schema.tables[source].columns {
    schema.covers(joined, column) != schema.is_own(source, column)
  }
}

// A source that needn't match is asked by just its shared columns, so no rows means a gap.
pub spec fn Sweep.can_tell_gaps_by(self, schema: Schema, question: Question) -> Bool {
  schema.is_needed(@heard, question.source)
    or (@pending.is_empty()
      and is_due(schema, @heard, question.source)
      and question.columns == schema.shared_in(question.source))
}

// Returns what to ask next, or none if `delta` is the change to the whole view. A column is known
// once a source that has it is heard. The sources go in this order, and the schema's breaks ties:
//
// 1. Those that must match and are ready: they have a known column, and don't have to wait for one
//    that has more. The question with the most keys goes first. A reply's row is joined with each
//    of the delta's rows that has its key, so more keys are likely to give a smaller result.
// 2. Those that must match and have no known column, since they have to send their whole tables.
// 3. The rest, which rule no row out. In the schema's order, each has all its shared columns known.
pub fn Sweep.next_question(self, schema: Schema) -> Question? {
  claim if result is some(question) { @is_served_by(schema, question) }
  claim if result is some(question) and @is_well_formed(schema) {
    @can_tell_gaps_by(schema, question)
  }

  claim if result is none {
    @delta.is_empty() or every source in 0..schema.tables.size { @heard.has(source) }
  }

  if @delta.is_empty() { return none }  // Nothing can join with no rows.

  @question_for_needed(schema) else @question_for(schema, try schema.first_unjoined(@heard))
}

// Chooses among the sources that must match, or returns none if all of those have answered.
fn Sweep.question_for_needed(self, schema: Schema) -> Question? {
  claim if result is some(question) {
    @is_served_by(schema, question) and schema.is_needed(@heard, question.source)
  }

  claim if result is none {
    every source in 0..schema.tables.size {
      @heard.has(source) or not schema.is_needed(@heard, source)
    }
  }

  var best: Question? = none, first_needed: Int? = none
  for source in 0..schema.tables.size {
    if not @still_needs(schema, source) { continue }
    if first_needed is none { first_needed = source }

    if best is some(earlier) {
      // Most rivals lose on their keys, which among many sources is the quicker test.
      rival = @question_for(schema, source)
      if rival.keys.size > earlier.keys.size and @is_ready(schema, source) { best = rival }
    } else if @is_ready(schema, source) {
      best = @question_for(schema, source)
    }

    if best is some(question) and @has_most_keys(question) { break }
  }

  best else @question_for(schema, try first_needed)
}

// Returns whether this source must match, and hasn't answered.
fn Sweep.still_needs(self, schema: Schema, source: Int) -> Bool {
  not @heard.has(source) and schema.must_match(@heard, source)
}

// Returns whether no other question could have more keys, since each comes from a row that's held.
fn Sweep.has_most_keys(self, question: Question) -> Bool {
  question.keys.size >= @delta.size
    and @pending.all(answer => question.keys.size >= answer.rows.size)
}

// Returns whether this source has a known column, and doesn't have to wait.
fn Sweep.is_ready(self, schema: Schema, source: Int) -> Bool {
  schema.tables[source].columns.any(column => schema.is_held_by(@heard, column))
    and not @has_to_wait(schema, source)
}

// Returns whether another source that's still needed has all of this one's known columns, and more.
// If that one always goes first, then unless there's a ring, each source's known columns are all in
// a single earlier source, whose rows it can rule out before any are joined.
fn Sweep.has_to_wait(self, schema: Schema, source: Int) -> Bool {
  // The last source has no other to wait for. Many questions are last, so this saves a search.
  if @heard.size + 1 == schema.tables.size { return false }

  var is_known = List.filled(schema.columns.size, false)
  for earlier in @heard {
    for column in schema.tables[earlier].columns { is_known[column] = true }
  }

  ours = schema.tables[source].columns
  for other, candidate in schema.tables {
    theirs = candidate.columns
    has_more = theirs.any(column => is_known[column] and not ours.has(column))
      and ours.all(column => not is_known[column] or theirs.has(column))
    if has_more and @still_needs(schema, other) { return true }
  }

  false
}

// The keys come from the delta, or from the last linked answer if that has more of them.
fn Sweep.question_for(self, schema: Schema, source: Int) -> Question {
  require 0 <= source < schema.tables.size and not @heard.has(source)
  claim @is_served_by(schema, result) and result.source == source
  claim if @pending.is_empty() and is_due(schema, @heard, source) {
    result.columns == schema.shared_in(source)
  }

  link = link_between(schema, @joined(), source)
  var keys = Set<Row>()
  for partial, _ in @delta { keys.put(rows.project(partial, link.in_view)) }

  proof keys_agree(schema, @joined(), source, link)
  question = Question { source, columns: link.in_table, keys: Frozen.of(keys) }
  linked = last_linked(schema, @pending, source) else return question
  other = @pending[linked].question_for(schema, source)
  if question.columns.is_empty() or other.keys.size > question.keys.size { other } else { question }
}

// Returns the position of the last of these answers that shares a column with the source.
fn last_linked(schema: Schema, answers: [Answer], source: Int) -> Int? {
  answers.find_last_where(answer => {
    schema.tables[source].columns.any(column => schema.is_held_by([answer.source], column))
  })
}

// Asks for the rows of `source` that match one of these.
fn Answer.question_for(self, schema: Schema, source: Int) -> Question {
  require 0 <= source < schema.tables.size
  claim result.source == source and not result.wants_counts
  claim every whole: Row {
    if whole.size == schema.columns.size and @backs(schema, whole) {
      result.asks_for(values_in(whole, schema.tables[source].columns))
    }
  }

  link = link_between(schema, [@source], source)
  own = schema.tables[@source].columns
  in_own = link.in_view.map(column => own.find(column) else panic("the link has only its columns"))
  Question { source, columns: link.in_table, keys: Frozen.of(rows.keys_in(@rows, in_own)) }
}
