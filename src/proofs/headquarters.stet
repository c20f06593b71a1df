// What a job knows partway through, and why that gives an exact view at the end.
part of headquarters

// The sweep stands for the changed source's edits, joined with the sources that have answered as
// they were at the view's stamp.
spec fn is_swept(
  sweep: Sweep,
  changed: Int,
  through: Int,
  schema: Schema,
  history: History,
  stamp: [Int],
) -> Bool {
  history.size == stamp.size
    and stamp.size == schema.tables.size
    and 0 <= changed < stamp.size
    and sweep.heard.has(changed)
    and sweep.is_well_formed(schema)
    and every whole: Row {
      if whole.size == schema.columns.size {
        sweep.edit_to(schema, whole)
            == if others_back(sweep.heard, changed, schema, history, stamp, whole) {
              offer_between(
                schema,
                changed,
                history[changed],
                stamp[changed],
                through,
                values_in(whole, schema.tables[changed].columns),
              )
            } else {
              none
            }
          and (sweep.edit_to(schema, whole) is none
            or has_only_heard_gaps(sweep.heard, schema, whole))
      }
    }
}

// Of the columns that these sources hold, only their own can be missing. So a source that must
// match has no gap in the row.
spec fn has_only_heard_gaps(heard: [Int], schema: Schema, whole: Row) -> Bool {
  every column in 0..whole.size {
    if schema.covers(heard, column) and whole[column] is none {
      any source in heard { schema.is_own(source, column) }
    }
  }
}

spec fn others_back(
  heard: [Int],
  changed: Int,
  schema: Schema,
  history: History,
  stamp: [Int],
  whole: Row,
) -> Bool {
  every source in 0..stamp.size {
    if source != changed and heard.has(source) {
      backs(schema, history, source, stamp[source], whole)
    }
  }
}

spec fn Job.is_true_to(self, schema: Schema, history: History, stamp: [Int]) -> Bool {
  history.size == stamp.size
    and stamp.size == schema.tables.size
    and 0 <= @source < stamp.size
    and (if @sweep is some(sweep) {
      is_swept(sweep, @source, @through, schema, history, stamp)
    } else {
      schema.tables[@source].is_optional
    })
    and match @stage {
      :ready => true
      :asked(question) => @is_served_by(schema, history, stamp, question)
      :answered(reply) =>
        @is_served_by(schema, history, stamp, reply.question) and reply.is_from(history)
    }
}

spec fn Job.is_served_by(
  self,
  schema: Schema,
  history: History,
  stamp: [Int],
  question: Question,
) -> Bool {
  if @sweep is some(sweep) {
    sweep.is_served_by(schema, question) and sweep.can_tell_gaps_by(schema, question)
  } else {
    0 <= @source < min(history.size, stamp.size)
      and gaps.is_about(question, schema, @source)
      and every row: Row {
        edit_between(history[@source], stamp[@source], @through, row) is none
          or question.asks_for(row)
      }
  }
}

spec fn inbox_is_true(
  inbox: Inbox,
  source: Int,
  schema: Schema,
  history: History,
  stamp: [Int],
) -> Bool {
  history.size == stamp.size
    and stamp.size == schema.tables.size
    and 0 <= source < stamp.size
    and inbox.applied == stamp[source]
    and inbox.is_true_to(history[source])
}

// The reply is one that the job needs, and these are just the changes that intruded on it.
spec fn Job.can_take(
  self,
  reply: Reply,
  intrusions: Delta,
  schema: Schema,
  history: History,
  stamp: [Int],
) -> Bool {
  source = reply.question.source
  @stage is :ready
    and @is_true_to(schema, history, stamp)
    and @is_served_by(schema, history, stamp, reply.question)
    and reply.is_from(history)
    and every row: Row {
      intrusions.get(row)
        == if reply.question.asks_for(row) {
          edit_between(history[source], stamp[source], reply.position, row)
        } else {
          none
        }
    }
}

proof fn starting_is_swept(
  sweep: Sweep,
  delta: Delta,
  changed: Int,
  through: Int,
  schema: Schema,
  history: History,
  stamp: [Int],
) {
  require history.size == stamp.size
    and stamp.size == schema.tables.size
    and 0 <= changed < stamp.size
  require sweep.starts_from(delta, schema, changed)
  require every row: Row {
    delta.get(row) == offer_between(schema, changed, history[changed], stamp[changed], through, row)
  }

  claim is_swept(sweep, changed, through, schema, history, stamp)

  prove sweep.joined() == [changed]
  prove every whole: Row {
    if whole.size == schema.columns.size and sweep.edit_to(schema, whole) is not none {
      has_only_heard_gaps([changed], schema, whole)
    }
  } by {
    changes_have_keys(
      schema,
      changed,
      history[changed],
      stamp[changed],
      through,
      values_in(whole, schema.tables[changed].columns),
    )
  }
}

// A gap only comes or goes with a row of the same key, so its key has every value.
proof fn changes_have_keys(schema: Schema, source: Int, past: Past, from: Int, to: Int, row: Row) {
  require 0 <= source < schema.tables.size and row.size == schema.tables[source].columns.size
  require offer_between(schema, source, past, from, to, row) is not none
  claim every at in 0..row.size {
    row[at] is not none or schema.is_own(source, schema.tables[source].columns[at])
  }

  if not has_every_value(row) {
    columns = schema.shared_in(source)
    key = values_in(row, columns)
    position = if offers(schema, source, past, to, row) { from } else { to }
    matches = matches_at(past, position, columns, key)
    other = matches.keys()[0]
    prove matches.has(other)
  }
}

// The answer is the source's rows at the view's stamp, or those that the question asked for.
proof fn answering_is_swept(
  before: Sweep,
  after: Sweep,
  question: Question,
  answer: Set<Row>,
  changed: Int,
  through: Int,
  schema: Schema,
  history: History,
  stamp: [Int],
) {
  require is_swept(before, changed, through, schema, history, stamp)
  require before.is_served_by(schema, question) and before.can_tell_gaps_by(schema, question)
  require answers(answer, question, history[question.source], stamp[question.source])
  require after.heard == before.heard + [question.source] and after.is_well_formed(schema)
  require every whole: Row {
    if whole.size == schema.columns.size {
      after.edit_to(schema, whole)
        == if is_backed_by(
          answer,
          schema,
          before.heard,
          question.source,
          values_in(whole, schema.tables[question.source].columns),
        ) {
          before.edit_to(schema, whole)
        } else {
          none
        }
    }
  }

  claim is_swept(after, changed, through, schema, history, stamp)

  source = question.source
  answer_is_enough(answer, question, before.heard, schema, history, stamp[source])
}

// How a sweep tells from an answer whether the source offers this row.
spec fn is_backed_by(
  answer: Set<Row>,
  schema: Schema,
  heard: [Int],
  source: Int,
  row: Row,
) -> Bool {
  if schema.is_needed(heard, source) {
    answer.has(row)
  } else {
    has_or_lacks(answer, schema.shared_in(source), row)
  }
}

// That's right for each row that was asked for. A source that must match offers no gap that could
// be joined, and any other has sent all its rows with the key.
proof fn answer_is_enough(
  answer: Set<Row>,
  question: Question,
  heard: [Int],
  schema: Schema,
  history: History,
  position: Int,
) {
  require history.size == schema.tables.size and 0 <= question.source < history.size
  require not heard.has(question.source)
  require answers(answer, question, history[question.source], position)
  require schema.is_needed(heard, question.source)
    or (is_due(schema, heard, question.source)
      and question.columns == schema.shared_in(question.source))

  spec source = question.source
  claim every whole: Row {
    row = values_in(whole, schema.tables[source].columns)
    if whole.size == schema.columns.size
        and question.asks_for(row)
        and has_only_heard_gaps(heard, schema, whole) {
      is_backed_by(answer, schema, heard, source, row)
          == backs(schema, history, source, position, whole)
        and if is_backed_by(answer, schema, heard, source, row) {
          has_only_heard_gaps(heard + [source], schema, whole)
        }
    }
  } by {
    (row, columns) = (values_in(whole, schema.tables[source].columns), schema.shared_in(source))
    if whole.size == schema.columns.size
        and question.asks_for(row)
        and has_only_heard_gaps(heard, schema, whole) {
      if schema.is_needed(heard, source) {
        prove not schema.tables[source].is_optional or not is_gap(row, columns)
      } else {
        matches = matches_at(history[source], position, columns, values_in(row, columns))
        prove every other: Row {
          matches.has(other)
            == (answer.has(other) and values_in(other, columns) == values_in(row, columns))
        }

        prove matches.size() == 0 or matches.has(matches.keys()[0])
      }
    }
  }
}

// Only one source's position moves, so a row of the view comes or goes just when that source's part
// of it does, and the others back it.
proof fn publishing_is_exact(
  sweep: Sweep,
  publication: Publication,
  schema: Schema,
  history: History,
  before: View,
  after: View,
) {
  require is_swept(sweep, publication.source, publication.through, schema, history, before.stamp)
  require sweep.delta.is_empty()
    or every source in 0..schema.tables.size { sweep.heard.has(source) }
  require identical(publication.delta, sweep.delta)
  require before.is_exact(schema, history), after.follows(before, publication)
  claim after.is_exact(schema, history)

  prove every whole: Row {
    after.rows.has(whole) == is_in_join(schema, history, after.stamp, whole)
  } by {
    fits = whole.size == schema.columns.size
    prove if fits and not sweep.delta.is_empty() { part_of(whole, schema, sweep.joined()) == whole }
  }
}
