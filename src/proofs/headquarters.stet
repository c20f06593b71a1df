// What a job knows partway through, and why that gives an exact view at the end.
part of headquarters

// The sweep stands for the changed source's edits, joined with the sources that have answered as
// they were at the view's stamp.
spec fn is_swept(
  sweep: Sweep,
  changed: Int,
  through: Int,
  schema: Schema,
  history: History,
  stamp: [Int],
) -> Bool {
  history.size == stamp.size
    and stamp.size == schema.tables.size
    and 0 <= changed < stamp.size
    and sweep.heard.has(changed)
    and sweep.is_well_formed(schema)
    and every whole: Row {
      if whole.size == schema.columns.size {
        sweep.edit_to(schema, whole)
          == if others_back(sweep.heard, changed, schema, history, stamp, whole) {
            edit_between(
              history[changed],
              stamp[changed],
              through,
              values_in(whole, schema.tables[changed].columns),
            )
          } else {
            none
          }
      }
    }
}

spec fn others_back(
  heard: [Int],
  changed: Int,
  schema: Schema,
  history: History,
  stamp: [Int],
  whole: Row,
) -> Bool {
  every source in 0..stamp.size {
    if source != changed and heard.has(source) {
      backs(schema, history, source, stamp[source], whole)
    }
  }
}

spec fn Job.is_true_to(self, schema: Schema, history: History, stamp: [Int]) -> Bool {
  sweep = @sweep else return true
  is_swept(sweep, @source, @through, schema, history, stamp) and match @stage {
    :ready => true
    :asked(question) => sweep.is_served_by(schema, question)
    :answered(reply) => sweep.is_served_by(schema, reply.question) and reply.is_from(history)
  }
}

// Only one source's position moves, so a row of the view comes or goes just when that source's part
// of it does, and the others back it.
proof fn publishing_is_exact(
  sweep: Sweep,
  publication: Publication,
  schema: Schema,
  history: History,
  before: View,
  after: View,
) {
  require is_swept(sweep, publication.source, publication.through, schema, history, before.stamp)
  require sweep.delta.is_empty()
    or every source in 0..schema.tables.size { sweep.heard.has(source) }
  require identical(publication.delta, sweep.delta)
  require before.is_exact(schema, history), after.follows(before, publication)
  claim after.is_exact(schema, history)

  prove every whole: Row {
    after.rows.has(whole) == is_in_join(schema, history, after.stamp, whole)
  } by {
    fits = whole.size == schema.columns.size
    prove if fits and not sweep.delta.is_empty() { part_of(whole, schema, sweep.joined()) == whole }
  }
}
