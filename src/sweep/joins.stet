// Joins the answers of the sources that must match.
part of sweep

// A join that's smaller than this is built at once, which gives the next question exact keys.
const small_join_bytes = 2 << 20

// Takes in the rows that answer `next_question`, from a source that must match.
pub fn Sweep.join(
  edit self,
  schema: Schema,
  source: Int,
  take answer: Set<Row>,
  max_bytes: Int = small_join_bytes,
) {
  require 0 <= source < schema.tables.size
  claim @heard == old @heard + [source]
  claim if (old self).is_well_formed(schema) {
    @is_well_formed(schema) and every whole: Row {
      if whole.size == schema.columns.size {
        @edit_to(schema, whole)
          == if (old answer).has(values_in(whole, schema.tables[source].columns)) {
            (old self).edit_to(schema, whole)
          } else {
            none
          }
      }
    }
  }

  is_empty = answer.is_empty()
  @heard.push(source)
  @pending.push(Answer { source, rows: answer })

  // After this one, no answer can rule a row out.
  is_last = is_empty or schema.has_all_needed(@heard)
  if @pending.size == 1 {
    // Nothing was put off, so this is joined now, unless it's large and worth putting off.
    lookups = @lookups(schema)
    if is_last or lookups[0].joins_within(@delta, max_bytes) { @join_pending(schema, lookups) }
  } else if is_last {
    // A large join was put off until now, when it's known which of its rows lead nowhere.
    @drop_dead_ends(schema)
    @join_pending(schema, @lookups(schema))
  }
}

fn Sweep.lookups(self, schema: Schema) -> List<Lookup> {
  claim @is_indexed_by(result, schema)

  List.filled_by(@pending.size, at => Lookup(schema, @heard[..@joined().size + at], @pending[at]))
}

// Joins the delta with all the pending answers.
fn Sweep.join_pending(edit self, schema: Schema, lookups: [Lookup]) {
  require not lookups.is_empty()
  proved require @is_indexed_by(lookups, schema)
  claim @heard == old @heard and @pending.is_empty()
  claim if (old self).has_partial_rows(schema) {
    @has_partial_rows(schema) and @has_edits_of(old self, schema)
  }

  var extended = Delta()
  for partial, change in @delta {
    invariant if @has_partial_rows(schema) {
      every merged, _ in extended { is_partial(merged, schema, @heard) }
    }

    invariant if @has_partial_rows(schema) {
      every whole: Row {
        if whole.size == schema.columns.size {
          extended.get(part_of(whole, schema, @heard))
            == if _rest.has(part_of(whole, schema, @joined())) {
              none
            } else {
              @edit_to(schema, whole)
            }
        }
      }
    }

    prove @before(0) == @joined()
    @extend(schema, lookups, 0, partial, change, edit extended)
  }

  @delta = extended
  @pending.clear()
  prove @joined() == @heard
}

// Adds each way of joining a partial row with the pending answers from `at` on. It finishes one
// row before it starts another, so it never holds the matches that a later answer rules out.
fn Sweep.extend(
  self,
  schema: Schema,
  lookups: [Lookup],
  at: Int,
  partial: Row,
  change: Edit,
  edit extended: Delta,
) {
  require 0 <= at < lookups.size
  proved require @is_indexed_by(lookups, schema)
  claim if is_partial(partial, schema, @before(at)) {
    every row, _ in extended { (old extended).has(row) or is_partial(row, schema, @heard) }
  }

  claim if is_partial(partial, schema, @before(at)) {
    every whole: Row {
      if whole.size == schema.columns.size {
        extended.get(part_of(whole, schema, @heard))
          == if @leads_to(at, partial, schema, whole) {
            some(change)
          } else {
            (old extended).get(part_of(whole, schema, @heard))
          }
      }
    }
  }

  (source, lookup) = (@pending[at].source, lookups[at])
  spec columns = schema.tables[source].columns
  proof keys_agree(schema, @before(at), source, lookup.link)
  prove @before(at + 1) == @before(at) + [source]
  prove if at + 1 == lookups.size { @before(at + 1) == @heard }

  key = rows.project(partial, lookup.link.in_view)
  prove every row: Row {
    is_listed(lookup.by_key, key, row)
      == (@pending[at].rows.has(row) and values_in(row, lookup.link.in_table) == key)
  }

  partners = lookup.by_key.get(key) else return
  for done, row in partners {
    invariant if is_partial(partial, schema, @before(at)) {
      every seen, _ in extended { (old extended).has(seen) or is_partial(seen, schema, @heard) }
    }

    invariant if is_partial(partial, schema, @before(at)) {
      every whole: Row {
        if whole.size == schema.columns.size {
          extended.get(part_of(whole, schema, @heard))
            == if @leads_to(at, partial, schema, whole)
                and partners[..done].has(values_in(whole, columns)) {
                  some(change)
                } else {
                  (old extended).get(part_of(whole, schema, @heard))
                }
        }
      }
    }

    merged = overlay(partial, schema.tables[source], row)
    proof next_overlay(schema, @before(at), source, lookup.link, partial, row, merged)
    if at + 1 == lookups.size {
      extended[merged] = change
    } else {
      @extend(schema, lookups, at + 1, merged, change, edit extended)
    }
  }
}
