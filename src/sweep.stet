// Works out what one source's change does to the view, by joining it with one other source at a
// time. The name is from the SWEEP algorithm of Agrawal, El Abbadi, Singh and Yurek.
//
// Two tables can match in far more ways than the view has rows. So a join that would be large is
// put off until every source that must match has answered, and its rows are then finished one at a
// time. The other sources come last, since they rule no row out.
//
// The claims follow one `whole` row of the view at a time, and say what the change does to it.
import ./messages { Question }
import ./rows { Delta, Edit, Row, values_in }
import ./schema { Schema, Table }
import ./truth { is_gap }

part proofs/sweep

pub type Sweep {
  // The source that changed, and then those that have answered.
  pub readonly heard: List<Int>,

  // The change to the join of the `joined` ones. Its rows are as wide as the view's, with no value
  // in the columns that none of them holds.
  pub readonly delta: Delta,

  // The first answer that was too large to join, and all those after it.
  pub readonly deferred: List<Answer> = [],
}
  claim @deferred.size <= @heard.size
  claim every at in 0..@deferred.size {
    @deferred[at].source == @heard[@heard.size - @deferred.size + at]
  }

// The sources that were heard from, but for those whose answers are deferred.
pub fn Sweep.joined(self) -> [Int] { @heard[..@heard.size - @deferred.size] }

// A source's rows at the view's stamp, or at least those that could join with the change.
pub data Answer { source: Int, rows: Set<Row> }

pub spec fn Answer.backs(self, schema: Schema, whole: Row) -> Bool {
  0 <= @source < schema.tables.size and @rows.has(values_in(whole, schema.tables[@source].columns))
}

// What the change does to a row of the view, if the sources that haven't answered yet back it.
pub spec fn Sweep.edit_to(self, schema: Schema, whole: Row) -> Edit? {
  if not @is_backed_from(0, schema, whole) { return none }
  @delta.get(part_of(whole, schema, @joined()))
}

// As much of a row of the view as these sources hold.
pub spec fn part_of(whole: Row, schema: Schema, sources: [Int]) -> Row {
  opaque

  claim result.size == whole.size
  claim every column in 0..whole.size {
    result[column] == if schema.covers(sources, column) { whole[column] } else { none }
  }

  range_list(0, whole.size)
    .map(column => if schema.covers(sources, column) { whole[column] } else { none })
}

pub spec fn is_partial(row: Row, schema: Schema, sources: [Int]) -> Bool {
  row.size == schema.columns.size
    and every column in 0..row.size { schema.covers(sources, column) or row[column] is none }
}

spec fn Sweep.has_partial_rows(self, schema: Schema) -> Bool {
  every row, _ in @delta { is_partial(row, schema, @joined()) }
}

// Nothing is left deferred once every source that must match has answered.
pub spec fn Sweep.is_well_formed(self, schema: Schema) -> Bool {
  @has_partial_rows(schema)
    and (@deferred.is_empty() or any source in 0..schema.tables.size {
      not @heard.has(source) and schema.is_needed(@heard, source)
    })
}

// Returns a row of the view with a table's row written into that table's columns.
fn overlay(partial: Row, of_table: Table, row: Row) -> Row {
  require row.size == of_table.columns.size
  claim is_overlay(result, partial, of_table.columns, row)

  var merged = copy partial
  for at, column in of_table.columns { merged[column] = row[at] }

  merged
}

// It stands for just this change, which nobody has been asked about.
pub spec fn Sweep.starts_from(self, changed: Delta, schema: Schema, source: Int) -> Bool {
  0 <= source < schema.tables.size
    and @heard == [source]
    and @deferred.is_empty()
    and @is_well_formed(schema)
    and every whole: Row {
      if whole.size == schema.columns.size {
        @delta.get(part_of(whole, schema, [source]))
          == changed.get(values_in(whole, schema.tables[source].columns))
      }
    }
}

// An optional source's change has to include what it does to the gaps.
pub fn Sweep.new(schema: Schema, source: Int, changed: Delta) -> Sweep {
  require 0 <= source < schema.tables.size
  claim result.starts_from(changed, schema, source)

  blank: Row = List.filled(schema.columns.size, none)
  var delta = Delta()
  for row, change in changed {
    invariant every whole: Row {
      if whole.size == schema.columns.size {
        own = values_in(whole, schema.tables[source].columns)
        delta.get(part_of(whole, schema, [source]))
          == if _rest.has(own) { none } else { changed.get(own) }
      }
    }

    partial = overlay(blank, schema.tables[source], row)
    proof first_overlay(schema, source, blank, row, partial)
    delta[partial] = change
  }

  Sweep { heard: [source], delta }
}

// The columns that a source shares with the joined ones, as positions in its table and in the view.
data Link { in_table: List<Int>, in_view: List<Int> }

fn link_between(schema: Schema, joined: [Int], source: Int) -> Link {
  require 0 <= source < schema.tables.size
  claim is_link(result, schema, joined, schema.tables[source].columns)
  claim if is_due(schema, joined, source) { result.in_table == schema.shared_in(source) }

  var link = Link { in_table: [], in_view: [] }
  for at, column in schema.tables[source].columns {
    if schema.is_held_by(joined, column) {
      link.in_table.push(at)
      link.in_view.push(column)
    }
  }

  link
}

// The question leaves out no row that could join with the change and the answers so far.
pub spec fn Sweep.is_served_by(self, schema: Schema, question: Question) -> Bool {
  0 <= question.source < schema.tables.size
    and not question.wants_counts
    and not @heard.has(question.source)
    and every whole: Row {
      if whole.size == schema.columns.size and @edit_to(schema, whole) is not none {
        question.asks_for(values_in(whole, schema.tables[question.source].columns))
      }
    }
}

// The joined sources hold all of this one's shared columns, and none of its own.
pub spec fn is_due(schema: Schema, joined: [Int], source: Int) -> Bool {
  0 <= source < schema.tables.size and every column in schema.tables[source].columns {
    schema.covers(joined, column) != schema.is_own(source, column)
  }
}

// A source that needn't match is asked by just its shared columns, so no rows means a gap.
pub spec fn Sweep.can_tell_gaps_by(self, schema: Schema, question: Question) -> Bool {
  schema.is_needed(@heard, question.source)
    or (@deferred.is_empty()
      and is_due(schema, @heard, question.source)
      and question.columns == schema.shared_in(question.source))
}

// Returns what to ask next, or none if `delta` is the change to the whole view. A column is known
// once a source that has it is heard. The sources go in this order, and the schema's breaks ties:
//
// 1. Those that must match and are ready: they have a known column, and don't have to wait for one
//    that has more. The question with the most keys goes first. A reply's row is joined with each
//    of the delta's rows that has its key, so more keys are likely to give a smaller result.
// 2. Those that must match and have no known column, since they have to send their whole tables.
// 3. The rest, which rule no row out. In the schema's order, each has all its shared columns known.
pub fn Sweep.next_question(self, schema: Schema) -> Question? {
  claim if result is some(question) { @is_served_by(schema, question) }
  claim if result is some(question) and @is_well_formed(schema) {
    @can_tell_gaps_by(schema, question)
  }

  claim if result is none {
    @delta.is_empty() or every source in 0..schema.tables.size { @heard.has(source) }
  }

  if @delta.is_empty() { return none }  // Nothing can join with no rows.

  @question_for_needed(schema) else @question_for(schema, try schema.first_unjoined(@heard))
}

// Chooses among the sources that must match, or returns none if all of those have answered.
fn Sweep.question_for_needed(self, schema: Schema) -> Question? {
  claim if result is some(question) {
    @is_served_by(schema, question) and schema.is_needed(@heard, question.source)
  }

  claim if result is none {
    every source in 0..schema.tables.size {
      @heard.has(source) or not schema.is_needed(@heard, source)
    }
  }

  var best: Question? = none, first_needed: Int? = none
  for source in 0..schema.tables.size {
    if not @still_needs(schema, source) { continue }
    if first_needed is none { first_needed = source }

    if best is some(earlier) {
      // Most rivals lose on their keys, which among many sources is the quicker test.
      rival = @question_for(schema, source)
      if rival.keys.size > earlier.keys.size and @is_ready(schema, source) { best = rival }
    } else if @is_ready(schema, source) {
      best = @question_for(schema, source)
    }

    if best is some(question) and @has_most_keys(question) { break }
  }

  best else @question_for(schema, try first_needed)
}

// Returns whether this source must match, and hasn't answered.
fn Sweep.still_needs(self, schema: Schema, source: Int) -> Bool {
  not @heard.has(source) and schema.must_match(@heard, source)
}

// Returns whether no other question could have more keys, since each comes from a row that's held.
fn Sweep.has_most_keys(self, question: Question) -> Bool {
  question.keys.size >= @delta.size
    and @deferred.all(answer => question.keys.size >= answer.rows.size)
}

// Returns whether this source has a known column, and doesn't have to wait.
fn Sweep.is_ready(self, schema: Schema, source: Int) -> Bool {
  schema.tables[source].columns.any(column => schema.is_held_by(@heard, column))
    and not @has_to_wait(schema, source)
}

// Returns whether another source that's still needed has all of this one's known columns, and more.
// If that one always goes first, then unless there's a ring, each source's known columns are all in
// a single earlier source, whose rows it can rule out before any are joined.
fn Sweep.has_to_wait(self, schema: Schema, source: Int) -> Bool {
  // The last source has no other to wait for. Many questions are last, so this saves a search.
  if @heard.size + 1 == schema.tables.size { return false }

  var is_known = List.filled(schema.columns.size, false)
  for earlier in @heard {
    for column in schema.tables[earlier].columns { is_known[column] = true }
  }

  ours = schema.tables[source].columns
  for other, candidate in schema.tables {
    theirs = candidate.columns
    has_more = theirs.any(column => is_known[column] and not ours.has(column))
      and ours.all(column => not is_known[column] or theirs.has(column))
    if has_more and @still_needs(schema, other) { return true }
  }

  false
}

// The keys come from the delta, or from the last linked answer if that has more of them.
fn Sweep.question_for(self, schema: Schema, source: Int) -> Question {
  require 0 <= source < schema.tables.size and not @heard.has(source)
  claim @is_served_by(schema, result) and result.source == source
  claim if @deferred.is_empty() and is_due(schema, @heard, source) {
    result.columns == schema.shared_in(source)
  }

  link = link_between(schema, @joined(), source)
  var keys = Set<Row>()
  for partial, _ in @delta { keys.put(rows.project(partial, link.in_view)) }

  proof keys_agree(schema, @joined(), source, link)
  question = Question { source, columns: link.in_table, keys: Frozen.of(keys) }
  linked = last_linked(schema, @deferred, source) else return question
  other = @deferred[linked].question_for(schema, source)
  if question.columns.is_empty() or other.keys.size > question.keys.size { other } else { question }
}

// Returns the position of the last of these answers that shares a column with the source.
fn last_linked(schema: Schema, answers: [Answer], source: Int) -> Int? {
  answers.find_last_where(answer => {
    schema.tables[source].columns.any(column => schema.is_held_by([answer.source], column))
  })
}

// Asks for the rows of `source` that match one of these.
fn Answer.question_for(self, schema: Schema, source: Int) -> Question {
  require 0 <= source < schema.tables.size
  claim result.source == source and not result.wants_counts
  claim every whole: Row {
    if whole.size == schema.columns.size and @backs(schema, whole) {
      result.asks_for(values_in(whole, schema.tables[source].columns))
    }
  }

  link = link_between(schema, [@source], source)
  own = schema.tables[@source].columns
  in_own = link.in_view.map(column => own.find(column) else panic("the link has only its columns"))
  Question { source, columns: link.in_table, keys: Frozen.of(rows.keys_in(@rows, in_own)) }
}

// A join that's smaller than this is built at once, which gives the next question exact keys.
const small_join_bytes = 2 << 20

// Takes in the rows that answer `next_question`, from a source that must match.
pub fn Sweep.join(
  edit self,
  schema: Schema,
  source: Int,
  take answer: Set<Row>,
  max_bytes: Int = small_join_bytes,
) {
  require 0 <= source < schema.tables.size
  claim @heard == old @heard + [source]
  claim if (old self).is_well_formed(schema) {
    @is_well_formed(schema) and every whole: Row {
      if whole.size == schema.columns.size {
        @edit_to(schema, whole)
          == if (old answer).has(values_in(whole, schema.tables[source].columns)) {
            (old self).edit_to(schema, whole)
          } else {
            none
          }
      }
    }
  }

  is_empty = answer.is_empty()
  @heard.push(source)
  @deferred.push(Answer { source, rows: answer })
  is_last = is_empty or schema.has_all_needed(@heard)
  if @deferred.size > 1 {
    if not is_last { return }
    @drop_dead_ends(schema)
  }

  lookups = @lookups(schema)
  if is_last or lookups[0].joins_within(@delta, max_bytes) { @join_deferred(schema, lookups) }
}

// Takes in the answer of any other source. A row that it has no match for is kept as it is, since
// that has no values in the source's own columns. No answer has a missing value, so none matches
// one.
pub fn Sweep.join_optional(edit self, schema: Schema, source: Int, take answer: Set<Row>) {
  require 0 <= source < schema.tables.size and @deferred.is_empty()
  claim @heard == old @heard + [source]
  claim if (old self).is_well_formed(schema) and is_due(schema, old @heard, source) {
    @is_well_formed(schema) and every whole: Row {
      if whole.size == schema.columns.size {
        @edit_to(schema, whole)
          == if has_or_lacks(
            old answer,
            schema.shared_in(source),
            values_in(whole, schema.tables[source].columns),
          ) {
            (old self).edit_to(schema, whole)
          } else {
            none
          }
      }
    }
  }

  proof keeping(schema, @heard, source)
  if not answer.is_empty() {
    @delta =
      join_or_keep(replace(edit @delta, Delta()), schema, @heard, Answer { source, rows: answer })
  }

  @heard.push(source)
  prove @joined() == @heard and (old self).joined() == old @heard
}

// The row is one of these, or else it's the gap of a key that none of them has.
pub spec fn has_or_lacks(found: Set<Row>, key_columns: [Int], row: Row) -> Bool {
  found.has(row)
    or (is_gap(row, key_columns)
      and every other in found { values_in(other, key_columns) != values_in(row, key_columns) })
}

fn join_or_keep(take delta: Delta, schema: Schema, joined: [Int], answer: Answer) -> Delta {
  require 0 <= answer.source < schema.tables.size
  spec columns = schema.tables[answer.source].columns
  spec wider = joined + [answer.source]
  spec is_sound = is_due(schema, joined, answer.source)
    and every row, _ in old delta { is_partial(row, schema, joined) }
  claim if is_sound {
    every row, _ in result { is_partial(row, schema, wider) }
  }

  claim if is_sound {
    every whole: Row {
      if whole.size == schema.columns.size {
        result.get(part_of(whole, schema, wider))
          == if has_or_lacks(
            answer.rows,
            schema.shared_in(answer.source),
            values_in(whole, columns),
          ) {
            (old delta).get(part_of(whole, schema, joined))
          } else {
            none
          }
      }
    }
  }

  lookup = Lookup(schema, joined, answer)
  proof keys_agree(schema, joined, answer.source, lookup.link)
  proof keeping(schema, joined, answer.source)
  var extended = Delta()
  extended.reserve(delta.size)
  for at, (partial, change) in take delta.into_list() {
    invariant if is_sound {
      every row, _ in extended { is_partial(row, schema, wider) }
    }

    invariant if is_sound {
      every whole: Row {
        if whole.size == schema.columns.size {
          extended.get(part_of(whole, schema, wider))
            == if has_or_lacks(answer.rows, lookup.link.in_table, values_in(whole, columns))
                and (old delta).position(part_of(whole, schema, joined)) is some(place)
                and place < at {
                  (old delta).get(part_of(whole, schema, joined))
                } else {
                  none
                }
        }
      }
    }

    prove (old delta).position(partial) == at and (old delta).get(partial) == change
    key = rows.project(partial, lookup.link.in_view)
    prove every row: Row {
      is_listed(lookup.by_key, key, row)
        == (answer.rows.has(row) and values_in(row, lookup.link.in_table) == key)
    }

    // No other row is at this place in the delta, and it has partners unless its key has a gap.
    prove every other: Row { ((old delta).position(other) == at) == (other == partial) }
    prove (lookup.by_key.get(key) is none)
        == every row in answer.rows { values_in(row, lookup.link.in_table) != key } by {
      if lookup.by_key.get(key) is some(group) { prove is_listed(lookup.by_key, key, group[0]) }
    }

    partners = lookup.by_key.get(key) else {
      extended[partial] = change
      continue
    }

    spec earlier = extended
    for done, row in partners {
      invariant if is_sound {
        every seen, _ in extended { is_partial(seen, schema, wider) }
      }

      invariant if is_sound {
        every whole: Row {
          if whole.size == schema.columns.size {
            extended.get(part_of(whole, schema, wider))
              == if part_of(whole, schema, joined) == partial
                  and partners[..done].has(values_in(whole, columns)) {
                    some(change)
                  } else {
                    earlier.get(part_of(whole, schema, wider))
                  }
          }
        }
      }

      merged = overlay(partial, schema.tables[answer.source], row)
      proof next_overlay(schema, joined, answer.source, lookup.link, partial, row, merged)
      extended[merged] = change
    }
  }

  extended
}

// Drops the rows that have no match in a later answer, working back from the last, as Yannakakis's
// algorithm does. Unless the sources' links form a ring, each row that's begun can then be
// finished. That relies on the order of the questions, which `has_to_wait` explains.
fn Sweep.drop_dead_ends(edit self, schema: Schema) {
  claim @is_trimmed_from(old self, schema)

  for later in reverse 0..@deferred.size { @trim_before(schema, later) }
}

// Trims each answer that this one is linked to, back to one that has the whole link. A row may
// match on each column of the link and still not on all of them together.
fn Sweep.trim_before(edit self, schema: Schema, later: Int) {
  require 0 <= later < @deferred.size
  claim @is_trimmed_from(old self, schema)

  link = link_between(schema, @heard[..@joined().size + later], @deferred[later].source).in_view
  for earlier in reverse 0..later {
    held = link.count(column => schema.is_held_by([@deferred[earlier].source], column))
    if held == 0 { continue }
    @trim_answer(schema, earlier, later)
    if held == link.size { return }
  }

  @trim_delta(schema, later)
}

// Keeps those of the earlier answer's rows that match one of the later's.
fn Sweep.trim_answer(edit self, schema: Schema, earlier: Int, later: Int) {
  require 0 <= earlier < later < @deferred.size
  claim @is_trimmed_from(old self, schema)

  question = @deferred[later].question_for(schema, @deferred[earlier].source)
  @deferred[earlier].rows.retain(row => question.matches(row))
  prove every row: Row {
    @deferred[earlier].rows.has(row)
      == ((old @deferred)[earlier].rows.has(row) and question.asks_for(row))
  }
}

// Keeps those of the delta's rows that match one of this answer's.
fn Sweep.trim_delta(edit self, schema: Schema, at: Int) {
  claim @is_trimmed_from(old self, schema)

  link = link_between(schema, @joined(), @deferred[at].source)
  keys = rows.keys_in(@deferred[at].rows, link.in_table)
  proof keys_agree(schema, @joined(), @deferred[at].source, link)
  @delta.retain((partial, _) => keys.has(rows.project(partial, link.in_view)))
  prove every partial: Row {
    @delta.get(partial)
      == if keys.has(values_in(partial, link.in_view)) { (old @delta).get(partial) } else { none }
  }
}

// An answer's rows, by their values in the columns that it shares with the sources before it.
data Lookup { link: Link, by_key: Map<Row, List<Row>> }

fn Lookup.new(schema: Schema, before: [Int], answer: Answer) -> Lookup {
  require 0 <= answer.source < schema.tables.size
  claim result.is_for(answer, schema, before)
  claim every _, group in result.by_key { group.size > 0 }
  claim if is_due(schema, before, answer.source) {
    result.link.in_table == schema.shared_in(answer.source)
  }

  link = link_between(schema, before, answer.source)
  var by_key = Map<Row, List<Row>>()
  for row in answer.rows {
    invariant every key: Row {
      every seen: Row {
        is_listed(by_key, key, seen)
          == (answer.rows.has(seen)
            and not _rest.has(seen)
            and values_in(seen, link.in_table) == key)
      }
    }

    by_key.get_or_insert(rows.project(row, link.in_table), []).push(row)
  }

  Lookup { link, by_key }
}

fn Sweep.lookups(self, schema: Schema) -> List<Lookup> {
  claim @is_indexed_by(result, schema)

  List.filled_by(@deferred.size, at => Lookup(schema, @heard[..@joined().size + at], @deferred[at]))
}

// Roughly how much memory a row takes.
fn bytes_in(row: Row) -> Int { row.sum(value => (value?.size else 0) + 32) }

// Returns whether the join with these partial rows would take no more memory than this.
fn Lookup.joins_within(self, delta: Delta, max_bytes: Int) -> Bool {
  var total = 0
  for partial, _ in delta {
    partners = @by_key.get(rows.project(partial, @link.in_view)) else continue
    for row in partners {
      total += bytes_in(partial) + bytes_in(row)
      if total > max_bytes { return false }
    }
  }

  true
}

fn Sweep.join_deferred(edit self, schema: Schema, lookups: [Lookup]) {
  require not lookups.is_empty()
  proved require @is_indexed_by(lookups, schema)
  claim @heard == old @heard and @deferred.is_empty()
  claim if (old self).has_partial_rows(schema) {
    @has_partial_rows(schema) and @has_edits_of(old self, schema)
  }

  var extended = Delta()
  for partial, change in @delta {
    invariant if @has_partial_rows(schema) {
      every merged, _ in extended { is_partial(merged, schema, @heard) }
    }

    invariant if @has_partial_rows(schema) {
      every whole: Row {
        if whole.size == schema.columns.size {
          extended.get(part_of(whole, schema, @heard))
            == if _rest.has(part_of(whole, schema, @joined())) {
              none
            } else {
              @edit_to(schema, whole)
            }
        }
      }
    }

    prove @before(0) == @joined()
    @extend(schema, lookups, 0, partial, change, edit extended)
  }

  @delta = extended
  @deferred.clear()
  prove @joined() == @heard
}

// Adds each way of joining a partial row with the deferred answers from `at` on. It finishes one
// row before it starts another, so it never holds the matches that a later answer rules out.
fn Sweep.extend(
  self,
  schema: Schema,
  lookups: [Lookup],
  at: Int,
  partial: Row,
  change: Edit,
  edit extended: Delta,
) {
  require 0 <= at < lookups.size
  proved require @is_indexed_by(lookups, schema)
  claim if is_partial(partial, schema, @before(at)) {
    every row, _ in extended { (old extended).has(row) or is_partial(row, schema, @heard) }
  }

  claim if is_partial(partial, schema, @before(at)) {
    every whole: Row {
      if whole.size == schema.columns.size {
        extended.get(part_of(whole, schema, @heard))
          == if @leads_to(at, partial, schema, whole) {
            some(change)
          } else {
            (old extended).get(part_of(whole, schema, @heard))
          }
      }
    }
  }

  (source, lookup) = (@deferred[at].source, lookups[at])
  spec columns = schema.tables[source].columns
  proof keys_agree(schema, @before(at), source, lookup.link)
  prove @before(at + 1) == @before(at) + [source]
  prove if at + 1 == lookups.size { @before(at + 1) == @heard }

  key = rows.project(partial, lookup.link.in_view)
  prove every row: Row {
    is_listed(lookup.by_key, key, row)
      == (@deferred[at].rows.has(row) and values_in(row, lookup.link.in_table) == key)
  }

  partners = lookup.by_key.get(key) else return
  for done, row in partners {
    invariant if is_partial(partial, schema, @before(at)) {
      every seen, _ in extended { (old extended).has(seen) or is_partial(seen, schema, @heard) }
    }

    invariant if is_partial(partial, schema, @before(at)) {
      every whole: Row {
        if whole.size == schema.columns.size {
          extended.get(part_of(whole, schema, @heard))
            == if @leads_to(at, partial, schema, whole)
                and partners[..done].has(values_in(whole, columns)) {
                  some(change)
                } else {
                  (old extended).get(part_of(whole, schema, @heard))
                }
        }
      }
    }

    merged = overlay(partial, schema.tables[source], row)
    proof next_overlay(schema, @before(at), source, lookup.link, partial, row, merged)
    if at + 1 == lookups.size {
      extended[merged] = change
    } else {
      @extend(schema, lookups, at + 1, merged, change, edit extended)
    }
  }
}
