// Joins the answer of a source that rules no row out, and leaves a gap where it has no match.
part of sweep

// Takes in the answer of any other source. A row that it has no match for is kept as it is, since
// that has no values in the source's own columns. No answer has a missing value, so none matches
// one.
pub fn Sweep.join_optional(edit self, schema: Schema, source: Int, take answer: Set<Row>) {
  require 0 <= source < schema.tables.size and @pending.is_empty()
  claim @heard == old @heard + [source]
  claim if (old self).is_well_formed(schema) and is_due(schema, old @heard, source) {
    @is_well_formed(schema) and every whole: Row {
      if whole.size == schema.columns.size {
        @edit_to(schema, whole)
          == if has_or_lacks(
            old answer,
            schema.shared_in(source),
            values_in(whole, schema.tables[source].columns),
          ) {
            (old self).edit_to(schema, whole)
          } else {
            none
          }
      }
    }
  }

  proof keeping(schema, @heard, source)
  if not answer.is_empty() {
    @delta =
      join_or_keep(replace(edit @delta, Delta()), schema, @heard, Answer { source, rows: answer })
  }

  @heard.push(source)
  prove @joined() == @heard and (old self).joined() == old @heard
}

// The row is one of these, or else it's the gap of a key that none of them has.
pub spec fn has_or_lacks(found: Set<Row>, key_columns: [Int], row: Row) -> Bool {
  found.has(row)
    or (is_gap(row, key_columns)
      and every other in found { values_in(other, key_columns) != values_in(row, key_columns) })
}

fn join_or_keep(take delta: Delta, schema: Schema, joined: [Int], answer: Answer) -> Delta {
  require 0 <= answer.source < schema.tables.size
  spec columns = schema.tables[answer.source].columns
  spec wider = joined + [answer.source]
  spec is_sound = is_due(schema, joined, answer.source)
    and every row, _ in old delta { is_partial(row, schema, joined) }
  claim if is_sound {
    every row, _ in result { is_partial(row, schema, wider) }
  }

  claim if is_sound {
    every whole: Row {
      if whole.size == schema.columns.size {
        result.get(part_of(whole, schema, wider))
          == if has_or_lacks(
            answer.rows,
            schema.shared_in(answer.source),
            values_in(whole, columns),
          ) {
            (old delta).get(part_of(whole, schema, joined))
          } else {
            none
          }
      }
    }
  }

  lookup = Lookup(schema, joined, answer)
  proof keys_agree(schema, joined, answer.source, lookup.link)
  proof keeping(schema, joined, answer.source)
  var extended = Delta()
  extended.reserve(delta.size)
  for at, (partial, change) in take delta.into_list() {
    invariant if is_sound {
      every row, _ in extended { is_partial(row, schema, wider) }
    }

    invariant if is_sound {
      every whole: Row {
        if whole.size == schema.columns.size {
          extended.get(part_of(whole, schema, wider))
            == if has_or_lacks(answer.rows, lookup.link.in_table, values_in(whole, columns))
                and (old delta).position(part_of(whole, schema, joined)) is some(place)
                and place < at {
                  (old delta).get(part_of(whole, schema, joined))
                } else {
                  none
                }
        }
      }
    }

    prove (old delta).position(partial) == at and (old delta).get(partial) == change
    key = rows.project(partial, lookup.link.in_view)
    prove every row: Row {
      is_listed(lookup.by_key, key, row)
        == (answer.rows.has(row) and values_in(row, lookup.link.in_table) == key)
    }

    // No other row is at this place in the delta, and it has partners unless its key has a gap.
    prove every other: Row { ((old delta).position(other) == at) == (other == partial) }
    prove (lookup.by_key.get(key) is none)
        == every row in answer.rows { values_in(row, lookup.link.in_table) != key } by {
      if lookup.by_key.get(key) is some(group) { prove is_listed(lookup.by_key, key, group[0]) }
    }

    partners = lookup.by_key.get(key) else {
      extended[partial] = change
      continue
    }

    spec earlier = extended
    for done, row in partners {
      invariant if is_sound {
        every seen, _ in extended { is_partial(seen, schema, wider) }
      }

      invariant if is_sound {
        every whole: Row {
          if whole.size == schema.columns.size {
            extended.get(part_of(whole, schema, wider))
              == if part_of(whole, schema, joined) == partial
                  and partners[..done].has(values_in(whole, columns)) {
                    some(change)
                  } else {
                    earlier.get(part_of(whole, schema, wider))
                  }
          }
        }
      }

      merged = overlay(partial, schema.tables[answer.source], row)
      proof next_overlay(schema, joined, answer.source, lookup.link, partial, row, merged)
      extended[merged] = change
    }
  }

  extended
}
