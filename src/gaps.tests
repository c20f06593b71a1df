import ./fixtures { chasing_schema_text, delta_of, keys_of, row_of }

const shipments = 2

// Returns what a change does to the gaps, if o1 had this many shipments.
fn gap_edits(before: Int, edits: [Text]) -> Delta {
  declared = schema.parse(chasing_schema_text)
  var changed = delta_of(edits)
  question = question_about(declared, shipments, changed)
  expect question.wants_counts and question.keys == keys_of(["o1"])

  add_edits(edit changed, declared, question, Map.of_pairs([(row_of("o1"), before)]))
  for row, change in delta_of(edits) { expect changed.swap_remove(row) == change }
  changed
}

test "only a key's first rows close its gap, and only its last open it" {
  expect gap_edits(0, ["+s1 o1", "+s2 o1"]) == delta_of(["-? o1"])
  expect gap_edits(2, ["-s1 o1", "-s2 o1"]) == delta_of(["+? o1"])
  expect gap_edits(1, ["+s2 o1"]).is_empty()
  expect gap_edits(2, ["-s1 o1"]).is_empty()
  expect gap_edits(1, ["-s1 o1", "+s2 o1"]).is_empty()
}
