// What really happened at the sources, which headquarters never sees. The claims use these terms to
// say what it should work out from messages alone. None of this is in the built program.
import ./rows { Edit, Row }

// One source's table at each of its positions, from 0.
pub type Past = List<Set<Row>>

pub spec fn held(past: Past, position: Int, row: Row) -> Bool {
  0 <= position < past.size and past[position].has(row)
}

// What happened to a row, all told, between two positions.
pub spec fn edit_between(past: Past, from: Int, to: Int, row: Row) -> Edit? {
  if held(past, from, row) == held(past, to, row) { return none }
  if held(past, to, row) { :insert } else { :delete }
}
