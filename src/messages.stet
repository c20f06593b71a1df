// What headquarters and the sources send each other. A source's position is the number of changes
// that it has made.
import ./rows { Delta, Row }

// Announces a source's change. Each source numbers its own from 1.
pub data Notice { source: Int, number: Int, delta: Delta }

// Asks a source for the rows whose values in `columns` of its table are one of the `keys`.
pub data Question { source: Int, columns: List<Int>, keys: Set<Row> }

pub fn Question.matches(self, row: Row) -> Bool { @keys.has(rows.project(row, @columns)) }

// The rows that matched when the source was at `position`. It repeats its question, so that it
// can't be taken for the answer to another one, even after a restart.
pub data Reply { question: Question, position: Int, rows: Set<Row> }
