// What headquarters and the sources send each other. A source's position is the number of changes
// that it has made.
import ./rows { Counts, Delta, Row, count_for, values_in }
import ./truth { History, Past, edit_between, held, matches_at }

// Announces a source's change. Each source numbers its own from 1.
pub data Notice { source: Int, number: Int, delta: Delta }

// Asks a source for the rows whose values in `columns` of its table are one of the `keys`, or just
// for how many it has of each key. Its copies share the keys.
pub data Question {
  source: Int,
  columns: List<Int>,
  keys: Frozen<Set<Row>>,
  wants_counts: Bool = false,
}

pub fn Question.matches(self, row: Row) -> Bool {
  claim result == @asks_for(row)

  @keys.has(rows.project(row, @columns))
}

pub spec fn Question.asks_for(self, row: Row) -> Bool { @keys.has(values_in(row, @columns)) }

// The rows that matched when the source was at `position`, or else their counts. It repeats its
// question, so that it can't be taken for the answer to another one, even after a restart.
pub data Reply { question: Question, position: Int, rows: Set<Row>, counts: Counts = Counts() }

// The delta is exactly how the table differs between two positions.
pub spec fn describes(delta: Delta, past: Past, from: Int, to: Int) -> Bool {
  every row: Row { delta.get(row) == edit_between(past, from, to, row) }
}

// The rows are exactly those that the question asks for, of the table at this position.
pub spec fn answers(found: Set<Row>, question: Question, past: Past, position: Int) -> Bool {
  every row: Row {
    found.has(row) == (question.asks_for(row) and held(past, position, row))
  }
}

// Each of the question's keys is counted exactly, in the table at this position.
pub spec fn tallies(counts: Counts, question: Question, past: Past, position: Int) -> Bool {
  every key: Row {
    if question.keys.has(key) {
      count_for(counts, key) == matches_at(past, position, question.columns, key).size()
    }
  }
}

// The source really made this change.
pub spec fn Notice.is_from(self, history: History) -> Bool {
  0 <= @source < history.size and describes(@delta, history[@source], @number - 1, @number)
}

// The source really had these rows, or this many, at the position that it gives.
pub spec fn Reply.is_true_to(self, past: Past) -> Bool {
  if @question.wants_counts {
    tallies(@counts, @question, past, @position)
  } else {
    answers(@rows, @question, past, @position)
  }
}

pub spec fn Reply.is_from(self, history: History) -> Bool {
  0 <= @question.source < history.size and @is_true_to(history[@question.source])
}
