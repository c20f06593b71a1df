// The joined view, stamped with the position of each source that it reflects.
import ./rows { Delta, Row }
import ./schema { Schema }
import ./truth { History, held, is_in_join }

pub data View { stamp: List<Int>, rows: Set<Row> }

// What a source's notices from `after + 1` to `through` do to the view. The rows and the stamp
// change in one value, so that neither can be saved without the other.
pub data Publication { source: Int, after: Int, through: Int, delta: Delta }

pub fn View.empty(source_count: Size) -> View {
  claim result.stamp == range_list(0, source_count).map(_ => 0) and result.rows.is_empty()

  // A new store's view is exact, since its sources start empty.
  claim every schema: Schema {
    every history: History {
      if schema.tables.size == source_count and source_count > 0 and every past in history {
        every row: Row { not held(past, 0, row) }
      } {
        result.is_exact(schema, history)
      }
    }
  }

  View { stamp: List.filled(source_count, 0), rows: Set() }
}

// The view is the join of the sources at the positions in its stamp.
pub spec fn View.is_exact(self, schema: Schema, history: History) -> Bool {
  @stamp.size == schema.tables.size
    and every row: Row { @rows.has(row) == is_in_join(schema, history, @stamp, row) }
}

// The publication carries on from just where the view is, and alters each row that it names.
pub spec fn View.is_ready_for(self, publication: Publication) -> Bool {
  @stamp.get(publication.source) == publication.after
    and publication.after < publication.through
    and every row, change in publication.delta { @rows.has(row) == (change is :delete) }
}

// The view is `before` with the publication applied. One source's position moves forward from just
// where it was, so no notice is applied twice and none is skipped.
pub spec fn View.follows(self, before: View, publication: Publication) -> Bool {
  before.is_ready_for(publication)
    and @stamp == before.stamp.with_item_at(publication.source, publication.through)
    and every row: Row {
      @rows.has(row)
        == if publication.delta.get(row) is some(change) {
          change is :insert
        } else {
          before.rows.has(row)
        }
    }
}

// Returns false, and changes nothing, unless the publication carries on exactly where the view is.
pub fn View.apply(edit self, publication: Publication) -> Bool {
  claim result == (old self).is_ready_for(publication)
  claim if result { @follows(old self, publication) } else { identical(self, old self) }

  is_next =
    @stamp.get(publication.source) == publication.after and publication.after < publication.through
  if not is_next or not rows.apply_if_fits(edit @rows, publication.delta) { return false }

  @stamp[publication.source] = publication.through
  true
}
