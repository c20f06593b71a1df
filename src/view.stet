// The joined view, stamped with the position of each source that it reflects.
import ./rows { Delta, Row }

pub data View { stamp: List<Int>, rows: Set<Row> }

// What a source's notices from `after + 1` to `through` do to the view. The rows and the stamp
// change in one value, so that neither can be saved without the other.
pub data Publication { source: Int, after: Int, through: Int, delta: Delta }

pub fn View.empty(source_count: Size) -> View {
  View { stamp: List.filled(source_count, 0), rows: Set() }
}

// Returns false, and changes nothing, unless the publication carries on exactly where the view is.
pub fn View.apply(edit self, publication: Publication) -> Bool {
  // No notice is applied twice, and none is skipped.
  claim if result {
    (old @stamp).get(publication.source) == publication.after
      and publication.after < publication.through
      and @stamp == (old @stamp).with_item_at(publication.source, publication.through)
  }

  claim if result {
    every row: Row {
      @rows.has(row)
        == if publication.delta.get(row) is some(change) {
          change is :insert
        } else {
          (old @rows).has(row)
        }
    }
  }

  claim if not result { identical(self, old self) }

  is_next =
    @stamp.get(publication.source) == publication.after and publication.after < publication.through
  if not is_next or not rows.fits(@rows, publication.delta) { return false }

  rows.apply(edit @rows, publication.delta)
  @stamp[publication.source] = publication.through
  true
}
