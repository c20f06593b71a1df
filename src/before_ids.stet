// Stores that were made before there were ids still open, and `store.Identity` reads their `schema`
// file. This is all that they lack, and what stands in for it.
//
// They have no id, and never get one. So their logs have no labels, which would say whose they are
// and which place they were made for. The first three things here make up for that, as far as they
// can.
//
// Their view has no marks of how far the sources had got, until the first `run` or `compact` saves
// some. The last two make up for that. A new store has no marks yet either, and is treated the
// same.
import io
import ./audit
import ./log { Mark }
import ./schema { Schema }
import ./sealed
import ./store { Contents }
import ./view { View }

// What every one of their logs has for a label.
pub const label = ""

// Returns whether an unused log with no label may be taken for one of this folder's. An `init` here
// would have left a `sources` that's neither a log nor a store.
pub fn is_made_here(top: io.Folder) -> Bool {
  top.exists("sources") and not top.exists("sources/head") and not top.exists("sources/schema")
}

// With no label, another store's view can only be told by its shape.
pub fn check_width(top: io.Folder, declared: Schema, found: View) {
  if found.rows.any(row => row.size != declared.columns.size) {
    fail sealed.damaged(top, store.view_place, "its rows don't have the schema's columns")
  }
}

// Returns the view's mark for a source. If it has none, a reader takes that source on trust.
pub fn mark_if_any(marks: [Mark], source: Int) -> Mark? { marks.get(source) }

// A writer is about to save marks that tie the view to these sources. If there are none yet, only a
// fresh join can show that they belong together.
pub fn audit_if_unmarked(marks: [Mark], contents: Contents) {
  if marks.size != contents.sources.size { audit.check(contents) }
}
