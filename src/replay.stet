// The records of the view's log, and how a restart gets the view back from them.
import bytes { Bytes }
import ./rows { Row }
import ./view { Publication, View }

pub type ViewRecord = snapshot(View) | publication(Publication)
pub ViewRecord is Bytes { is_saved = true }

claim every record: ViewRecord { bytes.try_decode<ViewRecord>(bytes.encode(record)) == record }

// The stamp that these records leave.
pub spec fn stamp_after(source_count: Size, records: [ViewRecord]) -> [Int] {
  last = records.last() else return range_list(0, source_count).map(_ => 0)
  match last {
    :snapshot(whole) => whole.stamp
    :publication(publication) => {
      earlier = stamp_after(source_count, records[..records.size - 1])
      if not (0 <= publication.source < earlier.size) { return earlier }
      earlier.with_item_at(publication.source, publication.through)
    }
  }
}

// Whether they leave this row in the view.
pub spec fn has_after(records: [ViewRecord], row: Row) -> Bool {
  last = records.last() else return false
  match last {
    :snapshot(whole) => whole.rows.has(row)
    :publication(publication) => {
      change = publication.delta.get(row) else return has_after(records[..records.size - 1], row)
      change is :insert
    }
  }
}

// Each publication carries on from just where the records before it left off. So none of them
// applies a notice that an earlier one did, or skips one.
pub spec fn is_in_order(source_count: Size, records: [ViewRecord]) -> Bool {
  last = records.last() else return true
  earlier = records[..records.size - 1]
  is_in_order(source_count, earlier) and match last {
    :snapshot(whole) => whole.stamp.size == source_count
    :publication(publication) => stamp_after(source_count, earlier).get(publication.source)
        == publication.after
      and publication.after < publication.through
      and every row, change in publication.delta { has_after(earlier, row) == (change is :delete) }
  }
}

// The records are in order, and leave just this view.
pub spec fn leaves(source_count: Size, records: [ViewRecord], view: View) -> Bool {
  is_in_order(source_count, records)
    and view.stamp.size == source_count
    and view.stamp == stamp_after(source_count, records)
    and every row: Row { view.rows.has(row) == has_after(records, row) }
}

// Brings the view that some records left up to the next one. Returns false if that's out of order.
pub fn advance(
  edit view: View,
  source_count: Size,
  earlier: ProofOnly<List<ViewRecord>>,
  take record: ViewRecord,
) -> Bool {
  proved require leaves(source_count, earlier, view)
  claim result == is_in_order(source_count, earlier + [old record])
  claim if result { leaves(source_count, earlier + [old record], view) }

  match take record {
    :snapshot(whole) => {
      view = whole
      view.stamp.size == source_count
    }
    :publication(publication) => view.apply(publication)
  }
}

// Recording a publication keeps the records in step with the view that was published.
pub proof fn publishing_replays(
  source_count: Size,
  records: [ViewRecord],
  publication: Publication,
  before: View,
  after: View,
) {
  require leaves(source_count, records, before), after.follows(before, publication)
  claim leaves(source_count, records + [ViewRecord.publication(publication)], after)
}

// A restart gets back the view that was published, since the same records leave only one.
pub proof fn replay_gives_it_back(
  source_count: Size,
  records: [ViewRecord],
  published: View,
  replayed: View,
) {
  require leaves(source_count, records, published), leaves(source_count, records, replayed)
  claim replayed == published
}
