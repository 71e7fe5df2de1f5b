// Times work in unusual layouts, at sizes where it takes under a second unless it's quadratic.

import snaptable { Draft, Layout, Sink, Snapshot, Table, Writer }
import snaptable/replica { Backup, Replica }

const time_limit = 15s

fn add_one(edit draft: Draft) {
  for index in 0..draft.size { draft.record(index)[0] += 1 }
}

fn check_time(start: MonotonicTime) {
  if Clock.monotonic() - start > time_limit { panic("this is far too slow") }
}

// The records `ids` change before the line, and then those in `again` have their values saved.
fn copy_changes(layout: Layout, ids: [Int], again: [Int]) {
  with Sink, Backup = Replica.new(layout), Table = layout {
    var writer = Writer.new()
    writer.commit(ids, add_one(_))
    var snapshot = Snapshot.begin(:changes)
    writer.commit(again, add_one(_))
    start = Clock.monotonic()
    while snapshot.copy_some() { check_time(start) }
    summary = snapshot.finish()
    if summary.records != ids.size or summary.saved != again.size { panic("wrong: {summary}") }
  }
}

// Two clusters of changes lie anywhere in a long stripe, and writers save none, one or both.
fn copy_clusters() {
  (records, size) = (40_000_000, 100_000)
  for (first, second) in [(0, records / 2), (0, records - size), (records / 2, records - size)] {
    ids = List.filled_by(size, at => first + at) + List.filled_by(size, at => second + at)
    for batch_bytes in [1, 3] {
      layout = Layout { records, record_size: 1, stripes: 1, batch_bytes }
      for saved in 0..=2 { copy_changes(layout, ids, ids.last_items(saved * size)) }
    }
  }
}

// One transaction changes a whole table.
fn commit_to_all(stripes: Size) {
  layout = Layout { records: 1_000_000, record_size: 1, stripes }
  with Sink, Backup = Replica.new(layout), Table = layout {
    var writer = Writer.new()
    ids = List.filled_by(layout.records, id => id)
    start = Clock.monotonic()
    writer.commit(ids, add_one(_))
    check_time(start)
    if writer.read(ids).any(byte => byte != 1) { panic("the table is wrong") }
  }
}

fn main() {
  copy_clusters()
  for shift in 0..=18 by 2 { commit_to_all(1 << shift) }
}
