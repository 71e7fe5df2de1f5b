// Snapshots. Taking one never holds more than one stripe's lock, so it never stops all writers.
//
// 1. Each stripe in turn is told to *prepare*. A transaction that meets such a stripe asks the gate
//    which side of the line it's on.
// 2. The gate *draws the line*. Every stripe is preparing by then, so no transaction can miss it.
// 3. Each stripe in turn crosses the line into *capture*, where transactions needn't ask any more.
// 4. The copier collects each stripe's records, and then lets it *rest*.

part of snaptable

// Snapshots are numbered from 1, in the order that they begin.
pub data Header { number: Int }

// `records` counts all that the sink was given.
pub data Summary { header: Header, records: Size }

// Where snapshots go. Provide it beside the Table, with a `locked type`.
//
// A snapshot is one `start`, then `put`s that have each of its records once, in no particular
// order, and then `finish`. One that's abandoned has no `finish`, so `start` should drop whatever
// an unfinished one left.
pub port Sink {
  start(header: Header)
  put(ids: [Int], bytes: [u8])  // `bytes` has the records' values, back to back.
  finish(summary: Summary)
}

pub type SnapshotError = busy | canceled

SnapshotError is Shown {
  fn text(self) -> Text {
    match self {
      :busy => "another snapshot is running"
      :canceled => "the snapshot was canceled, or ran out of time"
    }
  }
}

// A snapshot whose line has been drawn, and which is being copied to the Sink. Dropping it abandons
// it.
pub unique type Snapshot {
  pub readonly header: Header,
  lease: Lease,
  record_size: Size,
  unfinished_stripes: Deque<Int>,
  batch_ids: List<Int>,
  batch_bytes: List<u8>,
  copied: Size = 0,
}

// The right to be the table's one running snapshot.
unique type Lease { number: Int, stripes: Size } cleanup end_snapshot(number, stripes)

// The gate closes last, so that the next snapshot finds every stripe at rest.
fn end_snapshot(number: Int, stripes: Size) {
  for stripe in 0..stripes { Stripes.release(stripe, number) }
  Gate.close(number)
}

// Draws a dividing line. The snapshot will have every transaction that returned before this call,
// and none that starts after it returns. One that overlaps it is wholly in or wholly out.
pub fn Snapshot.begin() -> Snapshot fails SnapshotError uses Stripes, Gate, Sink {
  layout = Gate.layout()
  number = Gate.open() else fail :busy
  lease = Lease { number, stripes: layout.stripes }
  header = Header { number }
  Sink.start(header)

  for stripe in 0..layout.stripes { Stripes.prepare(stripe, number) }
  Gate.draw_line()
  for stripe in 0..layout.stripes { Stripes.cross(stripe, number) }

  var unfinished_stripes = Deque<Int>()
  for stripe in 0..layout.stripes { unfinished_stripes.push_back(stripe) }
  batch_size = max(1, min(layout.batch_bytes / layout.record_size, layout.records))
  Snapshot {
    header,
    lease,
    record_size: layout.record_size,
    unfinished_stripes,
    batch_ids: List.filled(batch_size, 0),
    batch_bytes: List.filled(batch_size * layout.record_size, u8(0)),
  }
}

// Copies one batch, and returns false once the sink has every record. Call it yourself to set the
// copier's pace.
pub fn Snapshot.copy_some(edit self) -> Bool uses Stripes, Sink {
  stripe = @unfinished_stripes.pop_front() else return false
  count = Stripes.collect(stripe, edit @batch_ids, edit @batch_bytes)

  // The stripes take turns, so that each one's saved values are collected soon.
  if count == @batch_ids.size { @unfinished_stripes.push_back(stripe) }
  if count > 0 {
    Sink.put(@batch_ids[..count], @batch_bytes[..count * @record_size])
  }

  @copied += count
  true
}

// Copies whatever is left, and tells the sink that the snapshot is whole.
pub fn Snapshot.finish(take self) -> Summary fails SnapshotError uses Stripes, Gate, Sink, tasks {
  while @copy_some() {
    if not tasks.yield_now() { fail :canceled }
  }

  summary = Summary { header: @header, records: @copied }
  Sink.finish(summary)
  summary
}

// Gives up on the snapshot, as dropping it does.
pub fn Snapshot.abandon(take self) uses Stripes, Gate { _ = take self }
