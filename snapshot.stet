// Snapshots. Taking one never holds more than one stripe's lock, so it never stops all writers.
//
// 1. Each stripe in turn is told to *prepare*. A transaction that meets such a stripe asks the gate
//    which side of the line it's on.
// 2. The gate *draws the line*. Every stripe is preparing by then, so no transaction can miss it.
// 3. Each stripe in turn crosses the line into *capture*, where transactions needn't ask any more.
// 4. The copier collects each stripe's records, and then lets it *rest*.

part of snaptable

// How often the copier looks to see whether writers have finished handing values over. Waking it
// instead would add to every handover's cost.
const settle_interval = 50us

// - `full`: every record.
// - `changes`: only the records that have changed since the line of the snapshot's base.
pub type Kind = full | changes

// - `number`: snapshots are numbered from 1, in the order that they begin. A restored table's go on
//   from the highest in its archive.
// - `base`: the last snapshot that finished. If none has, it's the one that the table was restored
//   from, or else 0, which stands for a table of zeros.
// - `layout`: the table's, since the records of a snapshot of changes don't show its shape.
// - `table`: a random id for the table. Every table has a snapshot 1, so a sink that may outlive
//   its table needs this to tell whose changes it's given.
// - `origin`: what the table was restored from, if it was.
pub data Header {
  number: Int,
  kind: Kind,
  base: Int,
  layout: Layout,
  table: Int = 0,
  origin: Frozen<Origin>? = none,
}

// `records` counts all that the sink was given. Of those, writers `saved` some for the copier, and
// `handed_over` others themselves.
pub data Summary { header: Header, records: Int, saved: Int, handed_over: Int }

// Where snapshots go. Provide it before the Table, with a `locked type`. The table keeps that one,
// and never calls a sink that's provided inside its block. Tables that share a sink don't take
// turns with it.
//
// A snapshot is one `start`, then `put`s that have each of its records once, in no particular
// order, and then `finish`. One that's abandoned has no `finish`, so `start` should drop whatever
// an unfinished one left.
//
// Writers call `put` too, on their own threads, so keep it quick. Such a call may arrive just after
// a snapshot was abandoned, but never after `finish` or the next `start`. Only the copier calls
// `start` and `finish`, so those may wait, as for a disk.
pub port Sink {
  start(header: Header) within forever -> done | refused(Text)
  put(ids: [Int], bytes: [u8]) fails SinkError  // `bytes` has the records' values, back to back.
  finish(summary: Summary) within forever -> done | refused(Text)
}

// This fails the snapshot. It never fails a writer's commit.
pub data SinkError { reason: Text }

SinkError is Shown {
  fn text(self) -> Text { @reason }
}

pub type SnapshotError = busy | canceled | not_delivered(Text)

SnapshotError is Shown {
  fn text(self) -> Text {
    match self {
      :busy => "another snapshot is running"
      :canceled => "the snapshot was canceled, or ran out of time"
      :not_delivered(reason) => "the snapshot didn't reach its sink: {reason}"
    }
  }
}

// A snapshot whose line has been drawn, and which is being copied to the Sink. Dropping it abandons
// it.
pub unique type Snapshot {
  pub readonly header: Header,
  lease: Lease,
  record_size: Size,
  unfinished_stripes: Deque<Int>,
  batch_ids: List<Int>,
  batch_bytes: List<u8>,
  tally_at_start: Tally,
  tally_at_end: Tally = Tally {},
  copied: Size = 0,
}
  claim @batch_ids.size >= 1 and @lease.number == @header.number
  claim every method { @header == old @header and identical(@lease, old @lease) }

  // The copier keeps coming back to a stripe until it has found it empty.
  claim every method {
    every stripe in (old @unfinished_stripes).items() {
      @unfinished_stripes.items().has(stripe) or is_drained(stripe)
    }
  }

// Whether a stripe has given the copier a short batch, which shows that it owes nothing more.
spec fn is_drained(stripe: Int) -> Bool {
  any Stripes.collect(key, ids, _) returned count { key == stripe and count < ids.size }
}

// Whether every handover has ended, and the gate has since said that no record was lost.
spec fn is_delivered(stripes: Int) -> Bool {
  wait_for_handovers(stripes) returned _
    and after wait_for_handovers returned _ { Gate.first_loss returned none }
}

// The right to be the table's one running snapshot.
unique type Lease { table: Int, number: Int, stripes: Size }
  cleanup end_snapshot(table, number, stripes)

fn end_snapshot(table: Int, number: Int, stripes: Size) {
  claim before Stripes.release(_, _) { Gate.table_id returned table }

  // The gate closes last, so that the next snapshot finds every stripe at rest.
  claim before Stripes.release(_, _) { Gate.close never called }
  claim before Gate.close(closed) {
    closed == number and every stripe in 0..stripes { Stripes.release(stripe, number) returned _ }
  }

  claim Gate.close(number) returned _

  check_snapshot_in_own_table(table)
  for stripe in 0..stripes { Stripes.release(stripe, number) }
  Gate.close(number)
}

// Waits until the sink has all that writers have set out to hand over, and returns the table's
// tally. No stripe may still owe a record, so that the tally can't grow meanwhile.
fn wait_for_handovers(stripes: Size) -> Tally {
  // It adds up each stripe's count once, and returns when the gate has seen that many settled.
  claim before Stripes.tally(stripe) { stripe == Stripes.tally.calls.size }
  claim if succeeds {
    Stripes.tally.calls.size == stripes and result.handed_over == handovers_tallied()
  }

  claim if succeeds {
    last Gate.settled_count returned settled and settled >= result.handed_over
  }

  var total = Tally {}
  for stripe in 0..stripes {
    invariant Stripes.tally.calls.size == stripe and total.handed_over == handovers_tallied()

    tally = Stripes.tally(stripe)
    total.saved += tally.saved
    total.handed_over += tally.handed_over
  }

  while Gate.settled_count() < total.handed_over {
    if tasks.sleep(settle_interval) is not :woke { fail SnapshotError.canceled }
  }

  total
}

spec fn handovers_tallied() -> Int {
  Stripes.tally.calls.sum(call => call.result?.handed_over else 0)
}

// Draws a dividing line. The snapshot will have every transaction that returned before this call,
// and none that starts after it returns. One that overlaps it is wholly in or wholly out.
pub fn Snapshot.begin(kind: Kind) -> Snapshot fails SnapshotError
    uses Stripes, Gate, Outlet, tasks {
  claim before Gate.open(asked) { asked == kind and Gate.open never called }
  claim (fails :busy) == (Gate.open returned none)

  // The sink starts once no value of an earlier snapshot can still reach it.
  claim before wait_for_handovers(_) { Gate.open returned some(_) }
  claim before Outlet.start(header) {
    Gate.open returned some(header)
      and any Gate.layout returned layout { wait_for_handovers(layout.stripes) returned _ }
  }

  // Every stripe is preparing before the line is drawn, and none crosses until it has been.
  claim before Stripes.prepare(_, header) {
    Outlet.start(header) returned :done and Gate.draw_line never called
  }

  claim before Gate.draw_line {
    Gate.draw_line never called
      and Stripes.release never called
      and any Gate.layout returned layout {
        every stripe in 0..layout.stripes { Stripes.prepare(stripe) returned _ }
      }
  }

  claim before Stripes.cross(_, number) {
    Gate.draw_line returned _
      and any Outlet.start(header) returned :done { number == header.number }
  } except [Outlet.start]

  // They've all crossed by the time that it returns, and the copier is to visit each.
  claim if succeeds {
    Gate.open returned some(result.header)
      and Stripes.release never called
      and any Gate.layout returned layout { result.lease.stripes == layout.stripes }
  }

  claim if succeeds {
    every stripe in 0..result.lease.stripes {
      Stripes.cross(stripe, result.header.number) returned _
        and result.unfinished_stripes.items().has(stripe)
    }
  }

  // If it fails, it leaves the table free for another snapshot.
  claim if fails and not fails :busy {
    any Gate.open returned some(header) { Gate.close(header.number) returned _ }
  }

  layout = Gate.layout()
  id_in_stripes = ensure_stripes_have_id(layout.stripes)
  check_not_reused(id_in_stripes)
  header = Gate.open(kind) else fail :busy
  lease = Lease { table: header.table, number: header.number, stripes: layout.stripes }

  // Values from an abandoned snapshot may still be on their way to the sink.
  tally_at_start = wait_for_handovers(layout.stripes)
  start_sink(header)

  for stripe in 0..layout.stripes {
    invariant every done in 0..stripe { Stripes.prepare(done) returned _ }

    Stripes.prepare(stripe, header)
  }

  Gate.draw_line()
  for stripe in 0..layout.stripes { Stripes.cross(stripe, header.number) }

  var unfinished_stripes = Deque<Int>()
  for stripe in 0..layout.stripes { unfinished_stripes.push_back(stripe) }
  batch_size = max(1, min(layout.batch_bytes / layout.record_size, layout.records))
  Snapshot {
    header,
    lease,
    record_size: layout.record_size,
    tally_at_start,
    unfinished_stripes,
    batch_ids: List.filled(batch_size, 0),
    batch_bytes: List.filled(batch_size * layout.record_size, u8(0)),
  }
}

// Copies one batch, and returns false once the sink has every record. Call it yourself to set the
// copier's pace. Once a record has failed to reach the sink, every later call fails too.
pub fn Snapshot.copy_some(edit self) -> Bool fails SnapshotError uses Stripes, Gate, Outlet, tasks {
  claim before Stripes.collect(_, _, _) {
    any Gate.table_id returned table { table == old @header.table }
  }

  // Until every stripe is drained, a writer could still add to the handovers.
  claim before wait_for_handovers(_) { (old @unfinished_stripes).is_empty() }
  claim if succeeds { result == not (old @unfinished_stripes).is_empty() }
  claim if succeeds and not result { is_delivered(@lease.stripes) }
  claim (fails :not_delivered(_)) == (Gate.first_loss returned some(_))

  check_snapshot_in_own_table(@header.table)
  next = @unfinished_stripes.pop_front()
  if next is some(stripe) {
    @copy_batch(stripe)
  } else {
    @tally_at_end = wait_for_handovers(@lease.stripes)
  }

  if Gate.first_loss() is some(reason) { fail :not_delivered(reason) }
  next is not none
}

fn Snapshot.copy_batch(edit self, stripe: Int) {
  claim @unfinished_stripes.items().has(stripe) or is_drained(stripe)

  // The sink is given just what was collected, once. If it refuses that, the gate is told.
  claim Stripes.collect.calls.size == 1
  claim before Outlet.put(ids, bytes) {
    Outlet.put never called
      and any Stripes.collect(_, given, values) returned count {
        count <= given.size
          and count * old @record_size <= values.size
          and ids == given[..count]
          and bytes == values[..count * old @record_size]
      }
  }

  claim Stripes.collect returned 0 or Outlet.put called
  claim after Outlet.put failed _ { Gate.report_loss returned _ }

  @prefetch_batch(stripe)
  count = Stripes.collect(stripe, edit @batch_ids, edit @batch_bytes)
  if count == 0 { return }

  // The stripes take turns, so that each one's saved values are collected soon.
  if count == @batch_ids.size { @unfinished_stripes.push_back(stripe) }
  @copied += count
  Outlet.put(@batch_ids[..count], @batch_bytes[..count * @record_size]) catch e {
    Gate.report_loss(e.reason)
  }
}

// Waits for the next batch's memory with the stripe unlocked, so that no writer has to wait too.
fn Snapshot.prefetch_batch(edit self, stripe: Int) {
  prefetcher = Stripes.share_prefetcher(stripe)
  match @header.kind {
    :full => {
      (from, to) = Stripes.slots_left(stripe)
      prefetcher.fetch_range(from, min(to, from + @batch_ids.size))
    }
    :changes => {
      count = Stripes.find_needed(stripe, edit @batch_ids)
      for slot in @batch_ids[..count] { prefetcher.fetch_record(slot) }
    }
  }
}

// Copies whatever is left, and tells the sink that the snapshot is whole. It's then the base of
// later ones.
pub fn Snapshot.finish(take self) -> Summary fails SnapshotError uses Stripes, Gate, Outlet, tasks {
  // The sink is only told that it has everything once each stripe is drained, each handover has
  // ended, and nothing was lost.
  claim before Outlet.finish(summary) {
    summary.header == @header
      and is_delivered(@lease.stripes)
      and Stripes.release never called
      and every stripe in @unfinished_stripes.items() { is_drained(stripe) }
  } except [Outlet.put]

  // It becomes the base just when the sink has accepted it, and before another can begin.
  claim before Gate.mark_finished {
    Outlet.finish returned :done and Stripes.release never called
  }

  claim succeeds == (Gate.mark_finished called)
  claim succeeds == (Outlet.finish returned :done) except [Outlet.put]
  claim Gate.close(@header.number) returned _

  while @copy_some() {
    if not tasks.yield_now() { fail :canceled }
  }

  saved = @tally_at_end.saved - @tally_at_start.saved
  handed_over = @tally_at_end.handed_over - @tally_at_start.handed_over
  summary = Summary { header: @header, records: @copied + handed_over, saved, handed_over }
  finish_sink(summary)
  Gate.mark_finished()
  summary
}

// Gives up on the snapshot, as dropping it does.
pub fn Snapshot.abandon(take self) uses Stripes, Gate { _ = take self }
