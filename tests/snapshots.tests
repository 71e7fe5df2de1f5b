import snaptable { Header, Layout, Sink, Snapshot, Summary, Table }
import tasks
import ./helpers { Recorder, in_order, read_all, write }

// The copier reads two records at a time: 0 and 2 first, and then 1 and 3.
with Sink = Recorder {}, Table = Layout { records: 6, record_size: 8, stripes: 2, batch_bytes: 16 }

const ids = [0, 1, 2, 3, 4, 5]

test "a snapshot of a quiet table has every record, whatever the layout" {
  records = each(0, 1, 5, 64, 131, 600)
  (stripes, batch_bytes) = (each(1, 8, 512), each(0, 512))
  with Table = Layout { records, record_size: 8, stripes, batch_bytes } {
    for id in 0..records { write([id], [id + 100]) }
    expect Snapshot.begin(:full).finish().records == records
    expect in_order(Sink.numbers) == read_all(records)
  }
}

test "a snapshot leaves out what's written after its line, wherever the copier has got to" {
  write(ids, [10, 11, 12, 13, 14, 15])
  var snapshot = Snapshot.begin(:full)
  for _ in 0..each(0..6) { _ = snapshot.copy_some() }
  write([0, 5], [20, 25])
  write([5, 3, 4], [35, 33, 34])
  _ = snapshot.finish()
  expect in_order(Sink.numbers) == [10, 11, 12, 13, 14, 15]
  expect read_all(6) == [20, 11, 12, 33, 34, 35]
}

test "one snapshot runs at a time" {
  first = Snapshot.begin(:full)
  expect Snapshot.begin(:full) fails :busy
  expect first.finish().header.number == 1
  expect Snapshot.begin(:full).finish().header.number == 2
}

test "abandoning a snapshot leaves the table alone, and leaves nothing in the next one" {
  write(ids, [10, 11, 12, 13, 14, 15])
  var snapshot = Snapshot.begin(:full)
  for _ in 0..each(0..6) { _ = snapshot.copy_some() }
  write([0, 5], [20, 25])
  snapshot.abandon()
  expect Sink.finish never called
  expect read_all(6) == [20, 11, 12, 13, 14, 25]

  write([1], [21])
  _ = Snapshot.begin(:full).finish()
  expect in_order(Sink.numbers) == [20, 21, 12, 13, 14, 25]
}

test "a snapshot that's canceled is abandoned" {
  _ = tasks.within(1ms, () => {
    snapshot = Snapshot.begin(:full)
    _ = tasks.sleep(1s)
    expect snapshot.finish() fails :canceled
  })

  expect Sink.finish never called
  expect Snapshot.begin(:full).finish().records == 6
}

test "a snapshot with nothing left to copy or to wait for finishes after a cancel" {
  _ = tasks.within(1ms, () => {
    _ = tasks.sleep(1s)
    var snapshot = Snapshot.begin(:full)
    while snapshot.copy_some() {}
    expect snapshot.finish().records == 6
  })
}

// Waits before it starts or finishes, as a sink on a disk does.
data SlowSink { to_start: Duration = 0s, to_finish: Duration = 0s }

SlowSink is Sink {
  forward put

  fn start(self, header: Header) -> Sink.start {
    if tasks.sleep(@to_start) is :woke { Sink.start(header) } else { :canceled }
  }

  fn finish(self, summary: Summary) -> Sink.finish {
    if tasks.sleep(@to_finish) is :woke { Sink.finish(summary) } else { :canceled }
  }
}

const single = Layout { records: 1, record_size: 8, stripes: 1 }

test "a task on the copier's own thread commits while the sink waits" {
  start = Clock.monotonic()
  with Sink = SlowSink { to_finish: 1m }, Table = single {
    _ = tasks.all(
      () => Snapshot.begin(:full).finish(),
      () => {
        _ = tasks.sleep(1s)
        write([0], [7])
        expect Clock.monotonic() - start < 1m
      },
    )
  }

  expect in_order(Sink.last_finished) == [0]
}

test "a snapshot that runs out of time in its sink doesn't become the base" {
  with Sink = each(SlowSink { to_start: 1m }, SlowSink { to_finish: 1m }), Table = single {
    write([0], [7])
    expect tasks.limit_waits(1s, () => Snapshot.begin(:changes).finish()) fails :canceled
    summary = Snapshot.begin(:changes).finish()
    expect summary.header.base == 0 and summary.records == 1
  }
}
