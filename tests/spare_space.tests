import snaptable { Layout, Sink, Snapshot, Table }
import ./helpers { Recorder, in_order, read_all, write }

with Sink = Recorder {}

// There's room to save two records, and the copier reads two at a time.
with Table = Layout { records: 6, record_size: 8, stripes: 1, spare_bytes: 32, batch_bytes: 16 }

fn begin() -> Snapshot {
  write([0, 1, 2, 3, 4, 5], [10, 11, 12, 13, 14, 15])
  Snapshot.begin(:full)
}

test "only the first writer saves a record" {
  snapshot = begin()
  for number in [20, 14, 30] { write([4], [number]) }
  summary = snapshot.finish()
  expect summary.saved == 1 and summary.handed_over == 0
  expect Sink.numbers.get(4) == 14
}

test "a record isn't saved if the copier has it, or if it's only read or given the same value" {
  var snapshot = begin()
  _ = snapshot.copy_some()
  write([0, 1, 2], [20, 21, 12])
  _ = read_all(6)
  summary = snapshot.finish()
  expect summary.saved == 0 and summary.handed_over == 0
}

test "once the spare space is full, writers hand old values over without the copier" {
  snapshot = begin()
  write([5, 4], [25, 24])
  expect Sink.numbers.is_empty()

  write([4, 1, 5, 3], [34, 31, 35, 33])
  write([1], [41])
  expect Sink.numbers == Map.of_pairs([(1, 11), (3, 13)])

  summary = snapshot.finish()
  expect summary.saved == 2 and summary.handed_over == 2
  expect in_order(Sink.numbers) == [10, 11, 12, 13, 14, 15]
  expect read_all(6) == [10, 41, 12, 33, 34, 35]
}

test "the copier frees spare space before it reads on" {
  var snapshot = begin()
  write([5, 4], [25, 24])
  _ = snapshot.copy_some()
  write([3, 2], [23, 22])
  summary = snapshot.finish()
  expect summary.saved == 4 and summary.handed_over == 0
}

test "a table with no spare space still has exact snapshots" {
  with Table = Layout { records: 6, record_size: 8, spare_bytes: 0 } {
    snapshot = begin()
    write([0, 1, 2, 3, 4, 5], [20, 21, 22, 23, 24, 25])
    expect snapshot.finish().handed_over == 6
    expect in_order(Sink.numbers) == [10, 11, 12, 13, 14, 15]
  }
}

test "an abandoned snapshot gives its spare space back, and needs nothing more saved" {
  abandoned = begin()
  write([0, 1, 2], [20, 21, 22])
  abandoned.abandon()
  write([3, 4, 5], [23, 24, 25])
  expect Sink.put.calls.size == 1

  snapshot = begin()
  write([0, 1], [30, 31])
  summary = snapshot.finish()
  expect summary.saved == 2 and summary.handed_over == 0
}
