import snaptable { Header, Kind, Layout, Sink, Snapshot, Table }
import ./helpers { Recorder, read_all, write }

const layout = Layout { records: 300, record_size: 8, stripes: 2, spare_bytes: 64 }

with Sink = Recorder {}, Table = layout

fn expect_changes(changes: [(Int, Int)]) {
  _ = Snapshot.begin(:changes).finish()
  expect Sink.numbers == Map.of_pairs(changes)
}

test "the first changes are from a table of zeros" {
  write([7, 299], [1, 2])
  header = Snapshot.begin(:changes).finish().header
  expect header == Header { number: 1, kind: :changes, base: 0, layout, table: header.table }
  expect Sink.numbers == Map.of_pairs([(7, 1), (299, 2)])
}

test "a snapshot of changes has only what changed since the last one, of either kind" {
  write([1, 2, 3], [1, 2, 3])
  _ = Snapshot.begin(each(Kind.all)).finish()
  write([2, 3, 128], [20, 3, 5])
  _ = read_all(300)
  expect_changes([(2, 20), (128, 5)])
  expect_changes([])
}

test "what's written during a snapshot goes in the next one" {
  write([1, 2], [1, 2])
  snapshot = Snapshot.begin(:changes)
  write([2, 3], [20, 30])

  // Record 3 isn't in this snapshot, so nobody needs its old value.
  expect snapshot.finish().saved == 1
  expect Sink.numbers == Map.of_pairs([(1, 1), (2, 2)])
  expect_changes([(2, 20), (3, 30)])
}

test "abandoned snapshots lose no change" {
  write([0], [9])
  _ = Snapshot.begin(:full).finish()
  for id in [1, 2] {
    write([id], [id])
    var snapshot = Snapshot.begin(each(Kind.all))
    for _ in 0..each(0..4) { _ = snapshot.copy_some() }
    write([id + 10], [id])
    snapshot.abandon()
  }

  expect Snapshot.begin(:changes).header.base == 1
  expect_changes([(1, 1), (2, 2), (11, 1), (12, 2)])
}

test "a snapshot that the sink couldn't finish loses no change" {
  write([5], [1])
  var snapshot = Snapshot.begin(:changes)
  while snapshot.copy_some() {}
  Sink.set_full(true)
  expect snapshot.finish() fails :not_delivered(_)
  Sink.set_full(false)
  expect_changes([(5, 1)])
}
