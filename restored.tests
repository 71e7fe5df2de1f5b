// Restored tables, apart from any archive.

import sim
import ./replica { Backup, Replica }
import ./snaptable { Layout, Loader, Origin, Restored, Sink, Snapshot, Stamp, Table }
import ./tests/helpers { Recorder, decode, encode, is_stopped, read_all, write }

with Sink = Recorder {}

const layout = Layout { records: 3, record_size: 8, stripes: 2 }

// Snapshot 2, of an archive whose highest is 4.
fn restore(shape: Layout) -> Restored {
  var loader = Loader.new(shape)
  for id in 0..shape.records { loader.set(id, encode([10 + id])) }
  snapshot = Stamp { number: 2, table: 7 }
  loader.finish(Origin { archive: 1, snapshot, stored: [snapshot, Stamp { number: 4, table: 7 }] })
}

test "a restored table has its records, and none of them counts as changed" {
  records = each(0, 1, 5, 131)
  with Table = restore(Layout { records, record_size: 8, stripes: each(1, 8, 256) }) {
    expect read_all(records) == List.filled_by(records, id => 10 + id)
    summary = Snapshot.begin(:changes).finish()
    expect summary.header.number == 5 and summary.header.base == 2 and summary.records == 0
  }
}

test "a restored table keeps its base and its changes until a snapshot finishes" {
  with Table = restore(layout) {
    write([0], [20])
    Snapshot.begin(:changes).abandon()
    write([1, 2], [11, 0])
    expect Snapshot.begin(:changes).finish().header.base == 2
    expect Sink.last_finished == Map.of_pairs([(0, 20), (2, 0)])
    expect Snapshot.begin(:changes).finish().header.base == 6
  }
}

test "a new replica refuses a restored table's changes until it has had a full snapshot" {
  with Sink, Backup = Replica.new(layout), Table = restore(layout) {
    expect Snapshot.begin(:changes) fails :not_delivered(_)
    _ = Snapshot.begin(:full).finish()
    _ = Snapshot.begin(:changes).finish()
    expect decode(Backup.latest().record(2)) == [12]
  }
}

fn lend_twice() {
  var restored = restore(layout)
  for number in [20, 30] {
    with Table = edit restored {
      write([0], [number])
      _ = Snapshot.begin(:changes).finish()
    }
  }
}

test "a restored table takes no snapshot in a second block" {
  sim.allow_panics(1)
  expect is_stopped(() => lend_twice() catch _ {})
  expect Sink.start.calls.size == 1
}
