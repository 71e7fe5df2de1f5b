// Code sees only the nearest table, but nothing stops it from using a Writer or a Snapshot that was
// made in another. That mistake mustn't spoil a table or a snapshot.

import sim
import snaptable { Layout, Sink, Snapshot, Table, Writer }
import ./helpers { Recorder, encode, is_stopped, read_all, write }

const layout = Layout { records: 8, record_size: 8, stripes: 4 }

with Sink = Recorder {}

fn writer_of(other: Layout) -> Writer {
  with Table = other { Writer.new() }
}

test "another table's writer can't overwrite a record that it didn't name" with Table = layout {
  sim.allow_panics(1)
  write([0], [10])
  _ = is_stopped(() => {
    var writer = writer_of(Layout { ..layout, stripes: 2 })
    writer.write([2], encode([12])) catch _ {}
  })

  expect read_all(3) == [10, 0, 0]
}

fn finish_in_another_table() {
  with Table = layout {
    outer = Snapshot.begin(:full)
    with Table = layout {
      _inner = Snapshot.begin(:full)
      _ = outer.finish()
    }
  }
}

test "a snapshot can't be finished with another table's records" {
  sim.allow_panics(1)
  expect is_stopped(() => finish_in_another_table() catch _ {})
  expect Sink.put never called and Sink.finish never called
}
