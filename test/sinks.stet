// Sinks that an importer might write, which call another sink or another table. The code that's
// handed to a trusted package owes its claims, so a claim that forgot these would stop them
// building.

import snaptable { Header, Layout, Sink, SinkError, Snapshot, Summary, Table, Writer }
import snaptable/replica { Backup, Replica }

const layout = Layout { records: 3, record_size: 1, stripes: 2, spare_bytes: 0 }

// Has the sink around it take each batch as a small snapshot of its own.
type Relay { number: Int = 0 }

fn Relay.send(edit self, ids: [Int], bytes: [u8]) {
  header = Header { number: @number + 1, kind: :changes, base: @number, layout }
  Sink.start(header)
  Sink.put(ids, bytes)
  Sink.finish(Summary { header, records: ids.size, saved: 0, handed_over: 0 })
  @number = header.number
}

Relay is Sink {
  fn start(edit self, _header: Header) fails SinkError { @send([], []) }

  fn put(edit self, ids: [Int], bytes: [u8]) fails SinkError { @send(ids, bytes) }

  fn finish(edit self, _summary: Summary) fails SinkError { @send([], []) }
}

// Writes each batch to the table around it.
type Mirror {}

fn write(ids: [Int], bytes: [u8]) {
  var writer = Writer.new()
  writer.write(ids, bytes) catch e { fail SinkError { reason: "{e}" } }
}

Mirror is Sink {
  fn start(self, _header: Header) fails SinkError { write([0, 1, 2], [0, 0, 0]) }

  fn put(self, ids: [Int], bytes: [u8]) fails SinkError { write(ids, bytes) }

  fn finish(self, _summary: Summary) fails SinkError { write([], []) }
}

// Both the copier and a writer call the sink.
fn back_up_a_table() {
  with Table = layout {
    write([0, 1, 2], [10, 11, 12])
    snapshot = Snapshot.begin(:full)
    write([1], [21])
    _ = snapshot.finish()
  }
}

fn check_replica() {
  image = Backup.latest()
  for id in 0..layout.records {
    if image.record(id) != [u8(10 + id)] { panic("record {id} is wrong") }
  }
}

fn main() {
  with Sink, Backup = Replica.new(layout) {
    with Sink = Relay {} { back_up_a_table() }
    check_replica()
  }

  with Sink, Backup = Replica.new(layout), Table = layout {
    with Sink = Mirror {} { back_up_a_table() }
    _ = Snapshot.begin(:full).finish()
    check_replica()
  }
}
