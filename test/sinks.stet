// Sinks that an importer might write, which call another sink or another table. The code that's
// handed to a trusted package owes its claims, so a claim that forgot these would stop them
// building.

import snaptable { Header, Layout, Sink, SinkError, Snapshot, Summary, Table, Writer }
import snaptable/replica { Backup, Replica }

const layout = Layout { records: 3, record_size: 1, stripes: 2, spare_bytes: 0 }

// Has the sink around it take an empty snapshot of changes before each real one, and another after.
type Relay { number: Int = 0 }

fn Relay.next_header(self) -> Header {
  Header { number: @number + 1, kind: :changes, base: @number, layout }
}

// allow(failure-dropped): any other answer fails the script.
fn Relay.start_next(self) {
  :done = Sink.start(@next_header()) else panic("the outer sink didn't start")
}

// allow(failure-dropped): any other answer fails the script.
fn Relay.finish_next(edit self, records: Int) {
  summary = Summary { header: @next_header(), records, saved: 0, handed_over: 0 }
  :done = Sink.finish(summary) else panic("the outer sink didn't finish")
  @number += 1
}

Relay is Sink {
  forward put

  fn start(edit self, _header: Header) -> Sink.start {
    @start_next()
    @finish_next(0)
    @start_next()
    :done
  }

  fn finish(edit self, summary: Summary) -> Sink.finish {
    @finish_next(summary.records)
    @start_next()
    @finish_next(0)
    :done
  }
}

// Writes each batch to the table around it.
type Mirror {}

fn write(ids: [Int], bytes: [u8]) {
  var writer = Writer.new()
  writer.write(ids, bytes) catch e { fail SinkError { reason: "{e}" } }
}

Mirror is Sink {
  fn start(self, _header: Header) -> Sink.start {
    write([0, 1, 2], [0, 0, 0]) catch e { return :refused(e.reason) }
    :done
  }

  fn put(self, ids: [Int], bytes: [u8]) fails SinkError { write(ids, bytes) }

  fn finish(self, _summary: Summary) -> Sink.finish {
    write([], []) catch e { return :refused(e.reason) }
    :done
  }
}

// Both the copier and a writer call the sink.
fn back_up_a_table() {
  with Table = layout {
    write([0, 1, 2], [10, 11, 12])
    snapshot = Snapshot.begin(:full)
    write([1], [21])
    _ = snapshot.finish()
  }
}

fn check_replica() {
  image = Backup.latest()
  for id in 0..layout.records {
    if image.record(id) != [u8(10 + id)] { panic("record {id} is wrong") }
  }
}

fn main() {
  with Sink, Backup = Replica.new(layout) {
    with Sink = Relay {} { back_up_a_table() }
    check_replica()
  }

  with Sink, Backup = Replica.new(layout), Table = layout {
    with Sink = Mirror {} { back_up_a_table() }
    _ = Snapshot.begin(:full).finish()
    check_replica()
  }
}
