import snaptable { Header, Kind, Layout, Sink, SinkError, Snapshot, Summary, Table, Writer }
import snaptable/replica { Backup, Image, Replica }
import ./helpers { decode, read_all, write }

const layout = Layout { records: 3, record_size: 8, stripes: 2, spare_bytes: 0 }

// How a snapshot gets to the replica, if it does. A sink with several destinations might do any.
// - `careless`: it carries on if the replica won't start.
// - `late_failure`: it fails after the replica has finished.
type Route = direct | careless | late_failure | elsewhere

shared port Routing = Switch { set, route }
type Switch { current: Route = :direct }

fn Switch.set(edit self, route: Route) { @current = route }

fn Switch.route(self) -> Route { @current }

// Stands in front of the replica, and sends each call by the current route.
type Router {}

Router is Sink {
  fn start(self, header: Header) -> Sink.start {
    if Routing.route() is :elsewhere { return :done }
    answer = Sink.start(header)
    if Routing.route() is :careless { :done } else { answer }
  }

  fn put(self, ids: [Int], bytes: [u8]) fails SinkError {
    if Routing.route() is not :elsewhere { Sink.put(ids, bytes) }
  }

  fn finish(self, summary: Summary) -> Sink.finish {
    if Routing.route() is :elsewhere { return :done }
    answer = Sink.finish(summary)
    if answer is :done and Routing.route() is :late_failure { :refused("too late") } else { answer }
  }
}

with Routing = Switch {}, Sink, Backup = Replica.new(layout), Table = layout

fn send(kind: Kind, route: Route) -> Summary {
  Routing.set(route)
  Snapshot.begin(kind).finish()
}

fn numbers(image: Image) -> List<Int> {
  List.filled_by(image.records, id => decode(image.record(id))[0])
}

test "a replica follows the table through snapshots of either kind" {
  expect Backup.latest().number == 0 and numbers(Backup.latest()) == [0, 0, 0]
  write([0, 1], [10, 11])
  _ = Snapshot.begin(each(Kind.all)).finish()
  first = Backup.latest()

  write([1, 2], [0, 22])
  second = Snapshot.begin(each(Kind.all))
  write([2], [32])
  _ = second.finish()
  expect Backup.latest().number == 2 and numbers(Backup.latest()) == [10, 0, 22]
  expect first.number == 1 and numbers(first) == [10, 11, 0]
}

test "an abandoned snapshot leaves the replica as it was" {
  write([0, 1], [10, 11])
  var snapshot = Snapshot.begin(:full)
  while snapshot.copy_some() {}
  snapshot.abandon()
  expect numbers(Backup.latest()) == [0, 0, 0]

  write([0], [20])
  _ = Snapshot.begin(:changes).finish()
  expect numbers(Backup.latest()) == [20, 11, 0]
}

test "a replica that missed a snapshot refuses changes until it has had a full one" {
  with Sink = Router {}, Table = layout {
    write([0], [10])
    _ = send(:changes, :elsewhere)
    Routing.set(:direct)
    expect Snapshot.begin(:changes) fails :not_delivered(
      "changes since snapshot 1 don't apply to snapshot 0"
    )

    _ = Snapshot.begin(:full).finish()
    write([1], [11])
    _ = Snapshot.begin(:changes).finish()
    expect numbers(Backup.latest()) == [10, 11, 0]
  }
}

test "a replica refuses another table's changes, however often they're tried" {
  write([0], [10])
  _ = Snapshot.begin(:full).finish()
  with Table = layout {
    write([1], [21])
    for _ in 0..3 { expect Snapshot.begin(:changes) fails :not_delivered(_) }

    _ = Snapshot.begin(:full).finish()
    write([2], [22])
    _ = Snapshot.begin(:changes).finish()
    expect numbers(Backup.latest()) == [0, 21, 22]
  }
}

test "a replica that refused to start some changes doesn't finish them" {
  with Sink = Router {}, Table = layout {
    write([0], [10])
    _ = send(:changes, :elsewhere)
    write([1], [11])
    expect send(:changes, :careless) fails :not_delivered(_)
    expect Backup.latest().number == 0 and numbers(Backup.latest()) == [0, 0, 0]
  }
}

test "a replica that's ahead of the base takes the next changes" {
  with Sink = Router {}, Table = layout {
    write([0, 1], [10, 11])
    expect send(each(Kind.all), :late_failure) fails :not_delivered("too late")

    // Record 0 goes back to what it was at the base, which the replica no longer has.
    write([0, 2], [0, 22])
    expect send(:changes, :direct).header.base == 0
    expect numbers(Backup.latest()) == [0, 11, 22]
  }
}

test "a replica notices that a writer's value was sent elsewhere" {
  with Sink = Router {}, Table = layout {
    snapshot = Snapshot.begin(:full)
    Routing.set(:elsewhere)
    write([0], [10])
    Routing.set(:direct)
    expect snapshot.finish() fails :not_delivered("the replica got 2 records, and not 3")
  }
}

test "a replica refuses a table of another shape" {
  (records, record_size) = each((2, 8), (4, 8), (3, 4))
  with Table = Layout { records, record_size } {
    expect Snapshot.begin(:full) fails :not_delivered("the replica has another layout")
  }

  expect Backup.latest().number == 0
}

data Round { id: Int where 0 <= it < layout.records, kind: Kind, route: Route }

// Returns whether the replica accepted the snapshot.
fn is_taken(kind: Kind, route: Route) -> Bool {
  _ = send(kind, route) catch :not_delivered(reason) { return reason == "too late" }
  route is not :elsewhere
}

test "a replica is always a copy of one table at one line, whichever snapshots reach it" (
  tables: [[Round; 4]; 3],
) {
  var expected = List.filled(layout.records, 0), number = 0
  for rounds in tables {
    with Sink = Router {}, Table = layout {
      var is_up_to_date = Backup.latest().number == 0
      for round in rounds {
        number += 1
        write([round.id], [number])
        is_accepted = is_taken(round.kind, round.route)
        expect is_accepted
          == (round.route is not :elsewhere and (round.kind is :full or is_up_to_date))

        is_up_to_date = is_accepted
        if is_accepted { expected = read_all(layout.records) }
        expect numbers(Backup.latest()) == expected
      }
    }
  }
}

// Has a new replica take a table's first changes, which are a 7 in record 1 if `is_written`.
// Returns how many records that had, or none if it failed, and the replica's image.
fn first_changes(table: Layout, replica: Layout, is_written: Bool) -> (Int?, Frozen<Image>) {
  with Sink, Backup = Replica.new(replica), Table = table {
    var writer = Writer.new()
    if is_written { writer.write([1], [7]) }
    summary = Snapshot.begin(:changes).finish() catch :not_delivered(_) {
      return (none, Backup.latest())
    }

    (summary.records, Backup.latest())
  }
}

fn bytes_of(image: Image) -> List<u8> {
  List.filled_by(image.records, id => copy image.record(id)).flatten()
}

test "a new replica refuses changes from a table with another count or size of records" {
  (in_table, in_replica, record_size) = each((8, 4, 1), (4, 8, 1), (4, 4, 2))
  (count, image) = first_changes(
    Layout { records: in_table, record_size: 1 },
    Layout { records: in_replica, record_size },
    is_written: record_size == 1,
  )

  expect count is none and image.number == 0 and bytes_of(image).all(byte => byte == 0)
}

test "a new replica takes changes from a table with other stripes" {
  table = Layout { records: 8, record_size: 1, stripes: 4 }
  (count, image) = first_changes(table, Layout { ..table, stripes: 1 }, is_written: true)
  expect count == 1 and bytes_of(image) == [0, 7, 0, 0, 0, 0, 0, 0]
}

// The ranges are small, so that two shapes often agree.
data Shape {
  records: Int where 0 <= it <= 2,
  record_size: Int where 1 <= it <= 2,
  stripe_shift: Int where 0 <= it <= 2,
  spare_bytes: u8,
  batch_bytes: u8,
}

fn Shape.layout(self) -> Layout {
  Layout {
    records: @records,
    record_size: @record_size,
    stripes: 1 << @stripe_shift,
    spare_bytes: Int(@spare_bytes),
    batch_bytes: Int(@batch_bytes),
  }
}

data Visit { shape: Shape, changed: u8, kind: Kind, is_careless: Bool }

test "a replica takes a snapshot just if its table has the same count and size of records" (
  own: Shape,
  visits: [Visit; 4],
) {
  with Sink, Backup = Replica.new(own.layout()) {
    var expected = List.filled(own.records * own.record_size, u8(0)), number = 0
    for visit in visits {
      shape = visit.shape
      with Sink = Router {}, Table = shape.layout() {
        var writer = Writer.new()
        for id in 0..min(shape.records, Int(visit.changed % 3)) {
          writer.write([id], List.filled(shape.record_size, visit.changed))
        }

        fits = shape.records == own.records and shape.record_size == own.record_size
        is_accepted = is_taken(visit.kind, if visit.is_careless { :careless } else { :direct })
        expect is_accepted == (fits and (visit.kind is :full or number == 0))

        if is_accepted {
          (expected, number) = (writer.read(List.filled_by(shape.records, id => id)), 1)
        }

        expect Backup.latest().number == number and bytes_of(Backup.latest()) == expected
      }
    }
  }
}

test "a replica doesn't finish a mix of two tables' snapshots" {
  pair = Layout { records: 2, record_size: 8, stripes: 1, batch_bytes: 8 }
  with Sink, Backup = Replica.new(pair), Table = pair {
    write([0, 1], [10, 11])
    var outer = Snapshot.begin(:full)
    _ = outer.copy_some()
    with Table = pair {
      write([0, 1], [20, 21])
      var inner = Snapshot.begin(:full)
      _ = inner.copy_some()
    }

    expect outer.finish() fails :not_delivered(_)
    expect Backup.latest().number == 0 and numbers(Backup.latest()) == [0, 0]
  }
}
