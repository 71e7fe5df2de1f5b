// A program may provide several sinks. However they lie, a snapshot that finishes is whole in the
// sink that it started.

import snaptable { Header, Kind, Layout, Sink, SinkError, Snapshot, Summary, Table, Writer }

// What a sink has been given since it was last started. `records` has each id and its one byte.
data Received { header: Header? = none, records: List<(Int, u8)> = [], is_finished: Bool = false }

type Name = a | b

locked port Journal = Pages { start, put, finish, of }
type Pages { by_sink: List<Received> = Name.all.map(_ => Received {}) }

fn Pages.start(edit self, name: Name, header: Header) { @by_sink[Int(name)] = Received { header } }

fn Pages.put(edit self, name: Name, ids: [Int], bytes: [u8]) {
  for index, id in ids { @by_sink[Int(name)].records.push((id, bytes[index])) }
}

fn Pages.finish(edit self, name: Name) { @by_sink[Int(name)].is_finished = true }

fn Pages.of(self, name: Name) -> Received {
  received = @by_sink[Int(name)]
  Received { ..received, records: received.records.sorted() }
}

// A sink that only notes what it's given, and checks nothing.
data Noter { name: Name }

Noter is Sink {
  fn start(self, header: Header) -> Sink.start {
    Journal.start(@name, header)
    :done
  }

  fn put(self, ids: [Int], bytes: [u8]) { Journal.put(@name, ids, bytes) }

  fn finish(self, _summary: Summary) -> Sink.finish {
    Journal.finish(@name)
    :done
  }
}

const layout = Layout { records: 4, record_size: 1, stripes: 1, spare_bytes: 0, batch_bytes: 1 }
const all_ids = [0, 1, 2, 3]
const first_records: List<(Int, u8)> = [(0, 1), (1, 2), (2, 3), (3, 4)]

with Journal = Pages {}, Sink = Noter { name: :a }, Table = layout

fn filled_writer() -> Writer {
  var writer = Writer.new()
  writer.write(all_ids, [1, 2, 3, 4])
  writer
}

fn expect_only_in_a(summary: Summary, records: [(Int, u8)]) {
  expect Journal.of(:a) == Received { header: summary.header, records, is_finished: true }
  expect Journal.of(:b) == Received {}
}

// allow(unused-provider): the table has to leave the inner sink alone.
test "a value that's handed over with another sink nearest still reaches the snapshot's" {
  var writer = filled_writer()
  snapshot = Snapshot.begin(each(Kind.all))
  with Sink = Noter { name: :b } { writer.write([2], [9]) }
  expect_only_in_a(snapshot.finish(), first_records)
  expect writer.read(all_ids) == [1, 2, 9, 4]

  changes = Snapshot.begin(:changes).finish()
  expect changes.header.base == 1
  expect_only_in_a(changes, [(2, 9)])
}

// allow(unused-provider): the table has to leave the inner sink alone.
test "a batch that's copied with another sink nearest still reaches the snapshot's" {
  _ = filled_writer()
  var snapshot = Snapshot.begin(:full)
  with Sink = Noter { name: :b } { _ = snapshot.copy_some() }
  expect_only_in_a(snapshot.finish(), first_records)
}

// allow(unused-provider): the table has to leave the inner sink alone.
test "a sink that got none of a snapshot isn't told to finish it" {
  _ = filled_writer()
  var snapshot = Snapshot.begin(:full)
  while snapshot.copy_some() {}
  summary = with Sink = Noter { name: :b } { snapshot.finish() }
  expect_only_in_a(summary, first_records)
}

// Notes what it's given, and passes that on to the sink around it.
data Tee { name: Name }

Tee is Sink {
  fn start(self, header: Header) -> Sink.start {
    Journal.start(@name, header)
    Sink.start(header)
  }

  fn put(self, ids: [Int], bytes: [u8]) fails SinkError {
    Journal.put(@name, ids, bytes)
    Sink.put(ids, bytes)
  }

  fn finish(self, summary: Summary) -> Sink.finish {
    Journal.finish(@name)
    Sink.finish(summary)
  }
}

type Id = Int where 0 <= it < layout.records
type Step = write(Id) | begin(Kind) | copy_some | finish | abandon
type Nearest = outer | another | tee

// A program's snapshot, beside a plain account of it. `base` is the table at the last finished
// line.
type Program {
  snapshot: Snapshot? = none,
  table: List<u8> = [0, 0, 0, 0],
  at_line: List<u8> = [],
  base: List<u8> = [0, 0, 0, 0],
}

fn Program.run(edit self, step: Step) {
  match step {
    :write(id) => {
      @table[id] += 1
      var writer = Writer.new()
      writer.write([id], [@table[id]])
    }
    :begin(kind) => if @snapshot is none {
      @snapshot = Snapshot.begin(kind)
      @at_line = @table
    }
    :copy_some => if edit @snapshot is some(snapshot) { _ = snapshot.copy_some() }
    :finish => if @snapshot.take() is some(snapshot) {
      @expect_whole(snapshot.finish().header)
      @base = @at_line
    }
    :abandon => @snapshot = none
  }
}

// Some sink was started for the snapshot, and any that was has all of it and was told so.
fn Program.expect_whole(self, header: Header) {
  records = all_ids.list()
    .filter(id => header.kind is :full or @at_line[id] != @base[id])
    .map(id => (id, @at_line[id]))
  started = Name.all.map(name => Journal.of(name)).filter(received => received.header == header)
  expect not started.is_empty()
  for received in started {
    expect received == Received { header, records, is_finished: true }
  }
}

// allow(unused-provider): the table has to leave the inner sink alone.
test "a finished snapshot is whole in each sink that it started, whichever is nearest at each step" (
  steps: [(Step, Nearest); 30],
) {
  var program = Program {}
  for (step, nearest) in steps {
    match nearest {
      :outer => program.run(step)
      :another => with Sink = Noter { name: :b } { program.run(step) }
      :tee => with Sink = Tee { name: :b } { program.run(step) }
    }
  }
}
