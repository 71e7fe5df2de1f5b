import sim
import snaptable { Draft, Header, Layout, Sink, SinkError, Snapshot, Summary, Table, Writer }
import tasks
import ./helpers { Recorder, in_order, is_stopped, read_all, write }

// With no spare space, every old value is handed over.
const layout = Layout { records: 3, record_size: 8, stripes: 2, spare_bytes: 0 }

with Sink = Recorder {}, Table = layout

fn expect_a_new_snapshot(numbers: [Int]) {
  _ = Snapshot.begin(:full).finish()
  expect in_order(Sink.numbers) == numbers
}

test "a sink that can't start leaves the table free for another snapshot" {
  Sink.set_full(true)
  expect Snapshot.begin(:full) fails :not_delivered("no room")
  write([1], [11])
  Sink.set_full(false)
  expect_a_new_snapshot([0, 11, 0])
}

test "a sink that refuses a writer fails the snapshot, and not the commit" {
  snapshot = Snapshot.begin(:full)
  Sink.set_full(true)
  write([0, 1], [10, 11])
  expect read_all(3) == [10, 11, 0]

  Sink.set_full(false)
  expect snapshot.finish() fails :not_delivered("no room")
  expect Sink.finish never called
  expect_a_new_snapshot([10, 11, 0])
}

test "a snapshot that lost a batch can't be finished by carrying on" {
  var snapshot = Snapshot.begin(:full)
  Sink.set_full(true)
  expect snapshot.copy_some() fails :not_delivered("no room")
  Sink.set_full(false)
  for _ in 0..each(0..4) { expect snapshot.copy_some() fails :not_delivered("no room") }
  expect snapshot.finish() fails :not_delivered("no room")
  expect Sink.finish never called
}

test "a sink that can't finish fails the snapshot" {
  var snapshot = Snapshot.begin(:full)
  while snapshot.copy_some() {}
  Sink.set_full(true)
  expect snapshot.finish() fails :not_delivered("no room")
  Sink.set_full(false)
  expect_a_new_snapshot([0, 0, 0])
}

shared port Fuse = FuseState { blow }
type FuseState { is_whole: Bool = true }

// Returns true the first time.
fn FuseState.blow(edit self) -> Bool { replace(edit @is_whole, false) }

// Panics at the first records that it's given, and passes on everything else.
type PanickingSink {}

PanickingSink is Sink {
  forward start, finish

  fn put(self, ids: [Int], bytes: [u8]) fails SinkError {
    if Fuse.blow() { panic("a bug in the sink") }
    Sink.put(ids, bytes)
  }
}

test "a writer that's stopped in a handover keeps its commit, and doesn't hang the snapshot" {
  sim.allow_panics(1)
  with Fuse = FuseState {}, Sink = PanickingSink {}, Table = layout {
    snapshot = Snapshot.begin(:full)
    expect is_stopped(() => write([0, 1], [10, 11]) catch e { panic("{e}") })
    expect snapshot.finish() fails :not_delivered(_)
    _ = Snapshot.begin(:full).finish()
  }

  expect in_order(Sink.numbers) == [10, 11, 0]
}

fn fill_and_allocate(edit draft: Draft) -> List<u8> {
  for index in 0..draft.size { draft.record(index).store_le64(0, 7) }
  List.filled(16 << 20, u8(1))
}

test "a writer that passes its memory limit with its locks held still commits, and fails the snapshot" {
  sim.allow_panics(1)
  ids: List<Int> = each([0], [0, 1])
  snapshot = Snapshot.begin(:full)
  expect tasks.isolated(limits: tasks.Limits { memory: 1 << 20 }, () => {
    var writer = Writer.new()
    writer.commit(ids, fill_and_allocate(_)).size
  }) fails tasks.StopReport(_)

  expect snapshot.finish() fails :not_delivered(_)
  expect_a_new_snapshot([7, if ids.has(1) { 7 } else { 0 }, 0])
}

test "a copier that's stopped abandons its snapshot" {
  sim.allow_panics(1)
  with Fuse = FuseState {}, Sink = PanickingSink {}, Table = layout {
    expect is_stopped(() => {
      _ = Snapshot.begin(:full).finish() catch e { panic("{e}") }
    })

    write([2], [12])
    _ = Snapshot.begin(:full).finish()
  }

  expect in_order(Sink.numbers) == [0, 0, 12]
}
