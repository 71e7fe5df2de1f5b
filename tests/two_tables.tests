// Code sees only the nearest table, but nothing stops it from using a Writer or a Snapshot that was
// made in another. That mistake mustn't spoil a table or a snapshot.

import sim
import snaptable { Draft, Layout, Sink, Snapshot, Table, Writer }
import snaptable/replica { Backup, Replica }
import ./helpers { Recorder, encode, is_stopped, read_all, write }

const layout = Layout { records: 8, record_size: 8, stripes: 4 }

with Sink = Recorder {}

fn writer_of(other: Layout) -> Writer {
  with Table = other { Writer.new() }
}

test "another table's writer can't overwrite a record that it didn't name" with Table = layout {
  sim.allow_panics(1)
  write([0], [10])
  _ = is_stopped(() => {
    var writer = writer_of(Layout { ..layout, stripes: 2 })
    writer.write([2], encode([12])) catch _ {}
  })

  expect read_all(3) == [10, 0, 0]
}

test "a table's writer can't read a larger table that's made in its block" {
  sim.allow_panics(1)
  with Table = Layout { records: 1_000, record_size: 1 } {
    var old_writer = Writer.new()
    for id in 0..1_000 { old_writer.write([id], [7]) }
    with Table = Layout { records: 2_000, record_size: 1 } {
      expect is_stopped(() => {
        var writer = copy old_writer
        _ = writer.read([0]) catch _ {}
      })
    }
  }
}

fn fill_with_nines(edit draft: Draft) {
  for index in 0..draft.size { draft.record(index)[0] = 9 }
}

test "a writer can't change another table with the same layout" {
  sim.allow_panics(1)
  (same, is_commit) = (Layout { records: 4, record_size: 1 }, each(false, true))
  with Sink, Backup = Replica.new(same), Table = same {
    var outer = Writer.new()
    outer.write([2], [5])
    with Table = same {
      expect is_stopped(() => {
        var writer = copy outer
        (if is_commit {
          writer.commit([1, 2], fill_with_nines(_))
        } else {
          writer.write([2], [9])
        }) catch _ {}
      })

      var inner = Writer.new()
      expect_still_usable(edit inner, [0, 0, 0, 0])
    }

    expect_still_usable(edit outer, [0, 0, 5, 0])
  }
}

fn expect_still_usable(edit writer: Writer, bytes: [u8]) {
  expect writer.read([0, 1, 2, 3]) == bytes
  writer.write([0], [1])
  _ = Snapshot.begin(:full).finish()
  image = Backup.latest()
  expect List.filled_by(4, id => image.record(id)[0]) == [u8(1)] + bytes[1..]
}

type Id = Int where 0 <= it < 12
type Exponent = Int where 0 <= it <= 4
type Call = read | write | commit

// What a table has been through. One that's `new` hasn't had a writer or a snapshot.
type History = new | written | snapshotted | in_snapshot

fn live_through(history: History) -> Snapshot? {
  if history is :written { _ = Writer.new() }
  if history is :snapshotted { _ = Snapshot.begin(:changes).finish() }
  if history is :in_snapshot { Snapshot.begin(:changes) } else { none }
}

// A panic with locks held ends the process, so it fails a test that allows other panics.
fn must_not_run(edit _draft: Draft) { panic("the change ran") }

fn call(edit writer: Writer, which: Call, ids: [Int]) {
  match which {
    :read => _ = writer.read(ids)
    :write => writer.write(ids, List.filled(ids.size * writer.record_size(), u8(1)))
    :commit => writer.commit(ids, must_not_run(_))
  }
}

fn is_all_zeros(shape: Layout) -> Bool {
  var writer = Writer.new()
  writer.read(List.filled_by(shape.records, id => id)).all(byte => byte == 0)
}

test "any call of a writer in another table stops, and changes neither" (
  which: Call,
  first: Id,
  others: List<Id>,
  stripes: Exponent?,
  is_wider: Bool,
  histories: (History, History),
) {
  sim.allow_panics(1)
  var ids: List<Int> = [first]
  for id in others.first_items(3) { ids.push_unique(id) }

  // With no `stripes`, the two layouts are equal.
  own = Layout { records: 12, record_size: if is_wider { 16 } else { 8 }, stripes: 4 }
  other = if stripes is some(shift) { Layout { ..layout, stripes: 1 << shift } } else { own }
  with Table = own {
    _own_snapshot = live_through(histories.0)
    made = Writer.new()
    with Sink = Recorder {}, Table = other {
      _other_snapshot = live_through(histories.1)
      expect is_stopped(() => {
        var writer = copy made
        call(edit writer, which, ids) catch _ {}
      })

      expect is_all_zeros(other)
    }

    expect is_all_zeros(own)
  }
}

test "a transaction that locks the whole table stops in another too" {
  sim.allow_panics(1)
  wide = Layout { records: 256, record_size: 1, stripes: 256 }
  expect is_stopped(() => {
    var writer = writer_of(wide)
    with Table = wide {
      call(edit writer, :commit, List.filled_by(256, id => id)) catch _ {}
    }
  })
}

type Step = copy_some | finish | abandon

fn step_in_another_table(step: Step, has_own_snapshot: Bool) {
  with Table = layout {
    var outer = Snapshot.begin(:full)
    with Table = layout {
      _inner = if has_own_snapshot { some(Snapshot.begin(:full)) } else { none }
      match step {
        :copy_some => _ = outer.copy_some()
        :finish => _ = outer.finish()
        :abandon => outer.abandon()
      }
    }
  }
}

test "a snapshot stops at any step in another table, before the sink gets a record" {
  sim.allow_panics(1)
  (step, has_own_snapshot) = (each(Step.all), each(true, false))
  expect is_stopped(() => step_in_another_table(step, has_own_snapshot) catch _ {})
  expect Sink.put never called and Sink.finish never called
}
