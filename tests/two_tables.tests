// Code sees only the nearest table, but nothing stops it from using a Writer or a Snapshot that was
// made in another. That mistake mustn't spoil a table or a snapshot.

import sim
import snaptable { Layout, Sink, Snapshot, Table, Writer }
import ./helpers { Recorder, encode, is_stopped, read_all, write }

const layout = Layout { records: 8, record_size: 8, stripes: 4 }

with Sink = Recorder {}

fn writer_of(other: Layout) -> Writer {
  with Table = other { Writer.new() }
}

test "another table's writer can't overwrite a record that it didn't name" with Table = layout {
  sim.allow_panics(1)
  write([0], [10])
  _ = is_stopped(() => {
    var writer = writer_of(Layout { ..layout, stripes: 2 })
    writer.write([2], encode([12])) catch _ {}
  })

  expect read_all(3) == [10, 0, 0]
}

type Id = Int where 0 <= it < 12
type Exponent = Int where 0 <= it <= 4

test "any table's writer either writes just the records that it names, or stops with none written" (
  first: Id,
  second: Id,
  stripes: Exponent,
  is_wider: Bool,
) with Table = layout {
  sim.allow_panics(1)
  ids: List<Int> = if first == second { [first] } else { [first, second] }
  words = if is_wider { 2 } else { 1 }
  is_written = not is_stopped(() => {
    var writer = writer_of(Layout { records: 12, record_size: 8 * words, stripes: 1 << stripes })
    writer.write(ids, encode(List.filled(ids.size * words, 1))) catch _ {}
  })

  expect read_all(layout.records)
    == List.filled_by(layout.records, id => Int(is_written and ids.has(id)))
}

type Step = copy_some | finish | abandon

fn step_in_another_table(step: Step, has_own_snapshot: Bool) {
  with Table = layout {
    var outer = Snapshot.begin(:full)
    with Table = layout {
      _inner = if has_own_snapshot { some(Snapshot.begin(:full)) } else { none }
      match step {
        :copy_some => _ = outer.copy_some()
        :finish => _ = outer.finish()
        :abandon => outer.abandon()
      }
    }
  }
}

test "a snapshot stops at any step in another table, before the sink gets a record" {
  sim.allow_panics(1)
  (step, has_own_snapshot) = (each(Step.all), each(true, false))
  expect is_stopped(() => step_in_another_table(step, has_own_snapshot) catch _ {})
  expect Sink.put never called and Sink.finish never called
}
