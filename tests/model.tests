// Compares the package with a plain version, which copies the whole table at each dividing line.

import snaptable { Kind, Layout, Sink, Snapshot, Summary, Table }
import ./helpers { Recorder, read_all, write }

const records = 7

type Id = Int where 0 <= it < records
type Number = Int where 0 <= it <= 2  // With so few, a write often leaves a record as it was.
type Step = write(Id, Id, Number) | begin(Kind) | copy_some | finish | abandon
type Room = Int where 0 <= it <= 3

// `needed` is the part of `expected` that no writer has changed, and that the sink may still lack.
data Running { expected: Map<Int, Int>, changed: Set<Int>, needed: Set<Int>, preserved: Int = 0 }

data Model {
  table: List<Int> = List.filled(records, 0),
  changed: Set<Int> = Set(),  // Since the line of the last snapshot that finished.
  running: Running? = none,
}

fn Model.begin(edit self, kind: Kind) {
  var expected = Map<Int, Int>()
  for id, number in @table {
    if kind is :full or @changed.has(id) { expected[id] = number }
  }

  @running = Running { expected, changed: Set(), needed: Set.of(expected.keys()) }
}

fn Model.write(edit self, id: Int, number: Int, delivered: Map<Int, Int>) {
  if @table[id] == number { return }
  @table[id] = number
  @changed.add(id)
  edit running = @running else return
  running.changed.add(id)
  if running.needed.has(id) and not delivered.has(id) { running.preserved += 1 }
  running.needed.swap_remove(id)
}

fn Model.finish(edit self, summary: Summary, delivered: Map<Int, Int>) {
  running = @running.take() else panic("no snapshot is running")
  expect delivered == running.expected
  expect summary.saved + summary.handed_over == running.preserved
  @changed = running.changed
}

// How many old values writers have kept that the sink hasn't had yet.
fn Model.waiting(self, delivered: Map<Int, Int>) -> Int {
  running = @running else return 0
  running.expected.count((id, _) => not running.needed.has(id) and not delivered.has(id))
}

test "any steps give the plain version's snapshots, within the spare space" (
  steps: List<Step>,
  room: Room,
) {
  stripes = each(1, 2, 8)
  layout = Layout { records, record_size: 8, stripes, spare_bytes: room * 16, batch_bytes: 16 }
  with Sink = Recorder {}, Table = layout {
    var model = Model {}, current: Snapshot? = none
    for step in steps + [Step.finish, :begin(:changes), :finish] {
      match step {
        :write(first, second, number) => {
          ids: List<Int> = if first == second { [first] } else { [first, second] }
          for id in ids { model.write(id, number, Sink.numbers) }
          write(ids, List.filled(ids.size, Int(number)))
        }
        :begin(kind) => if current is none {
          model.begin(kind)
          current = Snapshot.begin(kind)
        }
        :copy_some => if edit current is some(snapshot) { _ = snapshot.copy_some() }
        :finish => if current.take() is some(snapshot) {
          summary = snapshot.finish()
          model.finish(summary, Sink.numbers)
        }
        :abandon => {
          model.running = none
          current = none
        }
      }

      expect read_all(records) == model.table
      expect model.waiting(Sink.numbers) <= room
    }
  }
}
