// Backs up a table of a carrier's size in the default layout, and compares the replica with a plain
// list after each snapshot. Each record has one number in all of its words.

import random { Rng }
import snaptable { Draft, Kind, Layout, Sink, Snapshot, Table, Writer }
import snaptable/replica { Backup, Replica }

const layout = Layout { records: 10_000_000, record_size: 64 }

// During a full snapshot, this many are more than the spare space can save.
const changes = 200_000

fn fill(edit draft: Draft, number: u64) {
  for at in 0..layout.record_size by 8 { draft.record(0).store_le64(at, number) }
}

fn change_some(edit writer: Writer, edit plain: [u64], edit rng: Rng) {
  for _ in 0..changes {
    id = rng.below(layout.records)
    plain[id] += 1
    writer.commit([id], fill(_, plain[id]))
  }
}

fn check_replica(expected: [u64]) {
  image = Backup.latest()
  for id, number in expected {
    record = image.record(id)
    for at in 0..layout.record_size by 8 {
      if record.load_le64(at) != number { panic("record {id} is wrong in snapshot {image.number}") }
    }
  }
}

fn back_up() {
  var writer = Writer.new(), rng = random.new(1)
  var plain = List.filled_by(layout.records, id => u64(id) << 16)
  for id, number in plain { writer.commit([id], fill(_, number)) }

  for kind in [Kind.full, :changes, :full] {
    abandoned = Snapshot.begin(kind)
    change_some(edit writer, edit plain, edit rng)
    abandoned.abandon()

    at_line = copy plain
    var snapshot = Snapshot.begin(kind)
    for _ in 0..500 { _ = snapshot.copy_some() }
    change_some(edit writer, edit plain, edit rng)
    _ = snapshot.finish()
    check_replica(at_line)
  }
}

fn main() {
  with Sink, Backup = Replica.new(layout), Table = layout { back_up() }
}
