// Changes a whole table in one transaction, during a snapshot, at sizes where work that grows with
// the square of a transaction would never end.

import snaptable { Draft, Layout, Sink, Snapshot, Table, Writer }
import snaptable/replica { Backup, Replica }

fn fill(edit draft: Draft, byte: u8) {
  for index in 0..draft.size { draft.record(index).fill(byte) }
}

fn run(layout: Layout) {
  with Sink, Backup = Replica.new(layout), Table = layout {
    var writer = Writer.new()
    ids = List.filled_by(layout.records, id => id)
    writer.commit(ids, fill(_, 1))
    snapshot = Snapshot.begin(:full)
    writer.commit(ids, fill(_, 2))
    summary = snapshot.finish()

    image = Backup.latest()
    if ids.any(id => image.record(id).any(byte => byte != 1)) { panic("the snapshot is wrong") }
    if writer.read(ids).any(byte => byte != 2) { panic("the table is wrong") }
    if summary.saved * layout.record_size > layout.spare_bytes { panic("too much was saved") }
  }
}

fn main() {
  run(Layout { records: 2_000_000, record_size: 16 })
  run(Layout { records: 40, record_size: 1 << 20 })
}
