// Restores a table, serves for a moment and backs it up. Each run adds to the last one's count.

import cores
import io
import snaptable { Draft, Layout, Sink, Snapshot, Table, Writer }
import snaptable/archive { Archive }

fn add_one(edit draft: Draft) {
  draft.record(0).store_le64(0, draft.record(0).load_le64(0) + 1)
}

fn serve(archive: Archive) {
  cores.each(4, core => {
    if core == 0 {
      _ = Snapshot.begin(:full).finish()
    } else {
      var writer = Writer.new()
      for _ in 0..100_000 { writer.commit([7], add_one(_)) }
    }
  })

  number = Snapshot.begin(:changes).finish().header.number
  var reader = Writer.new()
  Console.print("Snapshot {number} has a count of {reader.read([7]).load_le64(0)}.")

  // This keeps two runs' snapshots.
  for removed in archive.trim(4) { Console.print("Trimmed snapshot {removed}.") }
}

fn main() {
  io.make_folders("backups")
  archive = Archive.new("backups")

  // Only an empty archive starts from zeros. Any other failure ends the program.
  restored = archive.restore() catch :empty {
    with Sink = archive, Table = Layout { records: 1_000, record_size: 64 } { serve(archive) }
    return
  }

  with Sink = archive, Table = take restored { serve(archive) }
}
