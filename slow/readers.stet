// One of the programs that slow/readers.py runs on the archive in FOLDER.

import settings
import snaptable { Layout, Sink, Snapshot, Table, Writer }
import snaptable/archive { Archive }

// Only the last of them has 2, 0, 0, 0.
fn store(archive: Archive, count: Int) {
  with Sink = archive, Table = Layout { records: 4, record_size: 1 } {
    var writer = Writer.new()
    for number in 1..=count {
      writer.write([0], [if number == count { 2 } else { 1 }])
      _ = Snapshot.begin(:full).finish()
    }
  }
}

fn store_and_trim(archive: Archive) {
  with Sink = archive, Table = archive.restore() { _ = Snapshot.begin(:full).finish() }
  _ = archive.trim(1)
}

fn restore(archive: Archive) {
  with Sink = archive, Table = archive.restore() {
    var reader = Writer.new()
    if reader.read([0, 1, 2, 3]) != [2, 0, 0, 0] { panic("that's an older snapshot") }
  }
}

fn read_every_way(archive: Archive) {
  restore(archive)
  if archive.list() is not [:stored(_), ..] { panic("no snapshot is listed") }
  if archive.check().first() is some(problem) { panic("{problem}") }
}

fn main() {
  archive = Archive.new(settings.path("FOLDER") else panic("set FOLDER"))
  [step, word] = Env.args() else { panic("give a step and a count") }
  count = word.to_int() else panic("that isn't a count")
  match "{step}" {
    "store" => store(archive, count)
    "store-and-trim" => for _ in 0..count { store_and_trim(archive) }
    "restore" => for _ in 0..count { restore(archive) }
    "read" => for _ in 0..count { read_every_way(archive) }
    else => panic("there's no step {step}")
  }
}
