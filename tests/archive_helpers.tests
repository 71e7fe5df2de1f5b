// The archive's tests use four records of one byte. A *chain* is a full snapshot and the changes
// that need it.

import io
import snaptable { Kind, Layout, Sink, Snapshot, Table, Writer }
import snaptable/archive { Archive }

pub const layout = Layout { records: 4, record_size: 1, stripes: 2 }
pub const all_ids = [0, 1, 2, 3]

// Tests put a fault or a pause at each step up to these, and check that the work ends sooner. They
// count changes to the disk, calls to it, and the file operations that `sim` can pause at.
pub const max_changes = 20
pub const max_calls = 100
pub const max_operations = 150

// A snapshot's number, kind, base and count of records.
pub type Row = (Int, Kind, Int, Int)

pub const one_chain_rows: List<Row> = [(1, :full, 0, 4), (3, :changes, 1, 1), (4, :changes, 3, 1)]

pub const three_chain_numbers: List<Int> = [1, 2, 3, 5, 6]

pub const three_chain_values: List<List<u8>> = [
  [1, 2, 3, 4],
  [1, 2, 9, 4],
  [5, 2, 9, 4],
  [5, 6, 9, 4],
  [5, 6, 9, 7],
]

pub fn set(ids: [Int], values: [u8]) {
  var writer = Writer.new()
  writer.write(ids, values)
}

pub fn records() -> List<u8> {
  var writer = Writer.new()
  writer.read(all_ids)
}

pub fn store(kind: Kind) -> Row {
  summary = Snapshot.begin(kind).finish()
  (summary.header.number, summary.header.kind, summary.header.base, summary.records)
}

// Stores a snapshot with each of these values in record 0.
pub fn store_each(values: [u8], kind: Kind) {
  for value in values {
    set([0], [value])
    _ = store(kind)
  }
}

// Returns whether the snapshot was reported as finished.
pub fn try_to_finish(take snapshot: Snapshot) -> Bool {
  _ = snapshot.finish() catch :not_delivered(_) { return false }
  true
}

// The archive may also refuse to start it.
pub fn try_to_store(kind: Kind) -> Bool {
  try_to_finish(Snapshot.begin(kind) catch :not_delivered(_) { return false })
}

pub fn empty_archive(folder: Path) -> Archive {
  io.make_folders(folder)
  Archive.new(folder)
}

// Makes an archive whose one chain is 1, 3 and 4. Snapshot 3 has `third` in record 2.
pub fn one_chain_archive(folder: Path = "backups", third: u8 = 9) -> Archive {
  archive = empty_archive(folder)
  with Sink = archive, Table = layout {
    set(all_ids, [1, 2, 3, 4])
    _ = store(:full)
    set([2], [third])
    Snapshot.begin(:changes).abandon()
    _ = store(:changes)
    set([0], [0])
    _ = store(:changes)
    set([3], [5])
  }

  archive
}

// Makes an archive whose chains are 1 and 2, then 3 alone, and then 5 and 6.
pub fn three_chain_archive() -> Archive {
  archive = empty_archive("backups")
  with Sink = archive, Table = layout {
    set(all_ids, [1, 2, 3, 4])
    _ = store(:full)
    set([2], [9])
    _ = store(:changes)
    set([0], [5])
    _ = store(:full)
    Snapshot.begin(:full).abandon()
    set([1], [6])
    _ = store(:full)
    set([3], [7])
    _ = store(:changes)
  }

  archive
}

// Whatever is left of `three_chain_archive` restores exactly, and the check finds nothing wrong.
pub fn expect_sound(archive: Archive) {
  expect archive.check() == []
  for index, number in three_chain_numbers {
    if listed_numbers(archive).has(number) {
      expect restored(archive, number) == three_chain_values[index]
    } else {
      expect archive.restore(number) fails :not_stored(number)
    }
  }
}

pub fn listed_numbers(archive: Archive) -> List<Int> { rows(archive).map(row => row.0) }

pub fn tombstone_names() -> List<Text> {
  io.list_names("backups").filter(name => name.starts_with("trimmed-"))
}

pub fn rows(archive: Archive) -> List<Row> {
  archive.list().map(listed => match listed {
    :stored(it) => (it.number, it.kind, it.base, Int(it.records))
    :damaged(damage) => panic("{damage}")
  })
}

pub fn restored(archive: Archive, number: Int? = none) -> List<u8> {
  with Sink = archive, Table = archive.restore(number) { records() }
}

pub fn names_ending(ending: Str, folder: Path = "backups") -> List<Text> {
  io.list_names(folder).filter(name => name.ends_with(ending))
}

pub fn name_of(number: Int, folder: Path = "backups") -> Text {
  names = names_ending(".snapshot", folder)
  names.first_where(it => it.starts_with(number.zero_pad(8))) else panic("it isn't stored")
}

pub fn file_of(number: Int, folder: Path = "backups") -> Path {
  "{folder}/{name_of(number, folder)}"
}

// Puts another folder's snapshot among the backups, under its own name.
pub fn copy_in(number: Int, from: Path) {
  io.copy_file(file_of(number, from), "backups/{name_of(number, from)}")
}

pub fn copy_folder(from: Path, to: Path) {
  io.make_folders(to)
  for name in io.list_names(from) { io.copy_file("{from}/{name}", "{to}/{name}") }
}
