// An archive loses all of its snapshots.

import io
import snaptable { Sink, Table }
import system { FakeDisk }
import snaptable/archive { Archive }
import ./archive_helpers {
  all_ids, empty_archive, file_of, layout, listed_numbers, max_changes, restored, set, store,
  three_chain_archive,
}

with Fs, Disk, FileInfo, FileControl = FakeDisk.new()

fn expect_empty(archive: Archive) {
  expect archive.check() == []
  expect archive.restore() fails :empty
}

fn expect_lost(archive: Archive) {
  expect archive.check() fails :lost
  expect archive.restore() fails :lost
}

test "an archive that lost its only snapshot says so, until it's given a full one" {
  archive = three_chain_archive()
  with Sink = archive, Table = archive.restore() {
    _ = store(:full)
    _ = archive.trim(1)
    io.remove(file_of(7))

    // Earlier versions of this package left only a tombstone.
    if each(false, true) { io.remove("backups/snaptable.trimmed") }
    expect_lost(archive)
    expect archive.trim(1) fails :lost
    expect_lost(archive)
    expect store(:full) == (8, :full, 7, 4)
  }

  expect restored(archive) == [5, 6, 9, 7] and archive.check() == []
}

test "a lost archive lists nothing, and takes a new table's first snapshot" {
  archive = three_chain_archive()
  _ = archive.trim(2)
  for number in [5, 6] { io.remove(file_of(number)) }
  expect archive.list() == []
  expect archive.restore(6) fails :not_stored(6)
  expect_lost(archive)

  with Sink = archive, Table = layout { expect store(:full) == (1, :full, 0, 4) }
  expect restored(archive) == [0, 0, 0, 0] and archive.check() == []
}

test "a folder that's emptied starts afresh, wherever its first snapshot is killed" {
  archive = three_chain_archive()
  _ = archive.trim(1)
  for name in io.list_names("backups") { io.remove("backups/{name}") }
  expect_empty(archive)

  step = each(0..=max_changes)
  with Sink = archive, Table = layout {
    set(all_ids, [1, 2, 3, 4])
    Disk.snapshot_at = step
    _ = store(:full)
  }

  expect not Disk.has_snapshot() or step < max_changes
  killed = Disk.at_snapshot()
  with Fs, Disk, FileInfo, FileControl = take killed {
    if archive.list() == [] { return expect_empty(archive) }
    expect restored(archive) == [1, 2, 3, 4] and archive.check() == []
  }
}

// It stores some snapshots, deletes one by hand, trims, and may then lose all that are left.
data Round {
  stores: Int where 0 <= it <= 3,
  deleted: u8?,
  keep: Int where 1 <= it <= 3,
  loses_all: Bool,
}

test "an archive with no snapshots is empty only if none was ever trimmed" (rounds: [Round; 4]) {
  archive = empty_archive("backups")
  var has_trimmed = false
  with Sink = archive, Table = layout {
    for round in rounds {
      for _ in 0..round.stores { _ = store(:full) }
      if round.deleted is some(choice) and listed_numbers(archive).get(choice % 3) is some(number) {
        io.remove(file_of(number))
      }

      if archive.list() != [] and archive.trim(round.keep) != [] { has_trimmed = true }
      if not round.loses_all { continue }
      for number in listed_numbers(archive) { io.remove(file_of(number)) }
      Disk.restart(0)
      if has_trimmed { expect_lost(archive) } else { expect_empty(archive) }
    }
  }
}
