import io
import snaptable { Kind, Sink, Snapshot, Table }
import system { FakeDisk }
import snaptable/archive { Archive, BadCount, Damage, Unrestorable }
import ./archive_helpers {
  empty_archive, expect_sound, file_of, layout, listed_numbers, name_of, names_ending, records,
  restored, set, store, three_chain_archive, three_chain_numbers, tombstone_names,
}

with Fs, Disk, FileInfo, FileControl = FakeDisk.new()

fn missing(number: Int) -> Unrestorable {
  Unrestorable { number, cause: Damage { number, problem: :missing } }
}

test "a trim keeps the newest snapshots, and the others are as if they were never stored" {
  _ = three_chain_archive()
  archive = Archive.new("backups")
  expect archive.trim(3) == [1, 2]
  if each(false, true) { Disk.restart(each(0..4)) }

  expect listed_numbers(archive) == [3, 5, 6] and names_ending(".snapshot").size == 3
  expect_sound(archive)
  for number in [1, 2, 4] { expect archive.restore(number) fails :not_stored(number) }
  expect archive.trim(3) == []
  expect_sound(archive)
  expect archive.trim(2) == [3]
  expect_sound(archive)
}

test "a large count removes nothing, and one below 1 is refused" {
  archive = three_chain_archive()
  before = Fs.files
  for count in [5, 100, Int.max_value()] { expect archive.trim(count) == [] }
  for count in [0, -1, Int.min_value()] { expect archive.trim(count) fails BadCount { count } }
  expect listed_numbers(archive) == three_chain_numbers and Fs.files == before
}

test "an empty archive has nothing to trim, and a missing folder is a disk error" {
  archive = empty_archive("backups")
  expect archive.trim(1) == []
  with Sink = archive, Table = layout { expect store(:full) == (1, :full, 0, 4) }
  expect Archive.new("mistyped").trim(1) fails :disk(io.Error { reason: :missing, .. })
}

test "a trim leaves other files alone" {
  archive = three_chain_archive()
  others = ["notes", "1-1.snapshot", "trimmed-1-1", "{name_of(1)}.copy"]
  for name in others { io.save("backups/{name}", "mine") }
  expect archive.trim(2) == [1, 2, 3]
  for name in others { expect io.read_text("backups/{name}") == "mine" }
}

test "after a trim, numbers go on, and the same tables may add to the archive" {
  archive = three_chain_archive()
  early = archive.restore()
  expect archive.trim(2) == [1, 2, 3]
  with Sink = archive, Table = layout { expect store(each(Kind.all)) fails :not_delivered(_) }

  table = if each(false, true) { take early } else { archive.restore() }
  with Sink = archive, Table = take table {
    set([0], [8])
    expect store(:changes) == (7, :changes, 6, 1)
  }

  expect restored(archive) == [8, 6, 9, 7] and archive.check() == []
}

test "a running snapshot outlasts a trim, and a serving program can trim" {
  archive = three_chain_archive()
  with Sink = archive, Table = archive.restore() {
    snapshot = Snapshot.begin(:full)
    set([0], [8])
    expect Archive.new("backups").trim(2) == [1, 2, 3]
    expect snapshot.finish().header.number == 7 and restored(archive, 7) == [5, 6, 9, 7]

    expect archive.trim(1) == [5, 6] and records() == [8, 6, 9, 7]
    expect store(:changes) == (8, :changes, 7, 1)
  }

  expect restored(archive, 8) == [8, 6, 9, 7] and archive.check() == []
}

test "a snapshot that's deleted by hand after a trim is reported, and no trimmed one is" {
  archive = three_chain_archive()
  _ = archive.trim(3)
  io.remove(file_of(3))
  expect archive.check() == [missing(3)]
}

test "a snapshot that was deleted by hand is reported until the next one is trimmed" {
  archive = three_chain_archive()
  io.remove(file_of(2))
  expect archive.trim(3) == [1] and archive.check() == [missing(2)]
  expect archive.trim(2) == [3] and archive.check() == []
}

test "a trim's count leaves out a snapshot that was deleted by hand" {
  archive = three_chain_archive()
  io.remove(file_of(3))
  expect archive.trim(3) == [] and archive.check() == [missing(3)]
  expect archive.trim(2) == [1, 2] and archive.check() == [missing(3)]
}

test "a trimmed snapshot whose tombstone is deleted counts as missing, and no older one does" {
  archive = three_chain_archive()
  expect archive.trim(2) == [1, 2, 3]
  for name in tombstone_names() { io.remove("backups/{name}") }
  expect archive.check() == [missing(3)]
  expect archive.restore(3) fails :damaged(Damage { number: 3, problem: :missing })
  expect archive.restore(2) fails :not_stored(2)
  expect restored(archive) == [5, 6, 9, 7]
}

test "the base of a kept snapshot is kept too" {
  archive = three_chain_archive()
  expect archive.trim(4) == []
  expect archive.trim(1) == [1, 2, 3] and listed_numbers(archive) == [5, 6]
  expect_sound(archive)
}

test "snapshots between a kept one and its bases go" {
  archive = three_chain_archive()
  with Sink = archive, Table = archive.restore(2) { _ = store(:changes) }
  expect archive.trim(1) == [3, 5, 6] and listed_numbers(archive) == [1, 2, 7]
  expect restored(archive) == [1, 2, 9, 4] and archive.check() == []

  io.remove(file_of(1))
  expect archive.check().map(it => (it.number, it.cause.number)) == [(1, 1), (2, 1), (7, 1)]
}

test "a table whose base was trimmed needs a full snapshot" {
  archive = three_chain_archive()
  with Sink = archive, Table = archive.restore(1) {
    snapshot = Snapshot.begin(:changes)
    expect archive.trim(2) == [1, 2, 3]
    expect snapshot.finish() fails :not_delivered(_)
    expect store(:full) == (8, :full, 1, 4)
  }

  expect restored(archive) == [1, 2, 3, 4] and archive.check() == []
}

test "a trimmed snapshot that's put back is like any other" {
  archive = three_chain_archive()
  path = file_of(3)
  contents = io.read(path)
  _ = archive.trim(2)
  io.save(path, contents)
  expect archive.trim(3) == [] and listed_numbers(archive) == [3, 5, 6]
  io.remove(path)
  expect archive.check() == [missing(3)]
}

test "a folder that's trimmed after each backup doesn't grow" {
  archive = three_chain_archive()
  with Sink = archive, Table = archive.restore() {
    for _ in 0..10 {
      _ = store(:full)
      _ = archive.trim(1)
      expect tombstone_names().size == 1 and io.list_names("backups").size == 5
    }
  }
}
