import io
import snaptable { Kind, Sink, Snapshot, Table }
import system { FakeDisk }
import snaptable/archive { Archive }
import ./archive_helpers {
  empty_archive, file_of, layout, names_ending, one_chain_archive, one_chain_rows, restored, rows,
  set, store, three_chain_archive,
}

with Fs, Disk, FileInfo, FileControl = FakeDisk.new()

test "an archive lists the snapshots that finished, even after a power cut" {
  _ = one_chain_archive()
  Disk.restart(each(0..10))
  archive = Archive.new("backups")
  expect rows(archive) == one_chain_rows
  expect archive.list().all(listed => listed is :stored(it) and it.layout == layout)
}

test "a new table can't add to an archive that has snapshots" {
  archive = one_chain_archive()
  before = Fs.files
  with Sink = archive, Table = layout {
    for kind in Kind.all {
      for _ in 0..10 { expect store(kind) fails :not_delivered(_) }
    }
  }

  expect rows(archive) == one_chain_rows and Fs.files == before
}

test "an archive refuses changes whose base it has lost, until it has had a full snapshot" {
  with Sink = empty_archive("backups"), Table = layout {
    set([1], [7])
    expect store(:changes) == (1, :changes, 0, 1)
    expect store(:changes) == (2, :changes, 1, 0)
    if each(true, false) { io.remove(file_of(2)) } else { io.save(file_of(2), "") }
    expect store(:changes) fails :not_delivered(_)
    expect store(:full) == (4, :full, 2, 4)
    expect store(:changes) == (5, :changes, 4, 0)
  }
}

test "the next snapshot removes what an abandoned one left, and no other file" {
  archive = empty_archive("backups")
  others = ["notes.partial", "1-1.partial", "1-1.snapshot", "beef.archive", "lock"]
  for name in others { io.save("backups/{name}", "mine") }
  with Sink = archive, Table = layout {
    var snapshot = Snapshot.begin(:full)
    while snapshot.copy_some() {}
    snapshot.abandon()
    expect rows(archive) == []
    _ = store(:full)
  }

  expect rows(archive) == [(2, :full, 0, 4)]
  expect names_ending(".partial") == ["1-1.partial", "notes.partial"]
  for name in others { expect io.read_text("backups/{name}") == "mine" }
}

test "a snapshot whose unfinished file is deleted isn't delivered, and the next has its changes" {
  archive = three_chain_archive()
  with Sink = archive, Table = archive.restore() {
    set([0], [8])
    snapshot = Snapshot.begin(:full)
    for name in names_ending(".partial") { io.remove("backups/{name}") }
    expect snapshot.finish() fails :not_delivered(_)
    expect restored(archive) == [5, 6, 9, 7]
    expect store(:changes) == (8, :changes, 6, 1)
  }

  expect restored(archive, 8) == [8, 6, 9, 7] and archive.check() == []
}

test "a folder that's missing isn't taken for an empty archive" {
  archive = Archive.new("mistyped")
  expect archive.list() fails :disk(io.Error { reason: :missing, .. })
  with Sink = archive, Table = layout { expect store(:full) fails :not_delivered(_) }
}
