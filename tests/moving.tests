// An archive is moved by copying its folder, while a snapshot is running.

import file_details
import io
import snaptable { Layout, Sink, Snapshot, Table }
import system { FakeDisk }
import snaptable/archive { Archive }
import ./archive_helpers { copy_folder, empty_archive, grown_archive, restored, rows, set, store }

with Fs, Disk, FileInfo, FileControl = FakeDisk.new()

test "a snapshot isn't delivered if the archive's link is pointed at a copy" {
  original = grown_archive()
  file_details.make_symlink("backups", "link")
  archive = Archive.new("link")
  with Sink = archive, Table = archive.restore() {
    set([0], [8])
    snapshot = Snapshot.begin(:full)
    copy_folder("backups", "copy")
    io.remove("link")
    file_details.make_symlink("copy", "link")

    expect snapshot.finish() fails :not_delivered(_)
    expect restored(archive) == [5, 6, 9, 7]
    expect archive.check() == [] and original.check() == []
    expect store(:changes) == (8, :changes, 6, 1)
  }

  expect restored(archive) == [8, 6, 9, 7]
}

test "nor is one that's partly written when a copy is renamed into the folder's place" {
  archive = empty_archive("backups")
  with Sink = archive, Table = Layout { records: 100_000, record_size: 64 } {
    set([0], [8; 64])
    var snapshot = Snapshot.begin(:full)
    for _ in 0..200 { expect snapshot.copy_some() }
    copy_folder("backups", "copy")
    io.rename("backups", "original")
    io.rename("copy", "backups")

    expect snapshot.finish() fails :not_delivered(_)
    _ = store(:changes)
  }

  expect rows(archive) == [(2, :changes, 0, 1)] and restored(archive)[..64] == [8; 64]
  expect archive.check() == [] and Archive.new("original").check() == []
}
