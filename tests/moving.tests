// An archive is moved by copying its folder, while a snapshot is running.

import file_details
import io
import snaptable { Kind, Layout, Sink, Snapshot, Table }
import system { FakeDisk }
import snaptable/archive { Archive }
import ./archive_helpers {
  all_ids, copy_folder, empty_archive, restored, rows, set, store, three_chain_archive,
  try_to_finish,
}

with Fs, Disk, FileInfo, FileControl = FakeDisk.new()

fn point_link_at(folder: Path) {
  file_details.make_symlink(folder, "next-link")
  io.rename("next-link", "link")
}

test "a snapshot isn't delivered if the archive's link is pointed at a copy" {
  original = three_chain_archive()
  point_link_at("backups")
  archive = Archive.new("link")
  with Sink = archive, Table = archive.restore() {
    set([0], [8])
    snapshot = Snapshot.begin(:full)
    copy_folder("backups", "copy")
    point_link_at("copy")

    expect snapshot.finish() fails :not_delivered(_)
    expect restored(archive) == [5, 6, 9, 7]
    expect archive.check() == [] and original.check() == []
    expect store(:changes) == (8, :changes, 6, 1)
  }

  expect restored(archive) == [8, 6, 9, 7]
}

test "a partly written snapshot isn't delivered if a copy is renamed into the folder's place" {
  archive = empty_archive("backups")
  with Sink = archive, Table = Layout { records: 100_000, record_size: 64 } {
    set([0], [8; 64])
    var snapshot = Snapshot.begin(:full)
    for _ in 0..200 { expect snapshot.copy_some() }
    copy_folder("backups", "copy")
    io.rename("backups", "original")
    io.rename("copy", "backups")

    expect snapshot.finish() fails :not_delivered(_)
    _ = store(:changes)
  }

  expect rows(archive) == [(2, :changes, 0, 1)] and restored(archive)[..64] == [8; 64]
  expect archive.check() == [] and Archive.new("original").check() == []
}

type Place = first | second

fn Place.folder(self) -> Path {
  if self is :first { "first" } else { "second" }
}

// `copy_from` writes over any files that the other folder has, as `cp` does.
type Step = copy_batch | copy_from(Place) | point_at(Place)

fn copy_over(place: Place) {
  other = if place is :first { Place.second } else { :first }
  for name in io.list_names(place.folder()) {
    file = io.open_to_write("{other.folder()}/{name}")
    file.resize(0)
    file.write_at(0, io.read("{place.folder()}/{name}"))
  }
}

fn expect_absent_or_whole(steps: [Step], kind: Kind) {
  for place in Place.all { io.make_folders(place.folder()) }
  point_link_at("first")
  archive = Archive.new("link")

  // Each batch is one record, which is large enough to be written at once.
  record_size = 140_000
  values = List.filled(4 * record_size, u8(7))
  with Sink = archive, Table = Layout { records: 4, record_size, stripes: 1 } {
    set(all_ids, values)
    var snapshot = Snapshot.begin(kind)
    for step in steps {
      match step {
        :copy_batch => _ = snapshot.copy_some() catch :not_delivered(_) {}
        :copy_from(place) => copy_over(place)
        :point_at(place) => point_link_at(place.folder())
      }
    }

    if try_to_finish(snapshot) {
      expect restored(archive) == values
    } else {
      expect rows(archive) == []
    }
  }

  for place in Place.all { expect Archive.new(place.folder()).check() == [] }
}

test "a snapshot finishes only if the archive has all of it, however it's moved about" (
  steps: [Step; 8],
  kind: Kind,
) {
  expect_absent_or_whole(steps, kind)
}

test "a snapshot is absent or whole if an older copy is written back over the folder" {
  between = List.filled(each(1, 4), Step.copy_batch)
  expect_absent_or_whole([Step.copy_from(:first)] + between + [:copy_from(:second)], :full)
}
