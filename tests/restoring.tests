import snaptable { Layout, Sink, Table }
import system { FakeDisk }
import tasks
import snaptable/archive { Archive }
import snaptable/replica { Backup, Replica }
import ./archive_helpers {
  all_ids, empty_archive, layout, one_chain_archive, records, restored, set, store,
  three_chain_archive,
}

with Fs, Disk, FileInfo, FileControl = FakeDisk.new()

test "each snapshot restores as the table was at its line, and the newest is the default" {
  _ = one_chain_archive()
  Disk.kill_process()
  archive = Archive.new("backups")
  expect restored(archive, 1) == [1, 2, 3, 4]
  expect restored(archive, 3) == [1, 2, 9, 4]
  expect restored(archive, 4) == [0, 2, 9, 4]
  expect restored(archive) == [0, 2, 9, 4]
}

test "a snapshot that was never stored isn't called damaged" {
  number = each(Int.min_value(), 0, 2, 5, Int.max_value())
  expect one_chain_archive().restore(number) fails :not_stored(number)
  expect empty_archive("empty").restore() fails :empty
}

test "changes from the table of zeros restore without a full snapshot" {
  archive = empty_archive("backups")
  with Sink = archive, Table = layout {
    _ = store(:changes)
    set([1], [7])
    _ = store(:changes)
  }

  expect restored(archive, 1) == [0, 0, 0, 0] and restored(archive) == [0, 7, 0, 0]
}

test "a restored table has the archive's layout, apart from what's chosen" {
  archive = one_chain_archive()
  expect archive.restore().layout == layout

  stripes = each(1, 16)
  table = archive.restore(stripes: stripes, spare_bytes: 0, batch_bytes: 1)
  expect table.layout == Layout { ..layout, stripes, spare_bytes: 0, batch_bytes: 1 }
  with Sink = archive, Table = take table { expect records() == [0, 2, 9, 4] }
}

test "a restored table names an id that's out of range before one that's repeated" {
  archive = three_chain_archive()
  with Sink = archive, Table = archive.restore() {
    expect set([0, 0, 9], [1, 1, 1]) fails :out_of_range(9)
  }
}

test "a restore that's canceled blames no snapshot" {
  archive = one_chain_archive()
  _ = tasks.within(1ms, () => {
    _ = tasks.sleep(1s)
    expect archive.restore() fails :disk(_)
  })
}

fn image() -> List<u8> { all_ids.list().map(id => Backup.latest().record(id)[0]) }

test "a replica refuses a restored table's changes until it has had a full snapshot of that table" {
  archive = one_chain_archive()
  with Sink, Backup = Replica.new(layout) {
    with Table = archive.restore() { _ = store(:full) }
    with Table = archive.restore(1) {
      set([1], [7])
      for _ in 0..3 { expect store(:changes) fails :not_delivered(_) }
      expect image() == [0, 2, 9, 4]
      _ = store(:full)
      expect image() == [1, 7, 3, 4]
    }
  }
}
