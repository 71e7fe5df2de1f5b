// A restored table stores more snapshots.

import io
import snaptable { Kind, Sink, Snapshot, Table }
import system { FakeDisk }
import ./archive_helpers {
  empty_archive, file_of, layout, one_chain_archive, one_chain_rows, restored, rows, set, store,
  three_chain_archive,
}

with Fs, Disk, FileInfo, FileControl = FakeDisk.new()

test "a restored table's changes go on from the newest snapshot" {
  archive = one_chain_archive()
  with Sink = archive, Table = archive.restore(stripes: 4, spare_bytes: 0) {
    expect store(:changes) == (5, :changes, 4, 0)
    set([1, 3], [2, 0])
    expect store(:changes) == (6, :changes, 5, 1)
  }

  expect rows(archive) == one_chain_rows + [(5, :changes, 4, 0), (6, :changes, 5, 1)]
  expect restored(archive, 6) == [0, 2, 9, 0]
}

test "a record that's changed back to its restored value is among the next changes" {
  archive = three_chain_archive()
  with Sink = archive, Table = archive.restore() {
    set([0], [8])
    set([0], [5])
    expect store(:changes) == (7, :changes, 6, 1)
  }

  expect restored(archive, 7) == [5, 6, 9, 7]
}

test "going back to an older snapshot loses none of the later ones" {
  archive = one_chain_archive()
  with Sink = archive, Table = archive.restore(1) {
    set([1], [7])
    expect store(:changes) == (5, :changes, 1, 1)
  }

  expect restored(archive) == [1, 7, 3, 4] and restored(archive, 4) == [0, 2, 9, 4]
}

test "of two restored tables, only the first to store a snapshot can store more" {
  archive = one_chain_archive()
  first = archive.restore()
  second = archive.restore()
  with Sink = archive {
    with Table = take first {
      set([0], [6])
      expect store(:changes) == (5, :changes, 4, 1)
    }

    with Table = take second {
      set([1], [8])
      for _ in 0..3 {
        for kind in Kind.all { expect store(kind) fails :not_delivered(_) }
      }
    }
  }

  expect restored(archive) == [6, 2, 9, 4]
}

test "a table can't store more once one that was restored after it has" {
  archive = empty_archive("backups")
  with Sink = archive, Table = layout {
    _ = store(:full)
    for _ in 0..5 { Snapshot.begin(:full).abandon() }
    with Table = archive.restore() { expect store(:full) == (2, :full, 1, 4) }
    expect store(each(Kind.all)) fails :not_delivered(_)
  }
}

test "a table that's refused doesn't spoil another's snapshot" {
  archive = one_chain_archive()
  with Sink = archive, Table = archive.restore() {
    snapshot = Snapshot.begin(:full)
    with Table = layout { expect store(:full) fails :not_delivered(_) }
    expect snapshot.finish().records == 4
  }
}

test "an empty archive refuses a restored table's changes until it has had a full snapshot" {
  second = empty_archive("second")
  with Sink = second, Table = one_chain_archive().restore() {
    expect store(:changes) fails :not_delivered(_)
    _ = store(:full)
    set([1], [7])
    _ = store(:changes)
  }

  expect rows(second) == [(6, :full, 4, 4), (7, :changes, 6, 1)]
  expect restored(second) == [0, 7, 9, 4]
}

test "an archive refuses a table that was restored from another" {
  with Sink = one_chain_archive(), Table = one_chain_archive("other").restore() {
    expect store(each(Kind.all)) fails :not_delivered(_)
  }
}

test "a restored table goes on if the newest is removed, unless another takes its number" {
  archive = one_chain_archive()
  early = archive.restore(3)
  io.remove(file_of(4))
  is_replaced = each(false, true)
  with Sink = archive {
    if is_replaced {
      with Table = archive.restore() { expect store(:full) == (4, :full, 3, 4) }
    }

    with Table = take early {
      if is_replaced {
        expect store(:changes) fails :not_delivered(_)
      } else {
        expect store(:changes) == (5, :changes, 3, 0)
      }
    }
  }
}
