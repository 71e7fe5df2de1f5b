// One program trims while others serve, store or trim.

import io
import snaptable { Kind, Sink, Snapshot, Table }
import system { FakeDisk }
import tasks
import snaptable/archive { Archive }
import ./archive_helpers {
  expect_sound, listed_numbers, records, restored, set, three_chain_archive, three_chain_numbers,
  three_chain_values, try_to_finish,
}

with Fs, Disk, FileInfo, FileControl = FakeDisk.new()

fn trim_unless_locked(archive: Archive, count: Int) -> List<Int>? {
  archive.trim(count) catch :disk(io.Error { reason: :busy, .. }) { return none }
}

test "of two trims at once, one at least does its job, and no number is returned twice" {
  archive = three_chain_archive()
  results =
    simulate(only: [], () => tasks.map_index(2, index => trim_unless_locked(archive, 2 + index)))
  removed = results.flat_map(result => result else [])
  expect removed.has(1) and removed.sorted() + listed_numbers(archive) == three_chain_numbers
  expect_sound(archive)
}

test "a trim fails no commit, and a snapshot that finishes beside it has its base" {
  archive = three_chain_archive()
  index = each(1, 4)
  kind = each(Kind.all)
  with Sink = archive, Table = archive.restore(three_chain_numbers[index], spare_bytes: 0) {
    var snapshot: Snapshot? = Snapshot.begin(kind)
    (is_stored, removed, _) = simulate(
      only: [],
      () => tasks.all(
        () => try_to_finish(snapshot.take() else panic("it was begun")),
        () => trim_unless_locked(archive, 1),
        () => for id in 0..4 {
          set([id], [8])
          _ = tasks.yield_now()
        },
      ),
    )

    expect is_stored or removed is not none
    expect restored(archive) == three_chain_values[if is_stored { index } else { 4 }]
    expect records() == [8, 8, 8, 8] and archive.check() == []
  }
}
