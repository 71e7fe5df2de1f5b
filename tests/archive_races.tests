// Several programs, tables and threads use one folder at once.

import snaptable { Header, Kind, Layout, Restored, Sink, Snapshot, Summary, Table }
import system { FakeDisk }
import tasks
import snaptable/archive { Archive }
import ./archive_helpers {
  all_ids, empty_archive, layout, names_ending, one_chain_archive, one_chain_rows, restored, rows,
  set, store,
}

with Fs, Disk, FileInfo, FileControl = FakeDisk.new()

// Restores snapshot 4, fills the table with `value` and stores it. Returns the number that it got.
fn try_to_fill(archive: Archive, value: u8, kind: Kind) -> Int? {
  with Table = archive.restore(4, batch_bytes: 1) {
    set(all_ids, [value; 4])
    row = store(kind) catch :not_delivered(_) { return none }
    row.0
  }
}

test "overlapping snapshots never mix, from two programs or through one sink" (
  kinds: [Kind; 3],
  shares_sink: Bool,
) {
  archive = one_chain_archive()
  numbers = with Sink = archive {
    simulate(only: [], () => tasks.map_index(3, index => {
      if shares_sink { return try_to_fill(archive, u8(10 + index), kinds[index]) }
      with Sink = archive { try_to_fill(archive, u8(10 + index), kinds[index]) }
    }))
  }

  expect archive.check() == []
  expect rows(archive).size == one_chain_rows.size + numbers.count(number => number is not none)
  for index, number in numbers {
    if number is not none { expect restored(archive, number) == [u8(10 + index); 4] }
  }

  with Sink = archive, Table = archive.restore() { _ = store(:changes) }
  expect names_ending(".partial") == []
}

test "a snapshot is refused if another table has sent it records" {
  archive = one_chain_archive()
  with Sink = archive, Table = archive.restore() {
    snapshot = Snapshot.begin(:changes)
    Sink.put([1], [7])
    expect snapshot.finish() fails :not_delivered(_)
  }

  expect rows(archive) == one_chain_rows
}

test "a snapshot is refused if another program has stored one since it began" {
  archive = one_chain_archive()
  with Sink = archive, Table = archive.restore() {
    snapshot = Snapshot.begin(each(Kind.all))
    with Sink = archive { expect try_to_fill(archive, 7, :full) == 5 }
    expect snapshot.finish() fails :not_delivered(_)
  }

  expect rows(archive).size == 4 and restored(archive) == [7, 7, 7, 7]
}

fn is_uniform(values: [u8]) -> Bool { values.all(value => value == values[0]) }

fn read_meanwhile(archive: Archive) {
  for row in rows(archive) { expect is_uniform(restored(archive, row.0)) }
  expect archive.check() == []
  _ = archive.restore() catch :empty { return }
}

test "an archive can be read while another program commits and stores snapshots" {
  archive = empty_archive("backups")
  with Sink = archive, Table = Layout { ..layout, spare_bytes: each(0, 64), batch_bytes: 1 } {
    _ = simulate(
      only: [],
      () => tasks.all(
        () => for kind in [Kind.full, :changes, :changes] { _ = store(kind) },
        () => for value in 1..30 {
          set(all_ids, [u8(value); 4])
          _ = tasks.yield_now()
        },
        () => for _ in 0..4 { read_meanwhile(archive) },
      ),
    )
  }

  expect rows(archive).size == 3
  read_meanwhile(archive)
}

test "an archive refuses calls that no table would make" {
  archive = empty_archive("backups")
  sound = Header { number: 1, kind: :changes, base: 0, layout }
  header = each(
    Header { ..sound, number: 0 },
    Header { ..sound, number: Int.max_value() },
    Header { ..sound, table: -1 },
    Header { ..sound, kind: :full },
  )

  with Sink = archive {
    expect Sink.put([0], [7]) fails _
    for (id, size) in [(-1, 1), (4, 1), (0, 2)] {
      expect Sink.start(sound) is :done
      expect Sink.put([id], List.filled(size, u8(7))) fails _
    }

    expect Sink.start(header) is :done
    expect Sink.finish(Summary { header, records: 0, saved: 0, handed_over: 0 }) is :refused(_)
  }

  expect names_ending(".snapshot") == []
}
