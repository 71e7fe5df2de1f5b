// A reader is paused partway through listing the folder, while another program stores and trims.

import io
import sim
import snaptable { Kind, Sink, Table }
import system { At, FakeDisk }
import tasks
import snaptable/archive { Archive }
import ./archive_helpers {
  empty_archive, file_of, layout, listed_numbers, max_operations, records, restored, set, store,
  store_each,
}

with Fs, Disk, FileInfo, FileControl = FakeDisk.new()

// A FakeDisk lists a folder in one step. A real disk takes many, and is only sure to give the names
// that were there throughout. This takes a second, and gives just those.
type PausedListing {}

PausedListing is Fs {
  forward begin, read, write, list_with_stat, stat_path, prefetch, mkdir, mkdir_above, rename
  forward remove

  fn list(self, at: At) -> Fs.list {
    :ok(before) = Fs.list(at) else panic("the folder is there")
    sim.sleep(1s)
    :ok(after) = Fs.list(at) else panic("the folder is there")
    :ok(Set.of(before).intersection(Set.of(after)).keys())
  }
}

type Reader = restore | list | check

fn archive_of(values: [u8]) -> Archive {
  archive = empty_archive("backups")
  with Sink = archive, Table = layout { store_each(values, :full) }
  archive
}

// Another program adds to record 0, stores the table and trims.
fn store_and_trim(archive: Archive, add: u8 = 0, kind: Kind = :full, keep: Int = 1) {
  code = sim.process(() => {
    with Sink = archive, Table = archive.restore() {
      set([0], [records()[0] + add])
      _ = store(kind)
      _ = archive.trim(keep)
    } catch e {
      panic("{e}")
    }

    0
  })

  expect code == 0
}

test "a snapshot that a trim has yet to reach isn't taken for the newest" {
  archive = archive_of([1, 1, 1, 2])
  operation = each(1..=max_operations)
  (values, _) = tasks.all(
    () => with Fs = PausedListing {} { restored(archive) },
    () => {
      sim.sleep(500ms)
      (_, paused) = sim.pause_at_file_operation(
        operation,
        20s,
        () => store_and_trim(archive),
        _ => sim.sleep(10s),
      )
      if operation == max_operations { expect paused is none }
    },
  )

  expect values == [2, 0, 0, 0]
}

test "a reader never finds the archive empty, however often it's paused" {
  archive = archive_of([7])
  for index in 0..500 { Disk.write_file("backups/mine-{index}", "") }
  (reader, pauses) = (each(Reader.all), each(1, 2, 12))
  _ = tasks.all(
    () => with Fs = PausedListing {} {
      match reader {
        :restore => expect restored(archive) == [7, 0, 0, 0]
        :list => expect listed_numbers(archive) != []
        :check => expect archive.check() == []
      }
    },
    () => for _ in 0..pauses {
      sim.sleep(500ms)
      store_and_trim(archive)
      sim.sleep(500ms)
    },
  )
}

data Round { wait_tenths: Int where 0 <= it <= 15, kind: Kind, keep: Int where 1 <= it <= 2 }
type Operation = Int where 1 <= it <= 2 * max_operations

// Record 0 has each snapshot's number.
fn expect_newest(archive: Archive, reader: Reader) {
  at_start = restored(archive)[0]
  with Fs = PausedListing {} {
    match reader {
      :restore => expect restored(archive)[0] >= at_start
      :list => expect listed_numbers(archive).any(number => number >= at_start)
      :check => expect archive.check() == []
    }
  }
}

test "no reader misses a snapshot that had finished before it began" (
  rounds: [Round; 4],
  stalled_at: Operation,
) {
  archive = archive_of([1, 2, 3])
  _ = simulate(
    only: [],
    () => tasks.all(
      () => tasks.map(Reader.all, reader => for _ in 0..6 { expect_newest(archive, reader) }),
      () => sim.pause_at_file_operation(
        stalled_at,
        20s,
        () => for round in rounds {
          sim.sleep(100ms * round.wait_tenths)
          store_and_trim(archive, add: 1, kind: round.kind, keep: round.keep)
        },
        _ => sim.sleep(2500ms),
      ),
    ),
  )
}

test "a check covers the snapshot that took the place of those that it listed" {
  archive = archive_of([7])
  (found, _) = tasks.all(
    () => with Fs = PausedListing {} { archive.check() },
    () => {
      sim.sleep(500ms)
      store_and_trim(archive)
      io.save(file_of(2), "")
    },
  )

  expect found.map(it => it.number) == [2]
}

test "a trimmed snapshot isn't missing, even if a listing has neither it nor its tombstone" {
  archive = archive_of([1, 2])
  operation = each(1..=max_operations)
  (found, (_, paused)) = tasks.all(
    () => {
      sim.sleep(500ms)
      with Fs = PausedListing {} { archive.check() }
    },
    () => sim.pause_at_file_operation(
      operation,
      20s,
      () => store_and_trim(archive),
      _ => sim.sleep(1s),
    ),
  )

  expect found == []
  if operation == max_operations { expect paused is none }
}
