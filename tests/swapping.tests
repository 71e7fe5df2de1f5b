// A snapshot is swapped for one from a copy of the archive, which has gone its own way since.

import io
import snaptable { Kind, Sink, Table }
import system { FakeDisk }
import snaptable/archive { Archive, Damage, Unrestorable }
import ./archive_helpers {
  copy_folder, copy_in, file_of, listed_numbers, restored, store_each, three_chain_archive,
}

with Fs, Disk, FileInfo, FileControl = FakeDisk.new()

fn swap_in(number: Int) -> Damage {
  io.remove(file_of(number))
  copy_in(number, "copy")
  Damage { number, problem: :swapped }
}

fn go_on(archive: Archive, values: [u8], kind: Kind, from: Int? = none) {
  with Sink = archive, Table = archive.restore(from) { store_each(values, kind) }
}

// The archive gets snapshots 7 and 8, and its copy gets a 7 of its own.
fn forked_archive(kind: Kind) -> Archive {
  archive = three_chain_archive()
  copy_folder("backups", "copy")
  go_on(archive, [8, 9], kind)
  go_on(Archive.new("copy"), [99], kind)
  archive
}

test "a copy's full snapshot is damage, and doesn't push good ones out" {
  archive = forked_archive(:full)
  cause = swap_in(7)
  expect archive.check() == [Unrestorable { number: 7, cause }]
  expect archive.restore(7) fails :damaged(cause)
  expect restored(archive) == [9, 6, 9, 7] and restored(archive, 6) == [5, 6, 9, 7]

  before = Fs.files
  expect archive.trim(2) fails :damaged(cause)
  expect Fs.files == before
  expect archive.trim(1) == [1, 2, 3, 5, 6, 7] and archive.check() == []
}

test "a copy's changes are named for themselves, and for those that need them" {
  archive = forked_archive(:changes)
  cause = swap_in(7)
  expect archive.check() == [Unrestorable { number: 7, cause }, Unrestorable { number: 8, cause }]
  for number in [7, 8] { expect archive.restore(number) fails :damaged(cause) }
  expect restored(archive, 6) == [5, 6, 9, 7]
}

test "the next snapshot shows a swap even if its records are cut short" {
  archive = forked_archive(:full)
  cause = swap_in(7)
  io.save(file_of(8), io.read(file_of(8))[..260])
  expect archive.restore(7) fails :damaged(cause)
}

test "a snapshot shows a swap of its base, once those between them are gone or unreadable" {
  archive = forked_archive(:full)
  go_on(archive, [10], each(Kind.all), from: 7)
  cause = swap_in(7)
  if each(false, true) { io.remove(file_of(8)) } else { io.save(file_of(8), "") }
  expect archive.restore(7) fails :damaged(cause)
}

test "the later snapshot is believed even if it's the copy's, until it's removed" {
  archive = forked_archive(:full)
  go_on(Archive.new("copy"), [99], :full)
  has_ninth = each(false, true)
  if has_ninth { go_on(archive, [10], :full) }
  _ = swap_in(8)
  expect archive.check().map(it => it.number) == if has_ninth { [7, 8] } else { [7] }
  io.remove(file_of(8))
  expect restored(archive, 7) == [8, 6, 9, 7]
}

// A program restores the newest snapshot, or one that's `back` from that, and stores some more.
data Run { back: Int where 0 <= it <= 2, stores: Int where 1 <= it <= 2, kind: Kind }

fn play(archive: Archive, runs: [Run], value: u8) {
  for run in runs {
    from = listed_numbers(archive).reversed()[run.back]
    go_on(archive, List.filled(run.stores, value), run.kind, from)
  }
}

test "a swap of any snapshot but the newest is found, and never gives the copy's table" (
  own_runs: [Run; 4],
  copy_runs: [Run; 3],
) {
  archive = three_chain_archive()
  copy_folder("backups", "copy")
  play(archive, own_runs, 8)
  play(Archive.new("copy"), copy_runs, 99)
  numbers = listed_numbers(archive)
  cause = swap_in(each(7..=9))

  expect archive.check().has(Unrestorable { number: cause.number, cause })
  expect archive.list().has(:damaged(cause))
  expect archive.trim(numbers.count(number => number >= cause.number)) fails :damaged(_)
  for number in numbers {
    values = restored(archive, number) catch :damaged(damage) {
      expect damage.problem is :swapped and 7 <= damage.number <= cause.number
      continue
    }

    expect values[0] != 99
  }
}
