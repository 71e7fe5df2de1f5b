// The program is killed, the power is cut or the disk fails, at each step of a trim.

import snaptable { Sink, Table }
import system { FakeDisk }
import snaptable/archive { Archive, Damage }
import ./archive_helpers {
  expect_sound, listed_numbers, max_calls, max_changes, restored, store, three_chain_archive,
  tombstone_names,
}

with Fs, Disk, FileInfo, FileControl = FakeDisk.new()

// An archive that has been trimmed before has a tombstone to clear away.
fn each_archive() -> Archive {
  archive = three_chain_archive()
  if each(false, true) { _ = archive.trim(3) }
  archive
}

// Returns whether the trim succeeded.
fn trim_on_faulty_disk(archive: Archive, count: Int = 2) -> Bool {
  _ = archive.trim(count) catch e {
    expect e is :disk(_) | :damaged(Damage { problem: :unreadable(_), .. })
    return false
  }

  true
}

fn expect_next_trim_to_finish(archive: Archive, is_finished: Bool) {
  expect_sound(archive)
  left = listed_numbers(archive).filter(number => number < 5)
  if is_finished { expect left == [] }
  expect archive.trim(2) == left

  Disk.restart(0)
  expect listed_numbers(archive) == [5, 6] and tombstone_names().size == 1
  expect_sound(archive)
}

test "a kill in a trim leaves a sound archive, and the next trim finishes the job" {
  archive = each_archive()
  step = each(0..=max_changes)
  Disk.snapshot_at = step
  expect trim_on_faulty_disk(archive)
  is_finished = not Disk.has_snapshot()
  expect is_finished or step < max_changes

  killed = Disk.at_snapshot()
  with Fs, Disk, FileInfo, FileControl = take killed {
    expect_next_trim_to_finish(archive, is_finished)
  }
}

test "a power cut in a trim leaves a sound archive, and the next trim finishes the job" {
  archive = each_archive()
  step = each(0..=max_changes)
  Disk.power_loss_after = step
  is_finished = trim_on_faulty_disk(archive)
  expect is_finished or step < max_changes

  Disk.restart(each(0..8))
  expect_next_trim_to_finish(archive, is_finished)
}

test "a kill in one trim and a power cut in the next leave a sound archive for a third to finish" {
  archive = three_chain_archive()
  Disk.snapshot_at = each(0..max_changes)
  _ = trim_on_faulty_disk(archive)
  killed = Disk.at_snapshot()
  with Fs, Disk, FileInfo, FileControl = take killed {
    Disk.power_loss_after = each(0..max_changes)
    is_finished = trim_on_faulty_disk(archive)
    Disk.restart(each(0..4))
    expect_next_trim_to_finish(archive, is_finished)
  }
}

test "a failed disk call in a trim leaves a sound archive, and the next trim finishes the job" {
  archive = each_archive()
  step = each(0..=max_calls)
  Disk.failing_calls = [step]
  is_finished = trim_on_faulty_disk(archive)
  expect Disk.failing_calls != [] or step < max_calls
  Disk.failing_calls = []

  if each(false, true) { Disk.restart(step) }
  expect_next_trim_to_finish(archive, is_finished)
}

test "any simulated fault in a trim leaves a sound archive, and the next trim finishes the job" {
  archive = three_chain_archive()
  expect_next_trim_to_finish(archive, simulate(() => trim_on_faulty_disk(archive)))
}

test "a trim needs no free bytes on the disk" {
  archive = three_chain_archive()
  Disk.free_bytes = 0
  expect archive.trim(2) == [1, 2, 3]
}

test "a power cut never takes both a new snapshot and those that were trimmed for it" {
  archive = three_chain_archive()
  with Sink = archive, Table = archive.restore() {
    Disk.snapshot_at = each(0..max_changes)
    _ = store(:full)
  }

  killed = Disk.at_snapshot()
  with Fs, Disk, FileInfo, FileControl = take killed {
    Disk.power_loss_after = each(0..max_changes)
    _ = trim_on_faulty_disk(archive, 1)
    Disk.restart(each(0..4))
    expect restored(archive) == [5, 6, 9, 7] and archive.check() == []
  }
}
