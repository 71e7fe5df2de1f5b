// The program is killed, the power is cut or the disk fails, at each step of storing a snapshot.

import io
import snaptable { Kind, Layout, Sink, Snapshot, Table }
import system { FakeDisk }
import tasks
import snaptable/archive { Archive, Damage }
import ./archive_helpers {
  all_ids, empty_archive, layout, max_calls, max_changes, names_ending, one_chain_archive,
  one_chain_rows, records, restored, rows, set, store, try_to_store,
}

with Fs, Disk, FileInfo, FileControl = FakeDisk.new()

fn try_fifth(archive: Archive, set_fault: fn()) -> Bool {
  with Sink = archive, Table = archive.restore() {
    set([0], [6])
    set_fault()
    try_to_store(:changes)
  }
}

fn expect_fifth_absent_or_whole(archive: Archive, is_finished: Bool) {
  expect archive.check() == []
  expect restored(archive, 1) == [1, 2, 3, 4]
  expect restored(archive, 3) == [1, 2, 9, 4]
  expect restored(archive, 4) == [0, 2, 9, 4]
  if is_finished or rows(archive) != one_chain_rows {
    expect rows(archive) == one_chain_rows + [(5, :changes, 4, 1)]
    expect restored(archive, 5) == [6, 2, 9, 4]
  }
}

fn expect_next_to_finish(archive: Archive) {
  set([1], [8])
  _ = store(:changes)
  Disk.restart(0)
  expect restored(archive) == records() and archive.check() == []
  expect names_ending(".partial") == []
}

test "a kill leaves a snapshot absent or whole" {
  archive = one_chain_archive()
  step = each(0..=max_changes)
  _ = try_fifth(archive, () => { Disk.snapshot_at = step })
  is_finished = not Disk.has_snapshot()
  expect is_finished or step < max_changes

  killed = Disk.at_snapshot()
  with Fs, Disk, FileInfo, FileControl = take killed {
    expect_fifth_absent_or_whole(archive, is_finished)
    with Sink = archive, Table = archive.restore() { expect_next_to_finish(archive) }
  }
}

test "a power cut leaves a snapshot absent or whole" {
  archive = one_chain_archive()
  step = each(0..=max_changes)
  Disk.garbles_torn_writes = true
  is_finished = try_fifth(archive, () => { Disk.power_loss_after = step })
  expect is_finished or step < max_changes

  Disk.restart(each(0..12))
  expect_fifth_absent_or_whole(archive, is_finished)
  with Sink = archive, Table = archive.restore() { expect_next_to_finish(archive) }
}

test "a power cut after a kill doesn't leave changes without their base" {
  archive = one_chain_archive()
  _ = try_fifth(archive, () => { Disk.snapshot_at = each(0..max_changes) })
  killed = Disk.at_snapshot()
  with Fs, Disk, FileInfo, FileControl = take killed {
    _ = try_fifth(archive, () => { Disk.power_loss_after = each(0..max_changes) })
    Disk.restart(each(0..12))
    expect archive.check() == []
  }
}

test "the first snapshot survives a power cut, even if nobody synced the new folder" {
  io.make_folders("backups", durable: false)
  archive = Archive.new("backups")
  step = each(0..=max_changes)
  Disk.power_loss_after = step
  is_finished = with Sink = archive, Table = layout {
    set(all_ids, [1, 2, 3, 4])
    try_to_store(each(Kind.all))
  }

  expect is_finished or step < max_changes
  Disk.restart(each(0..12))
  io.make_folders("backups")
  if is_finished or rows(archive) != [] {
    expect restored(archive) == [1, 2, 3, 4] and names_ending(".archive").size == 1
  } else {
    with Sink = archive, Table = layout { expect_next_to_finish(archive) }
  }
}

// Has the table go on after `attempt`, which tries to store snapshot 5 on a bad disk.
fn expect_recovery(attempt: fn() -> Bool) {
  archive = Archive.new("backups")
  set([0], [6])
  expect_fifth_absent_or_whole(archive, attempt())
  expect_next_to_finish(archive)
  expect restored(archive) == [6, 8, 9, 4]
}

test "a full disk fails the snapshot and no commit, and the next has its changes" {
  archive = one_chain_archive()
  with Sink = archive, Table = archive.restore() {
    expect_recovery(() => {
      room = each(0..=300)
      Disk.free_bytes = room
      is_finished = try_to_store(:changes)
      if room is 0 | 300 { expect is_finished == (room > 0) }
      set([1], [7])
      expect records() == [6, 7, 9, 4]
      Disk.free_bytes = 1_000
      is_finished
    })
  }
}

test "a table goes on after any one call to the disk has failed" {
  archive = one_chain_archive()
  with Sink = archive, Table = archive.restore() {
    expect_recovery(() => {
      step = each(0..=max_calls)
      Disk.failing_calls = [step]
      is_finished = try_to_store(:changes)
      expect Disk.failing_calls != [] or step < max_calls
      Disk.failing_calls = []
      is_finished
    })
  }
}

test "a table goes on after any simulated fault" {
  archive = one_chain_archive()
  with Sink = archive, Table = archive.restore() {
    expect_recovery(() => simulate(() => try_to_store(:changes) catch :canceled { false }))
  }
}

test "a snapshot that runs out of time on a slow disk is canceled, and the table goes on" {
  archive = one_chain_archive()
  with Sink = archive, Table = archive.restore() {
    expect_recovery(() => simulate(replay: "slow(Disk.sync_yielding, 1, 1m)", () => {
      expect tasks.limit_waits(1s, () => store(:changes)) fails :canceled
      false
    }))
  }
}

test "a writer that finds the disk full as it hands a value over keeps its commit" {
  archive = empty_archive("backups")
  size = 200_000
  with Sink = archive, Table = Layout { records: 2, record_size: size, spare_bytes: 0 } {
    snapshot = Snapshot.begin(:full)
    Disk.fullness = :filling
    set([1], List.filled(size, u8(7)))
    Disk.fullness = :not_full
    expect snapshot.finish() fails :not_delivered(_)
    expect store(:changes) == (2, :changes, 0, 1)
  }

  expect rows(archive) == [(2, :changes, 0, 1)] and archive.check() == []
}

test "leftovers don't take the room that the next snapshot needs" {
  with Sink = empty_archive("backups"), Table = Layout { records: 2, record_size: 200_000 } {
    Disk.free_bytes = 500_000
    var snapshot = Snapshot.begin(:full)
    while snapshot.copy_some() {}
    snapshot.abandon()
    expect store(:full) == (2, :full, 0, 2)
  }
}

test "a restore on a failing disk gives the newest snapshot, or an error that isn't absence" {
  archive = one_chain_archive()
  Disk.failing_calls = [each(0..max_calls)]
  table = archive.restore() catch e {
    expect e is :disk(_) | :damaged(Damage { problem: :unreadable(_), .. })
    return
  }

  with Sink = archive, Table = take table { expect records() == [0, 2, 9, 4] }
}
