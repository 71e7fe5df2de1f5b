// Compares an archive with a plain account of what it should hold, over several runs of a program.

import snaptable { Kind, Sink, Snapshot, Table }
import system { FakeDisk }
import snaptable/archive { Archive }
import ./archive_helpers { Row, empty_archive, layout, records, restored, rows, set }

with Fs, Disk, FileInfo, FileControl = FakeDisk.new()

data Write { id: Int where 0 <= it < 4, value: u8 where it < 3 }

type Count = Int where 1 <= it <= 4

// The trim comes while the snapshot is running.
data Round {
  before: [Write; 2],
  kind: Kind,
  batches: u8 where it < 4,
  during: Write,
  trim_to: Count?,
  is_abandoned: Bool,
}

// `choice` picks the snapshot to restore. With none, the program starts from zeros.
data Run { choice: u8?, stripe_shift: Int where 0 <= it <= 3, has_spare: Bool, rounds: [Round; 3] }

data Kept { row: Row, values: List<u8> }

// `changed` has the ids that have changed since the base's line.
data Plain {
  values: List<u8> = [0, 0, 0, 0],
  changed: Set<Int> = Set(),
  base: Int = 0,
  number: Int = 0,
  may_store: Bool,
}

// Returns whether that was a change.
fn Plain.write(edit self, write: Write) -> Bool {
  set([write.id], [write.value])
  is_change = replace(edit @values[write.id], write.value) != write.value
  if is_change { @changed.add(write.id) }
  is_change
}

fn expect_stored(archive: Archive, kept: [Kept]) {
  expect rows(archive) == kept.map(it => it.row) and archive.check() == []
  for it in kept { expect restored(archive, it.row.0) == it.values }
}

fn is_needed(kept: [Kept], count: Int, number: Int) -> Bool {
  kept.last_items(count).any(it => it.row.0 == number)
    or kept.any(
      it => it.row.1 is :changes and it.row.2 == number and is_needed(kept, count, it.row.0)
    )
}

fn trim(count: Int, edit kept: List<Kept>) {
  removed = kept.map(it => it.row.0).filter(number => not is_needed(kept, count, number))
  archive = Archive.new("backups")
  expect_stored(archive, kept)
  expect archive.trim(count) == removed and archive.check() == []
  for number in removed { expect archive.restore(number) fails :not_stored(number) }
  kept.retain(it => not removed.has(it.row.0))
}

fn Plain.lacks_base(self, kind: Kind, kept: [Kept]) -> Bool {
  kind is :changes and @base != 0 and not kept.any(it => it.row.0 == @base)
}

fn Plain.play(edit self, round: Round, edit kept: List<Kept>) {
  expect records() == @values
  for write in round.before { _ = @write(write) }
  @number += 1
  if not @may_store or @lacks_base(round.kind, kept) {
    expect Snapshot.begin(round.kind) fails :not_delivered(_)
    return
  }

  count = if round.kind is :full { 4 } else { @changed.size }
  at_line = Kept { row: (@number, round.kind, @base, count), values: @values }
  var snapshot = Snapshot.begin(round.kind)
  for _ in 0..round.batches { _ = snapshot.copy_some() }
  is_changed_later = @write(round.during)
  if round.trim_to is some(newest) { trim(newest, edit kept) }
  if round.is_abandoned { return }
  if @lacks_base(round.kind, kept) {
    expect snapshot.finish() fails :not_delivered(_)
    return
  }

  _ = snapshot.finish()
  kept.push(at_line)
  (@base, @changed) = (@number, Set())
  if is_changed_later { @changed.add(round.during.id) }
}

fn run_program(archive: Archive, run: Run, edit kept: List<Kept>) {
  if run.choice is some(choice) and not kept.is_empty() {
    from = kept[Int(choice) % kept.size]
    var plain = Plain {
      values: from.values,
      base: from.row.0,
      number: kept[kept.size - 1].row.0,
      may_store: true,
    }

    table =
      archive.restore(plain.base, 1 << run.stripe_shift, if run.has_spare { 99 } else { 0 }, 1)
    with Sink = archive, Table = take table {
      for round in run.rounds { plain.play(round, edit kept) }
    }
  } else {
    var plain = Plain { may_store: kept.is_empty() }
    with Sink = archive, Table = layout {
      for round in run.rounds { plain.play(round, edit kept) }
    }
  }
}

test "each finished snapshot is listed and restores exactly, whatever each run starts from" (
  runs: [Run; 4],
) {
  archive = empty_archive("backups")
  var kept = List<Kept>()
  for run in runs {
    run_program(archive, run, edit kept)
    Disk.restart(0)
  }

  expect_stored(archive, kept)
}
