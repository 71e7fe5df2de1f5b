// A ready-made sink, which keeps snapshots in a folder, and can start a table from any of them.
//
//     archive = Archive.new("backups")
//     with Sink = archive, Table = archive.restore() {
//       _ = Snapshot.begin(:changes).finish()
//     }

pub module

part reading, storing, trimming

import clock
import io
import tasks
import ./catalog { Catalog }
import ./chains { base_label, find_missing, read_chain }
import ./file_names {
  can_be_named, lock_name, marker_name, next_notice_name, notice_name, partial_name, stored_name,
  tombstone_name,
}
import ./labels { unswapped_label, with_file }
import ./snapshot_file { FileWriter, Label, check_entries, read_entries }
import ./snaptable {
  Header, Kind, Layout, Loader, Origin, Restored, Sink, SinkError, Stamp, Summary,
}
import ./spool { Spooler }

pub type Archive { path: Path }

// The folder has to exist. Nothing is read or written until the archive is used.
pub fn Archive.new(folder: Path) -> Archive { Archive { path: folder } }

// - `empty`, `not_stored`: the archive has no snapshots, or none with that number. Neither is
//   damage.
// - `damaged`: the snapshot is, or one that it needs.
// - `lost`: it has no snapshots, though it has been trimmed, and a trim always keeps one.
// - `mixed`: the folder has several archives' files, and nothing shows which are its own.
// - `disk`: the folder can't be read or trimmed, or the call was canceled or ran out of time.
pub type ArchiveError = empty | not_stored(Int) | damaged(Damage) | lost | mixed | disk(io.Error)

ArchiveError is Shown {
  fn text(self) -> Text {
    match self {
      :empty => "the archive has no snapshots"
      :not_stored(number) => "the archive has no snapshot {number}"
      :damaged(damage) => "{damage}"
      :lost => "the archive has lost all of its snapshots"
      :mixed => "the folder has the files of more than one archive"
      :disk(error) => "{error}"
    }
  }
}

// What's wrong with the file of snapshot `number`.
pub data Damage { number: Int, problem: Problem }
pub type Problem = missing | cut_short | altered | swapped | unreadable(io.Error)

Damage is Shown {
  fn text(self) -> Text {
    match @problem {
      :missing => "snapshot {@number} is missing"
      :cut_short => "snapshot {@number} is cut short"
      :altered => "snapshot {@number} has been altered"
      :swapped => "snapshot {@number} has been swapped for another"
      :unreadable(error) => "snapshot {@number} can't be read: {error}"
    }
  }
}

// `records` counts those in the snapshot, and `layout` is that of the table that took it.
pub data Stored { number: Int, kind: Kind, base: Int, records: Size, layout: Layout }

// Listing reads no records, so only `check` finds all the damage that there is.
pub type Listed = stored(Stored) | damaged(Damage)

// Returns the stored snapshots, oldest first.
pub fn Archive.list(self) -> List<Listed> fails ArchiveError uses files.read {
  @read_despite_trims(
    (folder, catalog) => catalog.stored.map(stamp => describe(folder, catalog, stamp)),
    shows_damage: snapshots => snapshots.any(listed => listed is :damaged(_)),
  )
}

fn describe(folder: io.Folder, catalog: Catalog, stamp: Stamp) -> Listed {
  label = unswapped_label(folder, catalog, stamp) catch Damage(damage) { return :damaged(damage) }
  :stored(Stored {
    number: stamp.number,
    kind: label.kind,
    base: label.base.number,
    records: label.records,
    layout: label.layout,
  })
}

// Snapshot `number` can't be restored, because of damage to it or to one that it needs.
pub data Unrestorable { number: Int, cause: Damage }

Unrestorable is Shown {
  fn text(self) -> Text { "snapshot {@number} can't be restored: {@cause}" }
}

// Reads every snapshot, and returns those that can't be restored, oldest first.
pub fn Archive.check(self) -> List<Unrestorable> fails ArchiveError uses files.read {
  @read_despite_trims(check_all, shows_damage: found => not found.is_empty())
}

fn check_all(folder: io.Folder, catalog: Catalog) -> List<Unrestorable> {
  if catalog.is_lost() { fail ArchiveError.lost }
  var causes = Map<Int, Damage>()
  for number in find_missing(folder, catalog) {
    causes[number] = Damage { number, problem: :missing }
  }

  for stamp in catalog.stored {
    label = check_snapshot(folder, catalog, stamp) catch Damage(cause) {
      causes[stamp.number] = cause
      continue
    }

    // Its base has been checked already, so no records are read twice.
    if label.needed() is some(base) and causes.get(base.number) is some(cause) {
      causes[stamp.number] = cause
    }
  }

  causes.map((number, cause) => Unrestorable { number, cause }).sorted_by(it => it.number)
}

// Reads all of a snapshot, and its base's label.
fn check_snapshot(folder: io.Folder, catalog: Catalog, stamp: Stamp) -> Label {
  claim if succeeds {
    result.stamp == stamp and check_entries(_, result) returned _
  }

  label = unswapped_label(folder, catalog, stamp)
  with_file(folder, stamp, file => check_entries(file, label))
  _ = base_label(folder, catalog, label)
  label
}

// Returns the table as it was at the line of snapshot `number`, or of the newest. Its layout is
// that snapshot's, apart from what's given here.
pub fn Archive.restore(
  self,
  number: Int? = none,
  stripes: Size? = none,
  spare_bytes: Size? = none,
  batch_bytes: Size? = none,
) -> Restored fails ArchiveError uses files.read {
  require if stripes is some(count) { count.is_power_of_two() }

  // It only starts again if a snapshot has left the folder meanwhile, and never asks for another.
  claim before restore_from(number: asked) {
    asked == number and (restore_from never called or last has_any_gone returned true)
  }

  claim succeeds == (restore_from returned _)

  @read_despite_trims(
    (folder, catalog) => restore_from(folder, catalog, number, stripes, spare_bytes, batch_bytes),
    shows_damage: _ => false,
  )
}

fn restore_from(
  folder: io.Folder,
  catalog: Catalog,
  number: Int?,
  stripes: Size?,
  spare_bytes: Size?,
  batch_bytes: Size?,
) -> Restored {
  // It tries one chain, so it never steps back to an older snapshot.
  claim read_chain.calls.size <= 1 and succeeds == (load returned _)
  claim before read_chain(_, _, stamp) { find_snapshot(number: number) returned stamp }
  claim before load(_, _, chain, _) { read_chain returned chain }

  chain = read_chain(folder, catalog, find_snapshot(folder, catalog, number))
  wanted = chain[0]
  layout = Layout {
    ..wanted.layout,
    stripes: stripes else wanted.layout.stripes,
    spare_bytes: spare_bytes else wanted.layout.spare_bytes,
    batch_bytes: batch_bytes else wanted.layout.batch_bytes,
  }

  load(folder, catalog, chain, layout)
}

// Returns the snapshot with that number, or else the newest.
fn find_snapshot(folder: io.Folder, catalog: Catalog, number: Int?) -> Stamp {
  if number is none and catalog.is_lost() { fail ArchiveError.lost }
  wanted = number else return catalog.stored.last() else fail ArchiveError.empty
  if catalog.numbered(wanted).first() is some(stamp) { return stamp }
  if find_missing(folder, catalog).has(wanted) { fail Damage { number: wanted, problem: :missing } }
  fail ArchiveError.not_stored(wanted)
}

fn load(folder: io.Folder, catalog: Catalog, chain: [Label], layout: Layout) -> Restored {
  // There's a table only once the whole chain has been read without a fault, oldest first.
  claim before read_records(_, label, _) {
    chain.get(chain.size - 1 - read_records.calls.size) == label
  }

  claim if succeeds {
    read_records never failed _ and read_records.calls.size == chain.size
  }

  claim if succeeds { result.origin.snapshot == chain[0].stamp }

  var loader = Loader.new(layout)
  for at, label in reverse chain {
    invariant read_records.calls.size == chain.size - at

    read_records(folder, label, (id, value) => loader.set(id, value))
  }

  loader.finish(Origin {
    archive: chain[0].archive,
    snapshot: chain[0].stamp,
    stored: catalog.stored,
  })
}

fn read_records(folder: io.Folder, label: Label, visit: fn(Int, [u8])) {
  with_file(folder, label.stamp, file => read_entries(file, label, visit))
}

// Keeps every other program from finishing a snapshot or trimming, until the result is dropped.
fn lock_folder(folder: io.Folder) -> io.File {
  file = folder.open_to_write(lock_name, durable: false)
  file.lock(wait: 0s)
  file
}

fn as_archive_call<R: Owned>(work: fn() -> R fails ArchiveError | Damage | io.Error) -> R
    fails ArchiveError {
  work() catch e {
    match e {
      ArchiveError(error) => fail error
      Damage(damage) => fail :damaged(damage)
      io.Error(error) => fail :disk(error)
    }
  }
}
