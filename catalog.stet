// What one listing of an archive's folder shows.

import io
import ./archive { ArchiveError, Damage, Problem, list_between_trims }
import ./file_names { parse_name, stored_name, tombstone_name }
import ./snapshot_file { Flaw, Label, read_label, read_label_alone }
import ./snaptable { Stamp }

// - `id`: the archive's, or none if nothing in the folder gives it.
// - `stored`: oldest first.
internal data Catalog {
  id: Int? = none,
  has_marker: Bool = false,
  has_notice: Bool = false,
  stored: List<Stamp> = [],
  partial: List<Stamp> = [],
  tombstones: Set<Stamp> = Set(),
}

internal fn Catalog.read(folder: io.Folder) -> Catalog {
  var catalog = Catalog {}, markers = List<Int>()
  for name in list_between_trims(folder) {
    file = parse_name(name) else continue
    match file {
      :stored(stamp) => catalog.stored.push(stamp)
      :partial(stamp) => catalog.partial.push(stamp)
      :tombstone(stamp) => catalog.tombstones.add(stamp)
      :marker(id) => markers.push(id)
      :notice => catalog.has_notice = true
    }
  }

  catalog.stored.sort_by_int(stamp => stamp.number)
  catalog.has_marker = not markers.is_empty()
  ids = if catalog.has_marker { markers } else { read_archive_ids(folder, catalog.stored) }
  if ids.size > 1 { fail ArchiveError.mixed }
  catalog.id = ids.first()
  catalog
}

// Losing the marker mustn't lose the backups, so the snapshots can vouch for each other.
fn read_archive_ids(folder: io.Folder, stored: [Stamp]) -> List<Int> {
  var ids = List<Int>()
  for stamp in stored {
    file = folder.open(stored_name(stamp)) catch io.Error { reason: :missing, .. } { continue }
    label = read_label(file) catch Flaw(_) { continue }
    ids.push_unique(label.archive)
  }

  ids
}

// A trim always keeps a snapshot. One by an earlier version of this package left no notice.
internal fn Catalog.is_lost(self) -> Bool {
  @stored.is_empty() and (@has_notice or not @tombstones.is_empty())
}

// There's one at most, unless a file was put here from outside.
internal fn Catalog.numbered(self, number: Int) -> [Stamp] {
  from = @stored.partition_point(stamp => stamp.number < number)
  @stored[from..@stored.partition_point(stamp => stamp.number <= number)]
}

// Returns the snapshot with that number, or else the newest.
internal fn Catalog.find(self, folder: io.Folder, number: Int?) -> Stamp {
  if number is none and @is_lost() { fail ArchiveError.lost }
  wanted = number else return @stored.last() else fail ArchiveError.empty
  if @numbered(wanted).first() is some(stamp) { return stamp }
  if @removed(folder).has(wanted) { fail Damage { number: wanted, problem: :missing } }
  fail ArchiveError.not_stored(wanted)
}

// Returns the numbers of the snapshots that are gone and weren't trimmed, as far as the labels of
// the others show.
internal fn Catalog.removed(self, folder: io.Folder) -> Set<Int> {
  var numbers = Set<Int>()
  for stamp in @stored {
    label = @label(folder, stamp) catch Damage(_) { continue }
    for earlier in [label.previous, label.needed()] {
      if earlier is some(it)
          and @numbered(it.number).is_empty()
          and not folder.exists(stored_name(it))
          and not folder.exists(tombstone_name(it)) {
        numbers.add(it.number)
      }
    }
  }

  numbers
}

// Reads a snapshot's label, and checks all that it can without reading the records.
internal fn Catalog.label(self, folder: io.Folder, stamp: Stamp) -> Label {
  claim if succeeds {
    result.stamp == stamp and result.archive == @id and result.is_possible()
  }

  label = @own_label(folder, stamp, read_label)
  if @is_disowned(folder, stamp) { fail Damage { number: stamp.number, problem: :swapped } }
  label
}

// Fails unless the label is this archive's, fits its file's name, and has no rival for its number.
fn Catalog.own_label(
  self,
  folder: io.Folder,
  stamp: Stamp,
  read: fn(io.File) -> Label fails Flaw | io.Error,
) -> Label {
  swapped = Damage { number: stamp.number, problem: :swapped }
  if @numbered(stamp.number).any(other => other != stamp) { fail swapped }

  // A listing may miss a file that arrives during it, so only the open says that one is missing.
  label = with_file(folder, stamp, read)
  if label.stamp != stamp or label.archive != @id { fail swapped }
  label
}

// Whether the next snapshot with a label to go by came after a different one of this number. A
// copy of the archive has the same id, so nothing else shows up the copy's snapshots.
fn Catalog.is_disowned(self, folder: io.Folder, stamp: Stamp) -> Bool {
  for next in @stored[@stored.partition_point(it => it.number <= stamp.number)..] {
    // A table never comes after another's snapshot with one of its own numbers.
    if next.table == stamp.table { return false }
    label = @own_label(folder, next, read_label_alone) catch Damage(_) { continue }
    return [label.previous, label.base].any(it => it?.number == stamp.number and it != stamp)
  }

  false
}

// Returns the label of the snapshot that has to be restored before this one, if any does.
internal fn Catalog.base_label(self, folder: io.Folder, label: Label) -> Label? {
  base = @label(folder, try label.needed())
  if base.layout.records != label.layout.records
      or base.layout.record_size != label.layout.record_size {
    fail Damage { number: label.stamp.number, problem: :altered }
  }

  base
}

// Returns a snapshot's label, its base's, and so on back to a full snapshot or the table of zeros.
internal fn Catalog.chain(self, folder: io.Folder, stamp: Stamp) -> List<Label> {
  claim if succeeds {
    is_chain(result, stamp, @id) and result[result.size - 1].needed() is none
  }

  var labels: List<Label> = [@label(folder, stamp)]
  while @base_label(folder, labels[labels.size - 1]) is some(base) {
    invariant is_chain(labels, stamp, @id)

    labels.push(base)
  }

  labels
}

// The first label is that snapshot's, and each of the others is the one that the last needs.
// They're all this archive's.
spec fn is_chain(labels: [Label], stamp: Stamp, archive: Int?) -> Bool {
  labels.size >= 1
    and labels[0].stamp == stamp
    and (every label in labels { label.archive == archive })
    and every at in 1..labels.size { labels[at - 1].needed() == labels[at].stamp }
}

// Lets `read` have a snapshot's file, and blames that snapshot for what goes wrong with it.
internal fn with_file<R: Owned>(
  folder: io.Folder,
  stamp: Stamp,
  read: fn(io.File) -> R fails Flaw | io.Error,
) -> R fails Damage | io.Error {
  read(folder.open(stored_name(stamp))) catch e {
    problem: Problem = match e {
      Flaw(:cut_short) => :cut_short
      Flaw(:altered) => :altered
      io.Error(error) => match error.reason {
        :missing => :missing
        :canceled | :busy | :too_many => fail error  // These say nothing about the file.
        else => :unreadable(error)
      }
    }

    fail Damage { number: stamp.number, problem }
  }
}
