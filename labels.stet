// What the snapshots' labels say about whose they are. A snapshot counts as *swapped* if its label
// disagrees with the folder's listing, or if the next snapshot's label disowns it.

import io
import ./archive { Damage, Problem }
import ./catalog { Catalog }
import ./file_names { stored_name }
import ./snapshot_file { Flaw, Label, read_label_checking_size, read_label_ignoring_size }
import ./snaptable { Stamp }

// Reads a snapshot's label, and checks all that it can without reading the records.
internal fn unswapped_label(folder: io.Folder, catalog: Catalog, stamp: Stamp) -> Label {
  claim if succeeds {
    result.stamp == stamp and result.archive == catalog.id and result.is_possible()
  }

  label = label_matching_listing(folder, catalog, stamp, read_label_checking_size)
  if is_disowned(folder, catalog, stamp) { fail swapped(stamp) }
  label
}

// Fails unless the label is this archive's, fits its file's name, and has no rival for its number.
fn label_matching_listing(
  folder: io.Folder,
  catalog: Catalog,
  stamp: Stamp,
  read: fn(io.File) -> Label fails Flaw | io.Error,
) -> Label {
  if catalog.numbered(stamp.number).any(other => other != stamp) { fail swapped(stamp) }

  // A listing may miss a file that arrives during it, so only the open says that one is missing.
  label = with_file(folder, stamp, read)
  if label.stamp != stamp or label.archive != catalog.id { fail swapped(stamp) }
  label
}

// Whether the next snapshot with a label to go by came after a different one of this number. A
// copy of the archive has the same id, so nothing else shows up the copy's snapshots. That label is
// believed even if its own snapshot is cut short, or is disowned in turn.
fn is_disowned(folder: io.Folder, catalog: Catalog, stamp: Stamp) -> Bool {
  for next in catalog.later_than(stamp.number) {
    // A table never comes after another's snapshot with one of its own numbers.
    if next.table == stamp.table { return false }
    label = label_matching_listing(
      folder, catalog, next, read_label_ignoring_size,
    ) catch Damage(_) {
      continue
    }

    return [label.previous, label.base].any(it => it?.number == stamp.number and it != stamp)
  }

  false
}

fn swapped(stamp: Stamp) -> Damage { Damage { number: stamp.number, problem: :swapped } }

// Losing the marker mustn't lose the backups, so the snapshots can vouch for each other.
internal fn read_archive_ids(folder: io.Folder, stored: [Stamp]) -> List<Int> {
  var ids = List<Int>()
  for stamp in stored {
    file = folder.open(stored_name(stamp)) catch io.Error { reason: :missing, .. } { continue }
    label = read_label_checking_size(file) catch Flaw(_) { continue }
    ids.push_unique(label.archive)
  }

  ids
}

// Lets `read` have a snapshot's file, and blames that snapshot for what goes wrong with it.
internal fn with_file<R: Owned>(
  folder: io.Folder,
  stamp: Stamp,
  read: fn(io.File) -> R fails Flaw | io.Error,
) -> R fails Damage | io.Error {
  read(folder.open(stored_name(stamp))) catch e {
    problem: Problem = match e {
      Flaw(:cut_short) => :cut_short
      Flaw(:altered) => :altered
      io.Error(error) => match error.reason {
        :missing => :missing
        :canceled | :busy | :too_many => fail error  // These say nothing about the file.
        else => :unreadable(error)
      }
    }

    fail Damage { number: stamp.number, problem }
  }
}
