// A ready-made sink, which keeps snapshots in a folder, and can start a table from any of them.
//
//     archive = Archive.new("backups")
//     with Sink = archive, Table = archive.restore() {
//       _ = Snapshot.begin(:changes).finish()
//     }

pub module

part storing

import clock
import io
import ./catalog { Catalog, can_be_named, lock_name, marker_name, partial_name, stored_name }
import ./snapshot_file { FileWriter, Label }
import ./snaptable { Header, Kind, Layout, Sink, SinkError, Stamp, Summary }
import ./spool { Spooler }

pub type Archive { path: Path }

// The folder has to exist. Nothing is read or written until the archive is used.
pub fn Archive.new(folder: Path) -> Archive { Archive { path: folder } }

// - `mixed`: the folder has several archives' files, and nothing shows which are its own.
// - `disk`: the folder can't be read, or the call was canceled or ran out of time.
pub type ArchiveError = mixed | disk(io.Error)

ArchiveError is Shown {
  fn text(self) -> Text {
    match self {
      :mixed => "the folder has the files of more than one archive"
      :disk(error) => "{error}"
    }
  }
}

// What's wrong with the file of snapshot `number`.
pub data Damage { number: Int, problem: Problem }
pub type Problem = missing | cut_short | altered | swapped | unreadable(io.Error)

Damage is Shown {
  fn text(self) -> Text {
    match @problem {
      :missing => "snapshot {@number} is missing"
      :cut_short => "snapshot {@number} is cut short"
      :altered => "snapshot {@number} has been altered"
      :swapped => "snapshot {@number} has been swapped for another"
      :unreadable(error) => "snapshot {@number} can't be read: {error}"
    }
  }
}

// `records` counts those in the snapshot, and `layout` is that of the table that took it.
pub data Stored { number: Int, kind: Kind, base: Int, records: Size, layout: Layout }

// Listing reads no records, so only `check` finds all the damage that there is.
pub type Listed = stored(Stored) | damaged(Damage)

// Returns the stored snapshots, oldest first.
pub fn Archive.list(self) -> List<Listed> fails ArchiveError uses files.read {
  @read((folder, catalog) => catalog.stored.map(stamp => {
    label = catalog.label(folder, stamp) catch Damage(damage) { return Listed.damaged(damage) }
    :stored(Stored {
      number: stamp.number,
      kind: label.kind,
      base: label.base.number,
      records: label.records,
      layout: label.layout,
    })
  }))
}

fn Archive.read<R: Owned>(
  self,
  work: fn(io.Folder, Catalog) -> R fails ArchiveError | io.Error,
) -> R fails ArchiveError {
  {
    folder = io.Folder.open_to_read(@path)
    work(folder, Catalog.read(folder))
  } catch io.Error(error) {
    fail :disk(error)
  }
}
