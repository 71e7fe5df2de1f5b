// How an archive sheds its older snapshots. A label only refers to older ones, so they're removed
// newest first, and the archive is sound wherever that stops.

part of archive

pub data BadCount { count: Int }

BadCount is Shown {
  fn text(self) -> Text { "a trim has to keep at least one snapshot, and not {@count}" }
}

// Removes all but the newest `count` snapshots and those that they need, and returns the numbers
// that it removed, oldest first. If one that it would keep is damaged, it removes nothing.
//
// It fails with a `:disk` error of `:busy` if a snapshot is finishing or another trim is running.
pub fn Archive.trim(self, count: Int) -> List<Int> fails ArchiveError | BadCount
    uses Clock, Log, Random, Timer, files {
  if count < 1 { fail BadCount { count } }
  as_archive_call(() => trim_folder(io.Folder.open_to_edit(@path), count))
}

fn trim_folder(folder: io.Folder, count: Int) -> List<Int> {
  // No snapshot can be stored meanwhile, so none can come to need one that's being removed.
  lock = lock_folder(folder)
  catalog = Catalog.read(folder)
  kept = find_kept(folder, catalog, count)
  unwanted = catalog.stored.filter(stamp => not kept.has(stamp))
  tombstones = tombstones_for(catalog, kept)

  for stamp in tombstones {
    if not catalog.tombstones.has(stamp) { folder.create_new(tombstone_name(stamp), none).sync() }
  }

  // Those names have to outlast a power cut if any removal does. So does all that the catalog
  // shows, which may be the work of a program that was killed before it synced.
  folder.sync()
  for stamp in reverse unwanted { folder.remove(stored_name(stamp)) }
  for stamp in catalog.tombstones {
    if not tombstones.has(stamp) { folder.remove(tombstone_name(stamp)) }
  }

  _ = take lock
  var numbers = unwanted.map(stamp => stamp.number)
  numbers.dedup()
  numbers
}

// The snapshots that stay, each with the one that was stored before it.
type Kept = Map<Stamp, Stamp?>

// Fails if any of them is damaged.
fn find_kept(folder: io.Folder, catalog: Catalog, count: Int) -> Kept {
  var kept = Kept()
  for newest in catalog.stored.last_items(count) {
    var next: Stamp? = newest
    while next is some(stamp) and not kept.has(stamp) {
      label = check_snapshot(folder, catalog, stamp)
      kept[stamp] = label.previous
      next = label.needed()
    }
  }

  kept
}

// The trimmed snapshots that a kept one would show as missing. One that was deleted by hand isn't
// among them.
fn tombstones_for(catalog: Catalog, kept: Kept) -> Set<Stamp> {
  var stamps = Set<Stamp>()
  for _, previous in kept {
    stamp = previous else continue
    is_trimmed = match catalog.numbered(stamp.number).first() {
      some(listed) => not kept.has(listed)
      none => catalog.tombstones.has(stamp)
    }

    if is_trimmed { stamps.add(stamp) }
  }

  stamps
}
