// How an archive sheds its older snapshots. A label only refers to older ones, so they're removed
// newest first, and the archive is sound wherever that stops.

part of archive

pub data BadCount { count: Int }

BadCount is Shown {
  fn text(self) -> Text { "a trim has to keep at least one snapshot, and not {@count}" }
}

// Removes all but the newest `count` snapshots and those that they need, and returns the numbers
// that it removed, oldest first. If one that it would keep is damaged, it removes nothing.
//
// It fails with a `:disk` error of `:busy` if a snapshot is finishing or another trim is running.
pub fn Archive.trim(self, count: Int) -> List<Int> fails ArchiveError | BadCount
    uses Clock, Log, Random, Timer, files {
  claim (fails BadCount(_)) == (count < 1)
  claim before trim_folder(_, newest) { newest == count and count >= 1 }
  claim succeeds == (trim_folder returned _)
  claim never uses files except [io.Folder.open_to_edit, trim_folder]

  if count < 1 { fail BadCount { count } }
  as_archive_call(() => trim_folder(io.Folder.open_to_edit(@path), count))
}

fn trim_folder(folder: io.Folder, count: Int) -> List<Int> {
  // It goes by what the folder had once it was locked.
  claim before Catalog.read(_) { io.File.lock returned _ }
  claim before find_kept(_, catalog, newest) {
    Catalog.read returned catalog and newest == count and find_kept never called
  }

  // It removes nothing until those that stay have been checked and the folder synced. It then only
  // removes other snapshots, and tombstones.
  claim before io.Folder.remove(_, name, is_durable) {
    is_durable and io.Folder.sync returned _ and any find_kept(_, catalog, _) returned kept {
      (any stamp in catalog.stored { name == stored_name(stamp) and not kept.has(stamp) })
        or any stamp in catalog.tombstones { name == tombstone_name(stamp) }
    }
  }

  // Readers can tell by then that it has begun.
  claim before io.Folder.remove(_, _, _) { replace_notice returned _ }

  claim never uses files except [
    files.read,
    lock_folder,
    replace_notice,
    io.Folder.create_new,
    io.File.sync,
    io.Folder.sync,
    io.Folder.remove,
  ]

  // It only succeeds once all the others have gone.
  claim if succeeds {
    any find_kept(_, catalog, _) returned kept {
      every stamp in catalog.stored { kept.has(stamp) or remove_snapshot(_, stamp) returned _ }
    }
  }

  // 1. Decide under the lock, so that no new snapshot can come to need one that's being removed.
  lock = lock_folder(folder)
  catalog = Catalog.read(folder)
  if catalog.is_lost() { fail ArchiveError.lost }
  kept = find_kept(folder, catalog, count)
  unwanted = catalog.stored.filter(stamp => not kept.has(stamp))
  tombstones = tombstones_for(catalog, kept)

  // 2. Tell readers, and sync that before any removal can outlast a power cut. That also syncs all
  //    that the catalog shows, which may be the work of a program that was killed before it could.
  if not unwanted.is_empty() or tombstones != catalog.tombstones { replace_notice(folder) }
  add_tombstones(folder, catalog, tombstones)
  folder.sync()

  // 3. Remove the snapshots, and only then the tombstones that their labels needed.
  remove_newest_first(folder, unwanted)
  remove_other_tombstones(folder, catalog, tombstones)
  _ = take lock

  distinct_numbers(unwanted)
}

// Has any reader that's in `list_between_trims` list again. This takes no free bytes on the disk
// and, unlike a save, no right to write the last notice, which may be another user's.
fn replace_notice(folder: io.Folder) {
  claim before io.Folder.rename(_, from, to) { from == next_notice_name and to == notice_name }
  claim succeeds == (io.Folder.rename returned _)
  claim never uses files except [io.Folder.open_to_write, io.Folder.rename]

  _ = folder.open_to_write(next_notice_name, durable: false)
  folder.rename(next_notice_name, notice_name)
}

fn remove_newest_first(folder: io.Folder, unwanted: [Stamp]) {
  claim if succeeds {
    every stamp in unwanted { remove_snapshot(_, stamp) returned _ }
  }

  for stamp in reverse unwanted { remove_snapshot(folder, stamp) }
}

// Each removal is synced, or a power cut could bring back changes without their base.
fn remove_snapshot(folder: io.Folder, stamp: Stamp) {
  claim before io.Folder.remove(_, name, is_durable) { name == stored_name(stamp) and is_durable }
  claim succeeds == (io.Folder.remove returned _)

  folder.remove(stored_name(stamp))
}

// Two files have one number if one was put here from outside.
fn distinct_numbers(stamps: [Stamp]) -> List<Int> {
  var numbers = stamps.map(stamp => stamp.number)
  numbers.dedup()
  numbers
}

// The snapshots that stay, each with the one that was stored before it.
type Kept = Map<Stamp, Stamp?>

// Fails if any of them is damaged.
fn find_kept(folder: io.Folder, catalog: Catalog, count: Int) -> Kept {
  claim if succeeds {
    every at, stamp in catalog.stored {
      if catalog.stored.size - at <= count { result.has(stamp) }
    }
  }

  // Each has passed the check, and none is left without its base.
  claim if succeeds {
    every stamp, _ in result { is_whole(stamp, result, none) }
  }

  var kept = Kept()
  for newest in catalog.stored.last_items(count) {
    invariant every other, _ in kept { is_whole(other, kept, none) }

    var next: Stamp? = newest
    while next is some(stamp) and not kept.has(stamp) {
      invariant kept.has(newest) or next == newest
      invariant every other, _ in kept { is_whole(other, kept, next) }

      label = check_snapshot(folder, catalog, stamp)
      kept[stamp] = label.previous
      next = label.needed()
    }
  }

  kept
}

// The snapshot has passed the check, and any base that it needs is kept, or is the `next` to be.
spec fn is_whole(stamp: Stamp, kept: Kept, next: Stamp?) -> Bool {
  any check_snapshot(_, _, checked) returned label {
    checked == stamp and if label.needed() is some(base) { kept.has(base) or next == base }
  }
}

// The trimmed snapshots that a kept one would show as missing. One that was deleted by hand isn't
// among them.
fn tombstones_for(catalog: Catalog, kept: Kept) -> Set<Stamp> {
  var stamps = Set<Stamp>()
  for _, previous in kept {
    stamp = previous else continue
    is_trimmed = match catalog.numbered(stamp.number).first() {
      some(listed) => not kept.has(listed)
      none => catalog.tombstones.has(stamp)
    }

    if is_trimmed { stamps.add(stamp) }
  }

  stamps
}

fn add_tombstones(folder: io.Folder, catalog: Catalog, wanted: Set<Stamp>) {
  for stamp in wanted {
    if not catalog.tombstones.has(stamp) { folder.create_new(tombstone_name(stamp), none).sync() }
  }
}

fn remove_other_tombstones(folder: io.Folder, catalog: Catalog, wanted: Set<Stamp>) {
  for stamp in catalog.tombstones {
    if not wanted.has(stamp) { folder.remove(tombstone_name(stamp)) }
  }
}
