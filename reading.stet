// How a list, a check or a restore survives another program's trim. A reader takes no lock, since
// that would fail other programs' snapshots and trims. So a trim can come at either of two times,
// and each has its own retry:
//
// 1. *During the listing,* which may then lack the newest snapshot. Nothing would look wrong
//    afterward: the archive would just seem older, or empty. So `list_between_trims` watches the
//    trims' notice, and lists again if one began.
// 2. *After it,* when a listed snapshot that has gone looks like damage. The notice can't show
//    that, since the trim may have replaced it before the listing began. So `read_despite_trims`
//    believes damage only if every listed snapshot is still there, and otherwise starts again.

part of archive

// A listing is only sure to have the files that were there throughout. So one that spans a store
// and a trim can miss both the new snapshot and those before it. A trim that was already under way
// can't cause that, since it keeps the snapshot that was newest when the listing began.
internal fn list_between_trims(folder: io.Folder) -> List<Text> {
  loop {
    // While this is open, no later notice can be given its inode.
    notice = open_notice(folder)
    before = if notice is some(file) { some(file.stat()) } else { folder.stat(notice_name) }
    names = folder.list_names()
    if folder.stat(notice_name) == before { return names }
  }
}

// A notice that can't be opened mustn't put the backups out of reach.
fn open_notice(folder: io.Folder) -> io.File? {
  folder.open(notice_name) catch e {
    if e.reason is :missing | :denied | :link | :is_folder | :not_file { return none }
    fail e
  }
}

// `work` may fail with the damage that it meets, or return an outcome that `shows_damage`.
fn Archive.read_despite_trims<R: Owned>(
  self,
  work: fn(io.Folder, Catalog) -> R fails ArchiveError | Damage | io.Error,
  shows_damage: fn(R) -> Bool,
) -> R fails ArchiveError {
  as_archive_call(() => {
    folder = io.Folder.open_to_read(@path)
    loop {
      catalog = Catalog.read(folder)
      outcome = work(folder, catalog) catch Damage(damage) {
        if has_any_gone(folder, catalog) { continue }
        fail damage
      }

      if not (shows_damage(outcome) and has_any_gone(folder, catalog)) { return outcome }
    }
  })
}

// Whether any of the catalog's snapshots has since left the folder.
fn has_any_gone(folder: io.Folder, catalog: Catalog) -> Bool {
  latest = Catalog.read(folder)
  catalog.stored.any(stamp => not latest.numbered(stamp.number).has(stamp))
}
