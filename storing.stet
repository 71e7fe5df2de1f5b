// How an archive takes a snapshot. The records go to a partial file as they arrive. `finish` syncs
// that, and then renames it, which is the one step that stores it.

part of archive

locked port Spool = Spooler

pub Archive is Sink {
  with Spool = Spooler.new()

  fn start(self, header: Header) -> Sink.start uses Spool, files {
    start_file(io.Folder.open_to_edit(@path), header) catch e {
      return if tasks.is_canceled() { :canceled } else { :refused("{e}") }
    }

    :done
  }

  fn put(self, ids: [Int], bytes: [u8]) fails SinkError uses Spool { Spool.add(ids, bytes) }

  fn finish(self, summary: Summary) -> Sink.finish uses Clock, Log, Random, Spool, Timer, files {
    claim (result is :done) == (Archive.store(_, summary) returned _)

    @store(summary) catch e {
      return if tasks.is_canceled() { :canceled } else { :refused("{e}") }
    }

    :done
  }
}

fn stamp_of(header: Header) -> Stamp { Stamp { number: header.number, table: header.table } }

// A restored table's own numbers are all above the one that it came from.
fn base_of(header: Header) -> Stamp {
  if header.origin is some(origin) and origin.snapshot.number == header.base {
    return origin.snapshot
  }

  Stamp { number: header.base, table: header.table }
}

// Whether this snapshot may come after those that are stored.
fn may_follow(catalog: Catalog, header: Header) -> Bool {
  // A program that forgets to restore can't bury the backups.
  claim if result and header.origin is none and not catalog.stored.is_empty() {
    any stamp in catalog.stored { stamp.table == header.table }
  }

  newest = catalog.stored.last() else return true
  is_restored_since =
    header.origin is some(origin) and origin.archive == catalog.id and origin.stored.has(newest)
  header.number > newest.number and (header.table == newest.table or is_restored_since)
}

// Fails unless the archive takes this snapshot.
fn admit(folder: io.Folder, catalog: Catalog, header: Header) {
  spec needs_base = header.kind is :changes and header.base != 0
  claim succeeds
    == (may_follow(catalog, header)
      and (not needs_base or any unswapped_label returned base {
        base.stamp.number == header.base and base.archive == catalog.id
      }))

  if not may_follow(catalog, header) {
    fail SinkError {
      reason: "this table didn't store the archive's newest snapshot, and wasn't restored since",
    }
  }

  if header.kind is :changes and header.base != 0 {
    _ = unswapped_label(folder, catalog, base_of(header)) catch Damage(damage) {
      fail SinkError { reason: "the archive lacks the base of these changes, since {damage}" }
    }
  }
}

fn start_file(folder: io.Folder, header: Header) {
  // This comes first, so that a table that's refused can't spoil another's snapshot.
  catalog = Catalog.read(folder)
  admit(folder, catalog, header)

  // The disk may not have room for both the leftovers and this.
  Spool.discard()
  remove_leftovers(folder, catalog, own: none)
  Spool.open(header, FileWriter.new(folder.create_new(partial_name(stamp_of(header)), none)))
}

fn Archive.store(self, summary: Summary) {
  // A snapshot gets its name only if it was admitted by what the folder had once it was locked.
  claim before Catalog.read(_) { io.File.lock returned _ }
  claim before admit(_, catalog, header) {
    Catalog.read returned catalog and header == summary.header
  }

  claim before FileWriter.finish(_, label) {
    admit returned _
      and label.stamp == stamp_of(summary.header)
      and label.kind == summary.header.kind
      and label.base == base_of(summary.header)
      and label.layout == summary.header.layout
  }

  // Its file and the folder have been synced by then, and the new name is durable too.
  claim before io.Folder.rename_new(durable: is_durable) {
    is_durable and FileWriter.finish returned _ and io.Folder.sync returned _
  }

  // What it renames is the file that it wrote.
  claim before io.Folder.rename_new(_, from) { FileWriter.is_at(_, _, from) returned true }
  claim succeeds == (io.Folder.rename_new returned _)

  var writer = Spool.close(summary)
  folder = io.Folder.open_to_edit(@path)

  // 1. Decide under the lock, since another program may have stored or trimmed since `start`.
  lock = lock_folder(folder)
  catalog = Catalog.read(folder)
  admit(folder, catalog, summary.header)
  label = new_label(catalog, summary.header, writer)

  // 2. Make all that the snapshot needs outlast a power cut. That includes the names of the marker
  //    and the base, since whoever made them may have been killed before it synced them.
  writer.finish(label)
  if not catalog.has_marker { @make_marker(folder, label.archive) }
  remove_leftovers(folder, catalog, own: label.stamp)
  folder.sync()

  // 3. Only then give it its name.
  rename_as_stored(folder, writer, label.stamp)
  _ = take lock
}

fn new_label(catalog: Catalog, header: Header, writer: FileWriter) -> Label {
  label = Label {
    archive: catalog.id else clock.random_id(Int.max_value()),
    stamp: stamp_of(header),
    kind: header.kind,
    base: base_of(header),
    previous: catalog.stored.last(),
    layout: header.layout,
    records: writer.records,
    checksum: writer.checksum(),
  }

  if not (label.is_possible() and can_be_named(label.stamp)) {
    fail SinkError { reason: "no table could have taken this snapshot" }
  }

  label
}

fn Archive.make_marker(self, folder: io.Folder, id: Int) {
  io.make_folders(@path)  // It's there already, but its name may not be durable.
  folder.create_new(marker_name(id), none).sync()
}

// Removes the partial files, apart from this snapshot's `own` if it has one yet.
fn remove_leftovers(folder: io.Folder, catalog: Catalog, own: Stamp?) {
  for stamp in catalog.partial {
    if stamp != own { folder.remove(partial_name(stamp), durable: false) }
  }
}

fn rename_as_stored(folder: io.Folder, writer: FileWriter, stamp: Stamp) {
  // The path may lead to another folder than it did at `start`, such as a copy of that one.
  if not writer.is_at(folder, partial_name(stamp)) {
    fail SinkError { reason: "the snapshot's file is no longer in the archive's folder" }
  }

  folder.rename_new(partial_name(stamp), stored_name(stamp))
}
