// What one listing of an archive's folder shows.

import io
import ./archive { ArchiveError, list_between_trims }
import ./file_names { parse_name }
import ./labels { read_archive_ids }
import ./snaptable { Stamp }

// - `id`: the archive's, or none if nothing in the folder gives it.
// - `stored`: oldest first.
internal data Catalog {
  id: Int? = none,
  has_marker: Bool = false,
  has_notice: Bool = false,
  stored: List<Stamp> = [],
  partial: List<Stamp> = [],
  tombstones: Set<Stamp> = Set(),
}

internal fn Catalog.read(folder: io.Folder) -> Catalog {
  var catalog = Catalog {}, markers = List<Int>()
  for name in list_between_trims(folder) {
    file = parse_name(name) else continue
    match file {
      :stored(stamp) => catalog.stored.push(stamp)
      :partial(stamp) => catalog.partial.push(stamp)
      :tombstone(stamp) => catalog.tombstones.add(stamp)
      :marker(id) => markers.push(id)
      :notice => catalog.has_notice = true
    }
  }

  catalog.stored.sort_by_int(stamp => stamp.number)
  catalog.has_marker = not markers.is_empty()
  ids = if catalog.has_marker { markers } else { read_archive_ids(folder, catalog.stored) }
  if ids.size > 1 { fail ArchiveError.mixed }
  catalog.id = ids.first()
  catalog
}

// A trim always keeps a snapshot. One by an earlier version of this package left no notice.
internal fn Catalog.is_lost(self) -> Bool {
  @stored.is_empty() and (@has_notice or not @tombstones.is_empty())
}

// There's one at most, unless a file was put here from outside.
internal fn Catalog.numbered(self, number: Int) -> [Stamp] {
  from = @stored.partition_point(stamp => stamp.number < number)
  @stored[from..@stored.partition_point(stamp => stamp.number <= number)]
}

internal fn Catalog.later_than(self, number: Int) -> [Stamp] {
  @stored[@stored.partition_point(stamp => stamp.number <= number)..]
}
