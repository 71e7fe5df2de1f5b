// The names of an archive's files. Any others in its folder are left alone.
// - `NUMBER-TABLE.snapshot`: a stored snapshot. It's whole when it gets this name, and never
//   changes after that, so readers need no lock.
// - `NUMBER-TABLE.partial`: one that's being stored, or that never finished.
// - `ID.archive`: an empty *marker*, whose name has the archive's random id. Each snapshot's label
//   has that too, which shows up another archive's.
// - `trimmed-NUMBER-TABLE`: an empty *tombstone*, which shows that a snapshot was trimmed and not
//   lost. It's only there while the next snapshot is, whose label still names that one.
// - `snaptable.lock`: locked while a snapshot is being finished, or the archive trimmed.
// - `snaptable.trimmed`: an empty *notice*, which each trim replaces before it removes anything.
//   The next one is made as `snaptable.trimming`.

import ./snaptable { Stamp }

internal const lock_name = "snaptable.lock"
internal const notice_name = "snaptable.trimmed"
internal const next_notice_name = "snaptable.trimming"
const tombstone_prefix = "trimmed-"
const id_digits = 16

internal fn stored_name(stamp: Stamp) -> Text { "{stem_of(stamp)}.snapshot" }

internal fn partial_name(stamp: Stamp) -> Text { "{stem_of(stamp)}.partial" }

internal fn tombstone_name(stamp: Stamp) -> Text { "{tombstone_prefix}{stem_of(stamp)}" }

internal fn marker_name(archive: Int) -> Text { "{archive.hex(id_digits)}.archive" }

fn stem_of(stamp: Stamp) -> Text { "{stamp.number.zero_pad(8)}-{stamp.table.hex(id_digits)}" }

// The files that say something about what an archive holds.
internal type ArchiveFile = stored(Stamp) | partial(Stamp) | tombstone(Stamp) | marker(Int) | notice

// A name only counts if it's spelled just as the archive would spell it.
internal inline fn parse_name(name: Str) -> ArchiveFile? {
  (stem, extension) = name.cut('.')
  match extension {
    some("snapshot") => :stored(try parse_stamp(stem))
    some("partial") => :partial(try parse_stamp(stem))
    some("archive") => :marker(try parse_id(stem))
    some(_) => if name == notice_name { :notice } else { none }
    none => :tombstone(try parse_stamp(try stem.strip_prefix(tombstone_prefix)))
  }
}

fn parse_id(stem: Str) -> Int? {
  id = try stem.bytes.parse_digits(16)
  if id.hex(id_digits) == stem { id } else { none }
}

fn parse_stamp(stem: Str) -> Stamp? {
  (number, table) = stem.cut('-')
  stamp = Stamp {
    number: try Size.of(try number.bytes.parse_digits(10)),
    table: try (try table).bytes.parse_digits(16),
  }

  if stamp.number >= 1 and stem_of(stamp) == stem { stamp } else { none }
}

// A table's own stamps always can. One from a header that was built by hand might not.
internal fn can_be_named(stamp: Stamp) -> Bool { parse_stamp(stem_of(stamp)) == stamp }
