// Follows labels back to the earlier snapshots that they name: each one's base, and the one that
// was stored before it.

import io
import ./archive { Damage }
import ./catalog { Catalog }
import ./file_names { stored_name, tombstone_name }
import ./labels { unswapped_label }
import ./snapshot_file { Label }
import ./snaptable { Stamp }

// Returns the label of the snapshot that has to be restored before this one, if any does.
internal fn base_label(folder: io.Folder, catalog: Catalog, label: Label) -> Label? {
  base = unswapped_label(folder, catalog, try label.needed())
  if base.layout.records != label.layout.records
      or base.layout.record_size != label.layout.record_size {
    fail Damage { number: label.stamp.number, problem: :altered }
  }

  base
}

// Returns a snapshot's label, its base's, and so on back to a full snapshot or the table of zeros.
internal fn read_chain(folder: io.Folder, catalog: Catalog, stamp: Stamp) -> List<Label> {
  claim if succeeds {
    is_chain(result, stamp, catalog.id) and result[result.size - 1].needed() is none
  }

  var chain: List<Label> = [unswapped_label(folder, catalog, stamp)]
  while base_label(folder, catalog, chain[chain.size - 1]) is some(base) {
    invariant is_chain(chain, stamp, catalog.id)

    chain.push(base)
  }

  chain
}

// The first label is that snapshot's, and each of the others is the one that the last needs.
// They're all this archive's.
spec fn is_chain(labels: [Label], stamp: Stamp, archive: Int?) -> Bool {
  labels.size >= 1
    and labels[0].stamp == stamp
    and (every label in labels { label.archive == archive })
    and every at in 1..labels.size { labels[at - 1].needed() == labels[at].stamp }
}

// Returns the numbers of the snapshots that are gone and weren't trimmed, as far as the labels of
// the others show.
internal fn find_missing(folder: io.Folder, catalog: Catalog) -> Set<Int> {
  var numbers = Set<Int>()
  for stamp in catalog.stored {
    label = unswapped_label(folder, catalog, stamp) catch Damage(_) { continue }
    for earlier in [label.previous, label.needed()] {
      if earlier is some(it) and is_missing(folder, catalog, it) { numbers.add(it.number) }
    }
  }

  numbers
}

// This asks the disk, since a reader's catalog may lack files that arrived during the listing. A
// trim that was already under way can make a tombstone and remove its snapshot, and the listing
// then has neither.
fn is_missing(folder: io.Folder, catalog: Catalog, stamp: Stamp) -> Bool {
  catalog.numbered(stamp.number).is_empty()
    and not folder.exists(stored_name(stamp))
    and not folder.exists(tombstone_name(stamp))
}
