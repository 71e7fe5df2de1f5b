// How a table gets the memory for its records. Two tricks here rely on how Stet's runtime was
// measured to behave, and test/later_tables.stet fails if they start to cost memory.
//
// 1. A large stripe is *padded,* so that most of it is in huge pages and writers wait less for it.
//    The padding is never touched, so it takes no memory as long as it's fresh from the system.
// 2. The runtime would reuse an earlier table's lists and clear them, padding and all. So it's made
//    to give those back first.

import ./records { Records }
import ./snaptable { Layout }
import ./stripe { slot_count }

const huge_page = 2 << 20

// The runtime starts a large list a little over this far before a huge page's boundary.
const lead = 60 << 10

// The runtime keeps a freed list for reuse unless it's over 32 MiB, as one of this size is.
const too_large_to_keep = (32 << 20) + (256 << 10)

// Returns the records for a stripe of a new table.
internal fn padded_records(layout: Layout, index: Size) -> Records {
  Records.new(
    slot_count(layout, index),
    layout.record_size,
    padding_for(stripe_size(layout, index)),
  )
}

// Returns the records for a stripe of a restored table. It goes without padding to save memory:
// before there was the second trick, a program's second restore of ten million records peaked at
// 784 MiB with padding, and at 621 without.
internal fn unpadded_records(layout: Layout, index: Size) -> Records {
  Records.new(slot_count(layout, index), layout.record_size, padding: 0)
}

fn stripe_size(layout: Layout, index: Size) -> Size {
  slot_count(layout, index) * layout.record_size
}

// The runtime gives a list huge pages, except for the first one and any part of one at its end.
// The padding moves that part into the first one.
fn padding_for(size: Size) -> Size {
  if size < huge_page { 0 } else { lead + huge_page - size % huge_page }
}

// Has the runtime give freed lists back to the system. Call it before a table's records are made.
//
// Stet has no call for that. So this takes them up a piece at a time, and grows each piece until
// it's too large to keep. None of that room is touched.
internal fn release_freed_lists(layout: Layout) {
  var total = 0
  for index in 0..layout.stripes {
    size = stripe_size(layout, index)
    total += padding_for(size) + size
  }

  // A memory limit that fits a smaller table mightn't allow it.
  if total < too_large_to_keep { return }

  // A piece is as large as the smallest padded list, and takes up a whole freed one. There are some
  // to spare, since the program may have freed other lists too.
  for _ in 0..min(2 * layout.stripes, total / huge_page) {
    var piece = List<u8>()
    piece.reserve_exact(padding_for(huge_page) + huge_page)
    piece.reserve_exact(too_large_to_keep)
  }
}
