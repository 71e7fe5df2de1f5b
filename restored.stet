// A table that starts from a snapshot's records, and not from zeros.

part of snaptable

// Tells a snapshot from all others, including other tables' that have its number.
pub data Stamp { number: Int, table: Int }

// Where a restored table came from.
// - `archive`: the archive's random id.
// - `snapshot`: the one that it was restored from.
// - `stored`: all that the archive had then, which shows whether it has taken any since.
pub data Origin { archive: Int, snapshot: Stamp, stored: List<Stamp> }

// Each stripe's records, while they're being read. Nothing marks them as changed.
internal type Loader { layout: Layout, stripes: List<Records> }

internal fn Loader.new(layout: Layout) -> Loader {
  release_freed_lists(layout)
  Loader {
    layout,
    stripes: List.filled_by(layout.stripes, index => unpadded_records(layout, index)),
  }
}

internal inline fn Loader.set(edit self, id: Int, value: [u8]) {
  edit records = @stripes[id & (@layout.stripes - 1)]
  records.record(id >> @layout.stripes.trailing_zeros()).copy_from(value)
}

internal fn Loader.finish(take self, take origin: Origin) -> Restored {
  Loader { layout, stripes: loaded } = take self
  var stripes = List<LockedStripe>()
  for index, records in take loaded {
    stripes.push(LockedStripe { stripe: Stripe.of(layout, index, records, origin.snapshot.number) })
  }

  Restored { layout, origin: Frozen.of(origin), stripes }
}

// A table that has been read from an archive. It lasts for one block, as in
// `with Sink = …, Table = take restored { … }`.
//
// `stripes` is only `pub` so that the `with` can lend it, which spares a copy of every record.
pub unique type Restored {
  pub readonly layout: Layout,
  pub readonly origin: Frozen<Origin>,
  pub stripes: List<LockedStripe>,
}

pub Restored is Table {
  with Outlet = TableOutlet {}
  with Stripes = edit @stripes
  with Gate = GateState.restored(@layout, @origin)
}
