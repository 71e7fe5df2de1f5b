// A table's random id, and the three mistakes that it catches. The gate draws it, and the table's
// first writer or snapshot gives it to the stripes.

part of snaptable

// Returns the id that the stripes have, after giving them the gate's if they had none. They're told
// in order, so if the last one knows, they all do.
fn ensure_stripes_have_id(stripes: Size) -> Int {
  claim before Stripes.set_table_id(key, table) {
    Gate.identify returned table
      and every earlier in 0..key { Stripes.set_table_id(earlier) returned _ }
  }

  claim (result != 0 and Stripes.table_id(stripes - 1) returned result)
    or (Gate.identify returned result
      and every stripe in 0..stripes { Stripes.set_table_id(stripe) returned _ })

  known = Stripes.table_id(stripes - 1)
  if known != 0 { return known }

  table = Gate.identify()
  for stripe in 0..stripes { Stripes.set_table_id(stripe, table) }
  table
}

// A Restored that's lent to a second `with` gets a new gate. That would start from the old base
// again, though the stripes have forgotten the changes since then. They still have the old gate's
// id.
fn check_not_reused(id_in_stripes: Int) {
  if id_in_stripes != Gate.table_id() { panic("this restored table was used in an earlier `with`") }
}

// A snapshot's calls go to the nearest table, which may have a snapshot with the same number.
fn check_snapshot_in_own_table(table: Int) {
  if Gate.table_id() != table { panic("this Snapshot was begun in another table") }
}

// `Stripe.load` checks a writer's id, under the lock that a transaction takes anyway. This is
// called once the stripes are unlocked, so that the panic needn't end the whole process.
fn refuse_writer_of_other_table() -> never { panic("this Writer was made in another table") }
