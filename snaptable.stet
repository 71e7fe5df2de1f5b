// A striped table of fixed-size records, which gives an exact point-in-time copy while threads keep
// committing changes to several records at once.

pub module

part outlet, restored, snapshot, stripes, table_id, transaction, writer

import tasks
import ./gate { GateState }
import ./memory { release_freed_lists, unpadded_records }
import ./prefetcher { Prefetcher }
import ./records { Records, is_record_of }
import ./stripe { NotHere, Stripe, Tally }

// Each step of a snapshot is taken in one place, whose claims say when. Some of those list an
// outlet operation after `except`, since a sink may itself call another sink, or write to another
// table.
claim never uses Gate.open except [Snapshot.begin]
claim never uses Stripes.prepare except [Snapshot.begin]
claim never uses Gate.draw_line except [Snapshot.begin]
claim never uses Stripes.collect except [Snapshot.copy_batch]
claim never uses Gate.mark_finished except [Snapshot.finish]
claim never uses Stripes.release except [end_snapshot]
claim never uses Gate.close except [end_snapshot]

// So is each step of a transaction.
claim never uses Stripes.set_table_id except [ensure_stripes_have_id]
claim never uses Stripes.load except [Transaction.attempt, Transaction.attempt_one]
claim never uses Stripes.store except [Transaction.attempt, Transaction.attempt_one]
claim never uses Stripes.cross except [take_side, Snapshot.begin]
claim never uses take_side except [Transaction.attempt]
claim never uses Transaction.attempt except [Writer.transact]
claim never uses Transaction.attempt_one except [Writer.transact]
claim never uses Transaction.hand_over except [Writer.transact]
claim never uses Gate.settle except [Transaction.hand_over, lose_handover]

// The shape of a table. Its records have the ids `0..records`, and start as zeros.
// - `stripes`: how many separately locked parts it has. Record `id` is in part `id % stripes`. Past
//   128, the runtime has parts share locks.
// - `spare_bytes`: the most that saved values may take, counting 8 bytes for each one's id. Each
//   stripe has an equal share. A writer that finds it full hands the value to the sink instead.
// - `batch_bytes`: how much the copier reads while it holds a stripe's lock, and so how long it can
//   hold a writer up. A batch has at least one record. To find changes, the copier may also read
//   all of the stripe's marks, which are two bits for each record.
pub data Layout {
  records: Size,
  record_size: Size,
  stripes: Size = 128,
  spare_bytes: Size = 4 << 20,
  batch_bytes: Size = 16 << 10,
} where record_size >= 1 and stripes.is_power_of_two()

// `with Sink = …, Table = Layout { … } { … }` makes a table that lasts for the block. Put that
// around the call that starts the threads. All of its snapshots go to the sink that's nearest at
// that `with`.
pub port Table {}

pub Layout is Table {
  with Outlet = TableOutlet {}
  with Stripes = new_stripes(self)
  with Gate = GateState.new(self)
}

fn new_stripes(layout: Layout) -> List<LockedStripe> {
  release_freed_lists(layout)
  List.filled_by(layout.stripes, index => LockedStripe { stripe: Stripe.new(layout, index) })
}

// A Table's three parts are Stripes, Gate and Outlet. A caller only names them in a `uses` list.
locked port Gate = GateState
