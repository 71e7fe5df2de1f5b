// How a transaction runs. It holds the locks of all its records' stripes from its first read to its
// last write, and then hands over any old values that they had no room for.

part of snaptable

// A transaction on more stripes than this locks them all, since each call in an `atomic` block
// searches the block's keys. The runtime has only this many locks to share among them anyway.
const max_keys = 128

// Claims can't name the calls of a function parameter, so a transaction makes them through this.
inline fn Draft.apply<R: Owned>(edit self, change: fn(edit Draft) -> R) -> R { change(edit self) }

spec fn Draft.has(self, index: Int, value: [u8]) -> Bool {
  value.size == @record_size and is_record_of(@bytes, index, value, 0, @record_size)
}

// A draft, and what it takes to commit it. The caller's function is only lent the draft.
// - `table`: the id of the table that it's for. Any other's stripes refuse to give it a record.
// - `handover_ids`: after a commit, the records whose old values the writer has to hand over. Those
//   values are then the draft's first records.
type Transaction { draft: Draft, table: Int, stripe_mask: Int, handover_ids: List<Int> = [] }
  claim every method { @table == old @table and @stripe_mask == old @stripe_mask }

fn Transaction.new(layout: Layout, table: Int) -> Transaction {
  Transaction {
    draft: Draft { record_size: layout.record_size },
    table,
    stripe_mask: layout.stripes - 1,
  }
}

fn Transaction.stripe_of(self, id: Int) -> Int { id & @stripe_mask }

inline fn Transaction.reset(edit self, size: Size) {
  @draft.size = size
  @draft.bytes.grow_to(size * @draft.record_size, 0)
  @draft.is_kept = true
  @handover_ids.clear()
}

// Returns whether any of the stripes is preparing for a line.
inline fn Transaction.load(edit self, ids: [Int]) -> Bool {
  claim if succeeds {
    is_loaded(@draft, ids, @stripe_mask) and result == (Stripes.load returned true)
  }

  var is_preparing = false
  for index, id in ids {
    // allow(slow-guard): it searches the block's keys, of which there are at most `max_keys`.
    if Stripes.load(@stripe_of(id), @table, id, edit @draft.record(index)) { is_preparing = true }
  }

  is_preparing
}

inline fn Transaction.store(edit self, ids: [Int]) {
  proved require @handover_ids.is_empty()
  claim Stripes.store.calls.size == ids.size
  claim before Stripes.store(key, id, value) {
    is_next_write(old @draft, ids, old @stripe_mask, key, id, value)
  }

  claim @has_handovers()

  size = @draft.record_size
  for index, id in ids {
    // Old values only move to places that have been stored already.
    invariant @handover_ids.size <= index and @has_handovers()
    invariant @draft.bytes.size == old @draft.bytes.size
      and every at in index * size..@draft.bytes.size { @draft.bytes[at] == (old @draft.bytes)[at] }

    // allow(slow-guard): it searches the block's keys, of which there are at most `max_keys`.
    if Stripes.store(@stripe_of(id), id, edit @draft.record(index)) {
      @draft.bytes.copy_items(index * size, @handover_ids.size * size, size)
      @handover_ids.push(id)
    }
  }
}

// The draft has what each record's own stripe gave for it.
spec fn is_loaded(draft: Draft, ids: [Int], stripe_mask: Int) -> Bool {
  every index, id in ids {
    any Stripes.load(key, _, loaded, value) returned _ {
      key == id & stripe_mask and loaded == id and draft.has(index, value)
    }
  }
}

// This write takes the draft's next record to its own stripe.
spec fn is_next_write(
  draft: Draft,
  ids: [Int],
  stripe_mask: Int,
  key: Int,
  id: Int,
  value: [u8],
) -> Bool {
  index = Stripes.store.calls.size
  ids.get(index) == id and key == id & stripe_mask and draft.has(index, value)
}

// All or nothing: the change ran, and every record was written unless it rolled back.
spec fn is_committed(records: Int) -> Bool {
  any Draft.apply(draft, _) returned _ {
    Stripes.store.calls.size == if draft.is_kept { records } else { 0 }
  }
}

spec fn has_done_nothing() -> Bool {
  Draft.apply never called and Stripes.cross never called and Stripes.store never called
}

// Runs a transaction. `drawn` is the gate's latest line, if the transaction has asked for it.
// Returns none, having done nothing, if it hasn't and needs to.
fn Transaction.attempt<R: Owned>(
  edit self,
  ids: [Int],
  stripes: [Int],
  drawn: Int?,
  change: fn(edit Draft) -> R,
) -> R? {
  proved require @handover_ids.is_empty()

  // It reads all of its records, takes a side if any stripe is preparing, and then runs the change.
  claim before Stripes.load(_, _, _, _) { has_done_nothing() }
  claim before take_side(keys, line) { keys == stripes and drawn == line and has_done_nothing() }

  claim before Draft.apply(draft, _) {
    Draft.apply never called
      and is_loaded(draft, ids, old @stripe_mask)
      and (take_side returned _) == (Stripes.load returned true)
  }

  // It writes just what the change left.
  claim before Stripes.store(key, id, value) {
    any Draft.apply(draft, _) returned _ {
      is_next_write(draft, ids, old @stripe_mask, key, id, value)
    }
  }

  claim (result is none) == (Stripes.load returned true and drawn is none)
  claim @has_handovers()
  claim Draft.apply.calls.size <= 1
  claim if result is none { has_done_nothing() } else { is_committed(ids.size) }

  (if stripes.size <= max_keys {
    atomic Stripes[..stripes] { @run_locked(ids, stripes, drawn, change) }
  } else {
    atomic Stripes { @run_locked(ids, stripes, drawn, change) }
  }) catch NotHere(_) {
    refuse_writer_of_other_table()
  }
}

inline fn Transaction.run_locked<R: Owned>(
  edit self,
  ids: [Int],
  stripes: [Int],
  drawn: Int?,
  change: fn(edit Draft) -> R,
) -> R? {
  proved require @handover_ids.is_empty()

  if @load(ids) { take_side(stripes, try drawn) }
  outcome = @draft.apply(change)
  if @draft.is_kept { @store(ids) }
  some(outcome)
}

// The same for a single record, which is the usual case and needs no lists. If its stripe is
// preparing, this returns none and leaves the transaction to `attempt`.
fn Transaction.attempt_one<R: Owned>(edit self, id: Int, change: fn(edit Draft) -> R) -> R? {
  // It reads its record, and runs the change only if the stripe isn't preparing.
  claim before Stripes.load(_, _, _, _) { has_done_nothing() }
  claim before Draft.apply(draft, _) {
    has_done_nothing()
      and is_loaded(draft, [id], old @stripe_mask)
      and Stripes.load never returned true
  }

  // It writes just what the change left.
  claim before Stripes.store(key, stored, value) {
    any Draft.apply(draft, _) returned _ {
      is_next_write(draft, [id], old @stripe_mask, key, stored, value)
    }
  }

  claim (result is none) == (Stripes.load returned true)
  claim if result is none { has_done_nothing() } else { is_committed(1) }
  claim @has_handovers()
  claim Draft.apply.calls.size <= 1

  @reset(1)
  stripe = @stripe_of(id)
  (atomic Stripes[stripe] {
    if Stripes.load(stripe, @table, id, edit @draft.record(0)) { return none }
    outcome = @draft.apply(change)
    if @draft.is_kept and Stripes.store(stripe, id, edit @draft.record(0)) {
      @handover_ids.push(id)
    }

    some(outcome)
  }) catch NotHere(_) {
    refuse_writer_of_other_table()
  }
}

// Puts all of a transaction's stripes on the same side of the line. It's after the line if the gate
// said that the line was drawn, or if one of its stripes has crossed since. Otherwise it began
// before the line and has seen nothing from after it, so it belongs in the snapshot.
//
// Stripes that it only reads cross too. If they didn't, a slower transaction could still change
// them before the line, and so be in the snapshot although this one never saw it.
fn take_side(stripes: [Int], drawn: Int) {
  claim before Stripes.cross(key, line) {
    stripes.has(key) and is_newest_line(line, stripes, drawn)
  }

  claim before Stripes.latest_line(key) { stripes.has(key) and Stripes.cross never called }
  claim every stripe in stripes { Stripes.cross(stripe) returned _ }

  var line = drawn
  for stripe in stripes { line = max(line, Stripes.latest_line(stripe)) }
  for stripe in stripes { Stripes.cross(stripe, line) }
}

// Every stripe has been asked, and `line` is the newest that any of them or the gate knew of.
spec fn is_newest_line(line: Int, stripes: [Int], drawn: Int) -> Bool {
  line >= drawn
    and (line == drawn or Stripes.latest_line returned line)
    and (every Stripes.latest_line(_) returned crossed { line >= crossed })
    and every stripe in stripes { Stripes.latest_line(stripe) returned _ }
}

// The records whose stripes have left it to this writer to hand their old values over.
spec fn left_to_hand_over() -> [Int] {
  Stripes.store.calls.filter(call => call.result == true).map(call => call.args.id)
}

// It lists just those records, and the draft starts with the values that their stripes gave back.
spec fn Transaction.has_handovers(self) -> Bool {
  @handover_ids == left_to_hand_over() and every place, id in @handover_ids {
    any Stripes.store(_, stored, value) returned true { stored == id and @draft.has(place, value) }
  }
}

inline fn Transaction.hand_over_any(self) {
  if not @handover_ids.is_empty() { @hand_over() }
}

// This runs once the stripes are unlocked, so a slow sink holds up only the writer that calls it.
// The transaction is already committed, so a failure here is only the snapshot's.
fn Transaction.hand_over(self) {
  claim Outlet.put.calls.size == 1
  claim before Outlet.put(ids, bytes) {
    ids == @handover_ids
      and bytes.size == ids.size * @draft.record_size
      and bytes.is_prefix_of(@draft.bytes)
  }

  // The gate counts them once, after they've arrived or it has heard of their loss.
  claim if succeeds { Gate.settle.calls.size == 1 } except [Outlet.put]
  claim if succeeds {
    after Outlet.put returned _ { Gate.settle(@handover_ids.size) returned _ }
  }

  claim if succeeds {
    after Outlet.put failed _ {
      Gate.report_loss returned _
        and after Gate.report_loss returned _ { Gate.settle(@handover_ids.size) returned _ }
    }
  } except [Outlet.put]

  count = @handover_ids.size
  handover = Handover { count }
  Outlet.put(@handover_ids, @draft.bytes[..count * @draft.record_size]) catch e {
    Gate.report_loss(e.reason)
  }

  Gate.settle(count)
  handover.cancel_cleanup()
}

// Old values that only this writer has. If a panic or a limit stops its task, the copier has to
// hear of it, or it would wait for them forever.
unique type Handover { count: Size } cleanup lose_handover(count)

fn lose_handover(count: Size) {
  claim before Gate.settle(_) { Gate.report_loss returned _ and Gate.settle never called }
  claim Gate.settle(count) returned _

  Gate.report_loss("a writer was stopped while it was handing records over")
  Gate.settle(count)
}
