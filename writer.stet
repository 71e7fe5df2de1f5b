// Transactions. Each one holds the locks of all its records' stripes from its first read to its
// last write.

part of snaptable

// Up to this many ids, comparing every pair is the quickest way to find a repeat.
const few_ids = 16

// How far ahead to prefetch for a writer that's going through the records in order, as when it
// fills the table. Those records are in different stripes, so the processor sees no pattern.
const read_ahead = 8

// A repeated id is refused because the transaction would have two copies of one record. A transfer
// from an account to itself would then make money.
pub type BadId = out_of_range(Int) | repeated(Int)

BadId is Shown {
  fn text(self) -> Text {
    match self {
      :out_of_range(id) => "the table has no record {id}"
      :repeated(id) => "the transaction names record {id} twice"
    }
  }
}

// A transaction's working copy of its records, in the order of its ids.
pub unique type Draft {
  pub readonly size: Size = 0,
  record_size: Size,
  bytes: List<u8> = [],
  is_kept: Bool = true,
}

// Returns the record for `ids[index]`, which can be changed in place.
pub fn Draft.record(self, index: Int) -> edit [u8] {
  require 0 <= index < @size

  @bytes.chunk(index, @record_size)
}

// Has the transaction change nothing, whatever is written to the draft.
pub fn Draft.roll_back(edit self) { @is_kept = false }

// Claims can't name the calls of a function parameter, so a transaction makes them through this.
inline fn Draft.apply<R: Owned>(edit self, change: fn(edit Draft) -> R) -> R { change(edit self) }

spec fn Draft.has(self, index: Int, value: [u8]) -> Bool {
  value.size == @record_size and is_record_of(@bytes, index, value, 0, @record_size)
}

// A draft, and what it takes to commit it. The caller's function is only lent the draft.
// - `handover_ids`: after a commit, the records whose old values the writer has to hand over. Those
//   values are then the draft's first records.
type Transaction { draft: Draft, stripe_mask: Int, handover_ids: List<Int> = [] }
  claim every method { @stripe_mask == old @stripe_mask }

fn Transaction.new(layout: Layout) -> Transaction {
  Transaction { draft: Draft { record_size: layout.record_size }, stripe_mask: layout.stripes - 1 }
}

fn Transaction.stripe_of(self, id: Int) -> Int { id & @stripe_mask }

inline fn Transaction.reset(edit self, size: Size) {
  @draft.size = size
  @draft.bytes.grow_to(size * @draft.record_size, 0)
  @draft.is_kept = true
  @handover_ids.clear()
}

// Returns whether any of the stripes is preparing for a line.
inline fn Transaction.load(edit self, ids: [Int]) -> Bool {
  claim is_loaded(@draft, ids, @stripe_mask) and result == (Stripes.load returned true)

  var is_preparing = false
  for index, id in ids {
    if Stripes.load(@stripe_of(id), id, edit @draft.record(index)) { is_preparing = true }
  }

  is_preparing
}

inline fn Transaction.store(edit self, ids: [Int]) {
  proved require @handover_ids.is_empty()
  claim Stripes.store.calls.size == ids.size
  claim before Stripes.store(key, id, value) {
    is_next_write(old @draft, ids, old @stripe_mask, key, id, value)
  }

  claim @has_handovers()

  size = @draft.record_size
  for index, id in ids {
    // Old values only move to places that have been stored already.
    invariant @handover_ids.size <= index and @has_handovers()
    invariant @draft.bytes.size == old @draft.bytes.size
      and every at in index * size..@draft.bytes.size { @draft.bytes[at] == (old @draft.bytes)[at] }

    if Stripes.store(@stripe_of(id), id, edit @draft.record(index)) {
      @draft.bytes.copy_items(index * size, @handover_ids.size * size, size)
      @handover_ids.push(id)
    }
  }
}

// The records whose stripes have left it to this writer to hand their old values over.
spec fn left_to_hand_over() -> [Int] {
  Stripes.store.calls.filter(call => call.result == true).map(call => call.args.id)
}

// It lists just those records, and the draft starts with the values that their stripes gave back.
spec fn Transaction.has_handovers(self) -> Bool {
  @handover_ids == left_to_hand_over() and every place, id in @handover_ids {
    any Stripes.store(_, stored, value) returned true { stored == id and @draft.has(place, value) }
  }
}

inline fn Transaction.hand_over_any(self) {
  if not @handover_ids.is_empty() { @hand_over() }
}

// This runs once the stripes are unlocked, so a slow sink holds up only the writer that calls it.
// The transaction is already committed, so a failure here is only the snapshot's.
fn Transaction.hand_over(self) {
  claim Sink.put.calls.size == 1
  claim before Sink.put(ids, bytes) {
    ids == @handover_ids
      and bytes.size == ids.size * @draft.record_size
      and bytes.is_prefix_of(@draft.bytes)
  }

  // The gate counts them once, after they've arrived or it has heard of their loss.
  claim if succeeds { Gate.settle.calls.size == 1 } except [Sink.put]
  claim if succeeds {
    after Sink.put returned _ { Gate.settle(@handover_ids.size) returned _ }
  }

  claim if succeeds {
    after Sink.put failed _ {
      Gate.report_loss returned _
        and after Gate.report_loss returned _ { Gate.settle(@handover_ids.size) returned _ }
    }
  } except [Sink.put]

  count = @handover_ids.size
  handover = Handover { count }
  Sink.put(@handover_ids, @draft.bytes[..count * @draft.record_size]) catch e {
    Gate.report_loss(e.reason)
  }

  Gate.settle(count)
  handover.cancel_cleanup()
}

// Old values that only this writer has. If a panic or a limit stops its task, the copier has to
// hear of it, or it would wait for them forever.
unique type Handover { count: Size } cleanup lose_handover(count)

fn lose_handover(count: Size) {
  claim before Gate.settle(_) { Gate.report_loss returned _ and Gate.settle never called }
  claim Gate.settle(count) returned _

  Gate.report_loss("a writer was stopped while it was handing records over")
  Gate.settle(count)
}

// One thread's way into the table that it was made in. It keeps its buffer from one transaction to
// the next, so make one for each thread and reuse it.
pub type Writer {
  records: Size,
  transaction: Transaction,
  stripes: List<Int> = [],
  prefetchers: List<Frozen<Prefetcher>> = [],
  id_shift: Int,
  last_id: Int = 0,
}

pub fn Writer.new() -> Writer uses Gate {
  claim any Gate.layout returned layout {
    result.records == layout.records and result.transaction.stripe_mask == layout.stripes - 1
  }

  layout = Gate.layout()
  Writer {
    records: layout.records,
    transaction: Transaction.new(layout),
    id_shift: layout.stripes.trailing_zeros(),
  }
}

// Lets `change` edit the records `ids` as one transaction, and returns its result. Pass a named
// function, with `_` for the draft, as in `writer.commit([from, to], transfer(_, cents))`.
//
// `change` runs once, with locks held. So keep it short, and know that a panic in it ends the
// process.
pub fn Writer.commit<R: Owned>(edit self, ids: [Int], take change: fn(edit Draft) -> R) -> R
    fails BadId uses Stripes, Gate, Sink {
  @transact(ids, (edit draft) => change(edit draft))
}

// Replaces the records `ids` as one transaction. `bytes` has the new values, back to back.
pub fn Writer.write(edit self, ids: [Int], bytes: [u8]) fails BadId uses Stripes, Gate, Sink {
  require bytes.size == ids.size * @record_size()

  @transact(ids, (edit draft) => draft.bytes[..bytes.size].copy_from(bytes))
}

// Returns the records `ids`, back to back, as they all were at one moment.
pub fn Writer.read(edit self, ids: [Int]) -> List<u8> fails BadId uses Stripes, Gate, Sink {
  @transact(ids, (edit draft) => draft.roll_back())
  copy @transaction.draft.bytes[..ids.size * @record_size()]
}

pub fn Writer.record_size(self) -> Size { @transaction.draft.record_size }

fn Writer.transact<R: Owned>(edit self, ids: [Int], change: fn(edit Draft) -> R) -> R {
  spec stripe_mask = old @transaction.stripe_mask

  claim @records == old @records and @transaction.stripe_mask == stripe_mask

  // Only a bad id fails it, whatever a snapshot or its sink does, and then nothing is done.
  claim succeeds == are_good_ids(ids, @records)
  claim if succeeds { is_committed(ids.size) } else { has_done_nothing() } except [Sink.put]
  claim Draft.apply.calls.size <= 1 except [Sink.put]

  // Either path is given all the records, and the general one is given just their stripes.
  claim before Transaction.attempt_one(_, id, _) { ids == [id] } except [Sink.put]
  claim before Transaction.attempt(_, attempted, stripes, _, _) {
    attempted == ids and are_stripes_of(stripes, ids, stripe_mask)
  } except [Sink.put]

  // It goes by what the gate has told this transaction, and never by an older answer.
  claim before take_side(_, drawn) { Gate.latest_line returned drawn } except [Sink.put]

  // If its stripes gave back any old values, it hands just those over, once.
  claim before Transaction.hand_over(transaction) {
    Transaction.hand_over never called and transaction.has_handovers()
  } except [Sink.put]

  claim (Transaction.hand_over returned _) == (left_to_hand_over().size > 0) except [Sink.put]

  if ids is [id] and 0 <= id < @records {
    if id == @last_id + 1 { @prefetch([id + read_ahead]) }
    @last_id = id
    @prefetch([id])
    if @transaction.attempt_one(id, change) is some(outcome) {
      @transaction.hand_over_any()
      return outcome
    }
  }

  if find_bad_id(ids, @records) is some(bad) { fail bad }
  @prefetch(ids)
  @transaction.reset(ids.size)

  // The ids would do as an `atomic` block's keys. But every call in the block searches its keys, so
  // a long transaction would take quadratic time.
  @stripes.clear()
  for done, id in ids {
    invariant are_stripes_of(@stripes, ids[..done], stripe_mask)

    @stripes.push_unique(@transaction.stripe_of(id))
  }

  // The gate can't be asked while stripes are held. So this goes round again, once at most.
  var drawn: Int? = none
  loop {
    invariant has_done_nothing() and @transaction.handover_ids.is_empty()

    if @transaction.attempt(ids, @stripes, drawn, change) is some(outcome) {
      @transaction.hand_over_any()
      return outcome
    }

    drawn = Gate.latest_line()
  }
}

spec fn are_good_ids(ids: [Int], records: Int) -> Bool {
  every index, id in ids { 0 <= id < records and not ids[..index].has(id) }
}

spec fn are_stripes_of(stripes: [Int], ids: [Int], stripe_mask: Int) -> Bool {
  (every id in ids { stripes.has(id & stripe_mask) }) and every stripe in stripes {
    any id in ids { stripe == id & stripe_mask }
  }
}

// Sends for the records before their stripes are locked, so that all the waits overlap.
inline fn Writer.prefetch(edit self, ids: [Int]) {
  // Getting a stripe's prefetcher takes its lock. Taking one for each transaction keeps a writer
  // cheap to make.
  if @prefetchers.size <= @transaction.stripe_mask {
    @prefetchers.push(Stripes.share_prefetcher(@prefetchers.size))
    return
  }

  for id in ids {
    prefetcher = @prefetchers[@transaction.stripe_of(id)]
    prefetcher.fetch_record(id >> @id_shift)
    prefetcher.fetch_marks(id >> @id_shift)
  }
}

// The draft has what each record's own stripe gave for it.
spec fn is_loaded(draft: Draft, ids: [Int], stripe_mask: Int) -> Bool {
  every index, id in ids {
    any Stripes.load(key, loaded, value) returned _ {
      key == id & stripe_mask and loaded == id and draft.has(index, value)
    }
  }
}

// This write takes the draft's next record to its own stripe.
spec fn is_next_write(
  draft: Draft,
  ids: [Int],
  stripe_mask: Int,
  key: Int,
  id: Int,
  value: [u8],
) -> Bool {
  index = Stripes.store.calls.size
  ids.get(index) == id and key == id & stripe_mask and draft.has(index, value)
}

// All or nothing: the change ran, and every record was written unless it rolled back.
spec fn is_committed(records: Int) -> Bool {
  any Draft.apply(draft, _) returned _ {
    Stripes.store.calls.size == if draft.is_kept { records } else { 0 }
  }
}

spec fn has_done_nothing() -> Bool {
  Draft.apply never called and Stripes.cross never called and Stripes.store never called
}

// Runs a transaction. `drawn` is the gate's latest line, if the transaction has asked for it.
// Returns none, having done nothing, if it hasn't and needs to.
fn Transaction.attempt<R: Owned>(
  edit self,
  ids: [Int],
  stripes: [Int],
  drawn: Int?,
  change: fn(edit Draft) -> R,
) -> R? {
  proved require @handover_ids.is_empty()

  // It reads all of its records, takes a side if any stripe is preparing, and then runs the change.
  claim before Stripes.load(_, _, _) { has_done_nothing() }
  claim before take_side(keys, line) { keys == stripes and drawn == line and has_done_nothing() }

  claim before Draft.apply(draft, _) {
    Draft.apply never called
      and is_loaded(draft, ids, old @stripe_mask)
      and (take_side returned _) == (Stripes.load returned true)
  }

  // It writes just what the change left.
  claim before Stripes.store(key, id, value) {
    any Draft.apply(draft, _) returned _ {
      is_next_write(draft, ids, old @stripe_mask, key, id, value)
    }
  }

  claim (result is none) == (Stripes.load returned true and drawn is none)
  claim @has_handovers()
  claim Draft.apply.calls.size <= 1
  claim if result is none { has_done_nothing() } else { is_committed(ids.size) }

  atomic Stripes[..stripes] {
    if @load(ids) { take_side(stripes, try drawn) }
    outcome = @draft.apply(change)
    if @draft.is_kept { @store(ids) }
    some(outcome)
  }
}

// The same for a single record, which is the usual case and needs no lists. If its stripe is
// preparing, this returns none and leaves the transaction to `attempt`.
fn Transaction.attempt_one<R: Owned>(edit self, id: Int, change: fn(edit Draft) -> R) -> R? {
  // It reads its record, and runs the change only if the stripe isn't preparing.
  claim before Stripes.load(_, _, _) { has_done_nothing() }
  claim before Draft.apply(draft, _) {
    has_done_nothing()
      and is_loaded(draft, [id], old @stripe_mask)
      and Stripes.load never returned true
  }

  // It writes just what the change left.
  claim before Stripes.store(key, stored, value) {
    any Draft.apply(draft, _) returned _ {
      is_next_write(draft, [id], old @stripe_mask, key, stored, value)
    }
  }

  claim (result is none) == (Stripes.load returned true)
  claim if result is none { has_done_nothing() } else { is_committed(1) }
  claim @has_handovers()
  claim Draft.apply.calls.size <= 1

  @reset(1)
  stripe = @stripe_of(id)
  atomic Stripes[stripe] {
    if Stripes.load(stripe, id, edit @draft.record(0)) { return none }
    outcome = @draft.apply(change)
    if @draft.is_kept and Stripes.store(stripe, id, edit @draft.record(0)) {
      @handover_ids.push(id)
    }

    some(outcome)
  }
}

// Puts all of a transaction's stripes on the same side of the line. It's after the line if the gate
// said that the line was drawn, or if one of its stripes has crossed since. Otherwise it began
// before the line and has seen nothing from after it, so it belongs in the snapshot.
//
// Stripes that it only reads cross too. If they didn't, a slower transaction could still change
// them before the line, and so be in the snapshot although this one never saw it.
fn take_side(stripes: [Int], drawn: Int) {
  claim before Stripes.cross(key, line) {
    stripes.has(key) and is_newest_line(line, stripes, drawn)
  }

  claim before Stripes.latest_line(key) { stripes.has(key) and Stripes.cross never called }
  claim every stripe in stripes { Stripes.cross(stripe) returned _ }

  var line = drawn
  for stripe in stripes { line = max(line, Stripes.latest_line(stripe)) }
  for stripe in stripes { Stripes.cross(stripe, line) }
}

// Every stripe has been asked, and `line` is the newest that any of them or the gate knew of.
spec fn is_newest_line(line: Int, stripes: [Int], drawn: Int) -> Bool {
  line >= drawn
    and (line == drawn or Stripes.latest_line returned line)
    and (every Stripes.latest_line(_) returned crossed { line >= crossed })
    and every stripe in stripes { Stripes.latest_line(stripe) returned _ }
}

fn find_bad_id(ids: [Int], records: Size) -> BadId? {
  claim (result is none) == are_good_ids(ids, records)

  for id in ids {
    if not (0 <= id < records) { return :out_of_range(id) }
  }

  if ids.size <= few_ids {
    for index, id in ids {
      if ids[..index].has(id) { return :repeated(id) }
    }
  } else {
    var seen = Set<Int>()
    for index, id in ids {
      invariant every other: Int { seen.has(other) == ids[..index].has(other) }

      if seen.has(id) { return :repeated(id) }
      seen.add(id)
    }
  }

  none
}
