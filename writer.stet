// What a caller uses to commit transactions.

part of snaptable

// Up to this many ids, comparing every pair is the quickest way to find a repeat.
const few_ids = 16

// How far ahead to prefetch for a writer that's going through the records in order, as when it
// fills the table. Those records are in different stripes, so the processor sees no pattern.
const read_ahead = 8

// A repeated id is refused because the transaction would have two copies of one record. A transfer
// from an account to itself would then make money.
pub type BadId = out_of_range(Int) | repeated(Int)

BadId is Shown {
  fn text(self) -> Text {
    match self {
      :out_of_range(id) => "the table has no record {id}"
      :repeated(id) => "the transaction names record {id} twice"
    }
  }
}

// A transaction's working copy of its records, in the order of its ids.
pub unique type Draft {
  pub readonly size: Size = 0,
  record_size: Size,
  bytes: List<u8> = [],
  is_kept: Bool = true,
}

// Returns the record for `ids[index]`, which can be changed in place.
pub fn Draft.record(self, index: Int) -> edit [u8] {
  require 0 <= index < @size

  @bytes.chunk(index, @record_size)
}

// Has the transaction change nothing, whatever is written to the draft.
pub fn Draft.roll_back(edit self) {
  claim not @is_kept and @bytes == old @bytes

  @is_kept = false
}

// One thread's way into the table that it was made in. In any other, it panics. It keeps its buffer
// from one transaction to the next, so make one for each thread and reuse it.
pub type Writer {
  records: Size,
  transaction: Transaction,
  stripes: List<Int> = [],
  prefetchers: List<Frozen<Prefetcher>> = [],
  id_shift: Int,
  last_id: Int = 0,
}

pub fn Writer.new() -> Writer uses Stripes, Gate {
  claim ensure_stripes_have_id returned result.transaction.table
  claim any Gate.layout returned layout {
    result.records == layout.records and result.transaction.stripe_mask == layout.stripes - 1
  }

  layout = Gate.layout()
  Writer {
    records: layout.records,
    transaction: Transaction.new(layout, ensure_stripes_have_id(layout.stripes)),
    id_shift: layout.stripes.trailing_zeros(),
  }
}

// Lets `change` edit the records `ids` as one transaction, and returns its result. Pass a named
// function, with `_` for the draft, as in `writer.commit([from, to], transfer(_, cents))`.
//
// `change` runs once, with locks held. So keep it short, and know that a panic in it ends the
// process.
pub fn Writer.commit<R: Owned>(edit self, ids: [Int], take change: fn(edit Draft) -> R) -> R
    fails BadId uses Stripes, Gate, Outlet {
  @transact(ids, (edit draft) => change(edit draft))
}

// Replaces the records `ids` as one transaction. `bytes` has the new values, back to back.
pub fn Writer.write(edit self, ids: [Int], bytes: [u8]) fails BadId uses Stripes, Gate, Outlet {
  require bytes.size == ids.size * @record_size()

  @transact(ids, (edit draft) => draft.bytes[..bytes.size].copy_from(bytes))
}

// Returns the records `ids`, back to back, as they all were at one moment.
pub fn Writer.read(edit self, ids: [Int]) -> List<u8> fails BadId uses Stripes, Gate, Outlet {
  @transact(ids, (edit draft) => draft.roll_back())
  copy @transaction.draft.bytes[..ids.size * @record_size()]
}

pub fn Writer.record_size(self) -> Size { @transaction.draft.record_size }

fn Writer.transact<R: Owned>(edit self, ids: [Int], change: fn(edit Draft) -> R) -> R {
  spec stripe_mask = old @transaction.stripe_mask

  claim @records == old @records and @transaction.stripe_mask == stripe_mask

  // It only ever asks for its own table's records.
  claim @transaction.table == old @transaction.table
  claim before Stripes.load(_, table, _, _) { table == old @transaction.table } except [Outlet.put]

  // Only a bad id fails it, whatever a snapshot or its sink does, and then nothing is done.
  claim succeeds == are_good_ids(ids, @records)
  claim if succeeds { is_committed(ids.size) } else { has_done_nothing() } except [Outlet.put]
  claim Draft.apply.calls.size <= 1 except [Outlet.put]

  // Only this transaction's own change can roll it back.
  claim before Draft.apply(draft, _) { draft.is_kept and draft.size == ids.size } except [
    Outlet.put,
  ]

  // Either path is given all the records, and the general one is given just their stripes.
  claim before Transaction.attempt_one(_, id, _) { ids == [id] } except [Outlet.put]
  claim before Transaction.attempt(_, attempted, stripes, _, _) {
    attempted == ids and are_stripes_of(stripes, ids, stripe_mask)
  } except [Outlet.put]

  // It goes by what the gate has told this transaction, and never by an older answer.
  claim before take_side(_, drawn) { Gate.latest_line returned drawn } except [Outlet.put]

  // If its stripes gave back any old values, it hands just those over, once.
  claim before Transaction.hand_over(transaction) {
    Transaction.hand_over never called and transaction.has_handovers()
  } except [Outlet.put]

  claim (Transaction.hand_over returned _) == (left_to_hand_over().size > 0) except [Outlet.put]

  if ids is [id] and 0 <= id < @records {
    if id == @last_id + 1 { @prefetch([id + read_ahead]) }
    @last_id = id
    @prefetch([id])
    if @transaction.attempt_one(id, change) is some(outcome) {
      @transaction.hand_over_any()
      return outcome
    }
  }

  if find_bad_id(ids, @records) is some(bad) { fail bad }
  @prefetch(ids)
  @transaction.reset(ids.size)

  // The ids would do as an `atomic` block's keys. But every call in the block searches its keys, so
  // a long transaction would take quadratic time.
  list_stripes(ids, @transaction.stripe_mask, edit @stripes)

  // The gate can't be asked while stripes are held. So this goes round again, once at most.
  var drawn: Int? = none
  loop {
    invariant has_done_nothing() and @transaction.handover_ids.is_empty()

    if @transaction.attempt(ids, @stripes, drawn, change) is some(outcome) {
      @transaction.hand_over_any()
      return outcome
    }

    drawn = Gate.latest_line()
  }
}

spec fn are_good_ids(ids: [Int], records: Int) -> Bool {
  every index, id in ids { 0 <= id < records and not ids[..index].has(id) }
}

spec fn are_stripes_of(stripes: [Int], ids: [Int], stripe_mask: Int) -> Bool {
  (every id in ids { stripes.has(id & stripe_mask) }) and every stripe in stripes {
    any id in ids { stripe == id & stripe_mask }
  }
}

// Fills `stripes` with those that have these records, each once.
inline fn list_stripes(ids: [Int], stripe_mask: Int, edit stripes: List<Int>) {
  claim are_stripes_of(stripes, ids, stripe_mask)

  stripes.clear()
  if ids.size <= few_ids {
    for done, id in ids {
      invariant are_stripes_of(stripes, ids[..done], stripe_mask)

      stripes.push_unique(id & stripe_mask)
    }
  } else {
    var seen = Set<Int>()
    for id in ids {
      invariant every other: Int { seen.has(other) == stripes.has(other) }

      stripe = id & stripe_mask
      if seen.has(stripe) { continue }
      seen.add(stripe)
      stripes.push(stripe)
    }
  }
}

// Sends for the records before their stripes are locked, so that all the waits overlap.
inline fn Writer.prefetch(edit self, ids: [Int]) {
  // Getting a stripe's prefetcher takes its lock. Taking one for each transaction keeps a writer
  // cheap to make.
  if @prefetchers.size <= @transaction.stripe_mask {
    @prefetchers.push(Stripes.share_prefetcher(@prefetchers.size))
    return
  }

  for id in ids {
    prefetcher = @prefetchers[@transaction.stripe_of(id)]
    prefetcher.fetch_record(id >> @id_shift)
    prefetcher.fetch_marks(id >> @id_shift)
  }
}

fn find_bad_id(ids: [Int], records: Size) -> BadId? {
  claim (result is none) == are_good_ids(ids, records)

  for id in ids {
    if not (0 <= id < records) { return :out_of_range(id) }
  }

  if ids.size <= few_ids {
    for index, id in ids {
      if ids[..index].has(id) { return :repeated(id) }
    }
  } else {
    var seen = Set<Int>()
    for index, id in ids {
      invariant every other: Int { seen.has(other) == ids[..index].has(other) }

      if seen.has(id) { return :repeated(id) }
      seen.add(id)
    }
  }

  none
}
