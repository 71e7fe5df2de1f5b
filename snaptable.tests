// Orders of events that are too rare for the races in tests/ to be sure of meeting. These take a
// transaction's steps one at a time, to hold it up at the worst moment.

import ./proved { System, Write }
import ./tests/helpers { Recorder, encode, in_order }

with Sink = Recorder {}, Table = Layout { records: 2, record_size: 8, stripes: 2, spare_bytes: 0 }

// Commits `number` to the records, but doesn't hand their old values over yet. Each record has
// a stripe to itself, so the ids are also the stripes. One record is tried on both paths.
fn commit_only(ids: [Int], number: u64, drawn: Int?) -> Transaction? {
  var transaction = Writer.new().transaction
  if ids is [id] and drawn is none and each(false, true) {
    _ = try transaction.attempt_one(id, (edit draft) => fill(edit draft, number))
  } else {
    transaction.reset(ids.size)
    _ = try transaction.attempt(ids, ids, drawn, (edit draft) => fill(edit draft, number))
  }

  transaction
}

fn fill(edit draft: Draft, number: u64) -> Bool {
  for index in 0..draft.size { draft.record(index).store_le64(0, number) }
  true
}

fn prepare_both_stripes() {
  for stripe in 0..2 {
    Stripes.prepare(stripe, Header { number: 1, kind: :full, base: 0, layout: Gate.layout() })
  }
}

test "a transaction on a stripe that's preparing does nothing until it has asked the gate" {
  prepare_both_stripes()
  expect commit_only([0], 7, none) is none
  var writer = Writer.new()
  expect writer.read([0]) == encode([0])
}

test "a transaction is after the line if a stripe has crossed since it asked the gate" {
  prepare_both_stripes()
  Stripes.cross(each(0, 1), 1)
  expect commit_only([0, 1], 7, 0) is some(transaction) and transaction.handover_ids == [0, 1]
}

test "a transaction that only reads takes its stripes across the line" {
  _ = Gate.open(:full)
  prepare_both_stripes()
  Gate.draw_line()
  var writer = Writer.new()
  _ = writer.read([1])

  // This one asked before the line was drawn, but the reader didn't see it.
  expect commit_only([1], 7, 0) is some(transaction) and transaction.handover_ids == [1]
}

fn hand_over_late(transaction: Transaction) {
  _ = tasks.sleep(20ms)
  transaction.hand_over()
}

test "a snapshot doesn't finish until a slow handover has arrived" {
  var snapshot = Snapshot.begin(:full)
  transaction = commit_only([1], 7, none) else panic("no stripe is preparing")
  _ = tasks.all(
    () => {
      while snapshot.copy_some() {}
    },
    () => hand_over_late(transaction),
  )
  expect snapshot.finish().handed_over == 1
  expect in_order(Sink.last_finished) == [0, 0]
}

test "a slow handover for an abandoned snapshot doesn't get into the next one, or fail it" {
  abandoned = Snapshot.begin(:full)
  transaction = commit_only([1], 7, none) else panic("no stripe is preparing")
  abandoned.abandon()
  Sink.set_full(each(false, true))
  _ = tasks.all(
    () => Snapshot.begin(:full).finish(),
    () => {
      hand_over_late(transaction)
      Sink.set_full(false)
    },
  )

  expect in_order(Sink.last_finished) == [0, 7]
}

test "a copier that's waiting for a handover can be canceled, and a later snapshot is still exact" {
  var snapshot = Snapshot.begin(:full)
  transaction = commit_only([1], 7, none) else panic("no stripe is preparing")
  _ = tasks.within(1ms, () => { expect copy_all(edit snapshot) fails :canceled })

  snapshot.abandon()
  _ = tasks.within(1ms, () => { expect Snapshot.begin(:full) fails :canceled })

  expect Sink.start.calls.size == 1 and Sink.finish never called
  transaction.hand_over()
  expect Snapshot.begin(:changes).finish().header.base == 0
  expect Sink.last_finished == Map.of_pairs([(1, 7)])
}

fn copy_all(edit snapshot: Snapshot) {
  while snapshot.copy_some() {}
}

// Where the copier has got to with a stripe.
type Progress = told | crossed | released

// Takes the copier's steps in both the table and the proof's System.
fn start_both(edit system: System, is_drawn: Bool, progress: [Progress]) {
  header = Gate.open(:full) else panic("no snapshot is running")
  system.open(:full)
  system.start_sink()
  for stripe in 0..progress.size {
    Stripes.prepare(stripe, header)
    system.prepare(stripe)
  }

  if is_drawn {
    Gate.draw_line()
    system.draw_line()
  }

  for stripe, step in progress {
    if step is :crossed and is_drawn {
      Stripes.cross(stripe, header.number)
      system.cross(stripe)
    }
  }

  for stripe, step in progress {
    if step is :released {
      Stripes.release(stripe, header.number)
      system.release(stripe)
    }
  }
}

test "a transaction does what the proof's does, wherever the copier has got to with each stripe" {
  layout = Layout { records: 4, record_size: 8, stripes: 4, spare_bytes: 0 }
  with Table = layout {
    var system = System.new(layout, 0)
    is_drawn = each(false, true)
    start_both(edit system, is_drawn, [
      each(Progress.all),
      each(Progress.all),
      each(Progress.all),
      :told,
    ])

    ids: List<Int> = each([0], [0, 1], [0, 1, 2])
    drawn: Int? = each(none, 0, Int(is_drawn))
    writes = ids.map(id => Write { key: id, id, value: encode([7]) })
    expect system.transact(ids, writes, drawn) == (commit_only(ids, 7, drawn) is not none)
    for id in 0..layout.records {
      var value = encode([0])
      stripe = system.stripe(id)
      expect Stripes.load(id, Gate.table_id(), id, edit value) == (stripe.phase is :prepare)
      expect value == stripe.records.bytes()
      expect Stripes.latest_line(id) == stripe.line and Stripes.tally(id) == stripe.tally(id)
    }
  }
}

// A table and the proof's System, which take the same steps. `carried` has the transactions that
// have yet to hand an old value over.
type Twins { system: System, snapshot: Snapshot? = none, carried: List<Transaction> = [] }

// Each stripe has three records, and room to save one. A batch has two.
const twin_layout = Layout {
  records: 6,
  record_size: 8,
  stripes: 2,
  spare_bytes: 32,
  batch_bytes: 16,
}

const watched_id = 0

// Returns none if the step fails, or would have to wait for a handover.
fn try_now<R: Owned>(step: fn() -> R fails SnapshotError) -> R? {
  tasks.limit_waits(1ms, step) catch _ { return none }
}

fn Twins.begin(edit self, kind: Kind) {
  if @snapshot is not none { return }
  @snapshot = try_now(() => Snapshot.begin(kind))
  @system.open(kind)
  @system.start_sink()
  for stripe in 0..twin_layout.stripes { @system.prepare(stripe) }
  @system.draw_line()
  for stripe in 0..twin_layout.stripes { @system.cross(stripe) }
  if @snapshot is none { @end() }
}

// Returns false if there's no batch left.
fn Twins.copy_batch(edit self) -> Bool {
  edit snapshot = @snapshot else return false
  stripe = snapshot.unfinished_stripes.first() else return false
  @system.copy_batch(stripe, snapshot.batch_ids.size, is_accepted: true)
  _ = try_now(() => snapshot.copy_some())
  true
}

fn Twins.finish(edit self) {
  if @snapshot is none { return }
  while @copy_batch() {}
  @system.end_copying()
  summary = try_now(() => (@snapshot.take() else panic("it's running")).finish())
  expect @system.finish() == (summary is not none)
  @end()
}

fn Twins.end(edit self) {
  @snapshot = none
  for stripe in 0..twin_layout.stripes { @system.release(stripe) }
  @system.close()
}

fn Twins.write(edit self, id: Int, number: Size) {
  key = id % twin_layout.stripes
  expect @system.transact([key], [Write { key, id, value: encode([number]) }], none)

  var transaction = Writer.new().transaction
  expect transaction.attempt_one(id, (edit draft) => fill(edit draft, u64(number))) == true
  if not transaction.handover_ids.is_empty() { @carried.push(transaction) }
}

fn Twins.hand_over(edit self, is_accepted: Bool) {
  transaction = @carried.pop() else return
  Sink.set_full(not is_accepted)
  transaction.hand_over()
  Sink.set_full(false)

  if transaction.handover_ids == [watched_id] {
    @system.hand_over(is_accepted)
  } else if not is_accepted {
    @system.lose_another()
  }

  @system.settle(1)
}

type TwinId = Int where 0 <= it < twin_layout.records
type TwinStep = begin(Kind) | copy_batch | finish | abandon | write(TwinId) | hand_over(Bool)

test "the copier waits, copies and finishes just when the proof's does" (steps: [TwinStep; 60]) {
  with Table = twin_layout {
    var twins = Twins { system: System.new(twin_layout, watched_id) }
    for index, step in steps {
      match step {
        :begin(kind) => twins.begin(kind)
        :copy_batch => _ = twins.copy_batch()
        :finish => twins.finish()
        :abandon => twins.end()
        // Two records of one stripe are more than it can save.
        :write(id) => for next in [0, 2] { twins.write((id + next) % twin_layout.records, index) }
        :hand_over(is_accepted) => twins.hand_over(is_accepted)
      }

      for key in 0..twin_layout.stripes {
        stripe = twins.system.stripe(key)
        expect Stripes.latest_line(key) == stripe.line and Stripes.tally(key) == stripe.tally(key)
        expect Stripes.slots_left(key) == stripe.slots_left(key)
      }
    }
  }
}
