// Orders of events that are too rare for the races in tests/ to be sure of meeting. These take a
// transaction's steps one at a time, to hold it up at the worst moment.

import ./proved { System, Write }
import ./tests/helpers { Recorder, encode, in_order }

with Table = Layout { records: 2, record_size: 8, stripes: 2, spare_bytes: 0 }, Sink = Recorder {}

// Commits `number` to the records, but doesn't hand their old values over yet. Each record has
// a stripe to itself, so the ids are also the stripes. One record is tried on both paths.
fn commit_only(ids: [Int], number: u64, drawn: Int?) -> Transaction? {
  var transaction = Transaction.new(Gate.layout())
  if ids is [id] and drawn is none and each(false, true) {
    _ = try transaction.attempt_one(id, (edit draft) => fill(edit draft, number))
  } else {
    transaction.reset(ids.size)
    _ = try transaction.attempt(ids, ids, drawn, (edit draft) => fill(edit draft, number))
  }

  transaction
}

fn fill(edit draft: Draft, number: u64) -> Bool {
  for index in 0..draft.size { draft.record(index).store_le64(0, number) }
  true
}

fn prepare_both_stripes() {
  for stripe in 0..2 {
    Stripes.prepare(stripe, Header { number: 1, kind: :full, base: 0 })
  }
}

test "a transaction on a stripe that's preparing does nothing until it has asked the gate" {
  prepare_both_stripes()
  expect commit_only([0], 7, none) is none
  var writer = Writer.new()
  expect writer.read([0]) == encode([0])
}

test "a transaction is after the line if a stripe has crossed since it asked the gate" {
  prepare_both_stripes()
  Stripes.cross(each(0, 1), 1)
  expect commit_only([0, 1], 7, 0) is some(transaction) and transaction.handover_ids == [0, 1]
}

test "a transaction that only reads takes its stripes across the line" {
  _ = Gate.open(:full)
  prepare_both_stripes()
  Gate.draw_line()
  var writer = Writer.new()
  _ = writer.read([1])

  // This one asked before the line was drawn, but the reader didn't see it.
  expect commit_only([1], 7, 0) is some(transaction) and transaction.handover_ids == [1]
}

fn hand_over_late(transaction: Transaction) {
  _ = tasks.sleep(20ms)
  transaction.hand_over()
}

test "a snapshot doesn't finish until a slow handover has arrived" {
  var snapshot = Snapshot.begin(:full)
  transaction = commit_only([1], 7, none) else panic("no stripe is preparing")
  _ = tasks.all(
    () => {
      while snapshot.copy_some() {}
    },
    () => hand_over_late(transaction),
  )
  expect snapshot.finish().handed_over == 1
  expect in_order(Sink.last_finished) == [0, 0]
}

test "a slow handover for an abandoned snapshot doesn't get into the next one, or fail it" {
  abandoned = Snapshot.begin(:full)
  transaction = commit_only([1], 7, none) else panic("no stripe is preparing")
  abandoned.abandon()
  Sink.set_full(each(false, true))
  _ = tasks.all(
    () => Snapshot.begin(:full).finish(),
    () => {
      hand_over_late(transaction)
      Sink.set_full(false)
    },
  )

  expect in_order(Sink.last_finished) == [0, 7]
}

test "a copier that's waiting for a handover can be canceled, and a later snapshot is still exact" {
  var snapshot = Snapshot.begin(:full)
  transaction = commit_only([1], 7, none) else panic("no stripe is preparing")
  _ = tasks.within(1ms, () => { expect copy_all(edit snapshot) fails :canceled })

  snapshot.abandon()
  _ = tasks.within(1ms, () => { expect Snapshot.begin(:full) fails :canceled })

  expect Sink.start.calls.size == 1 and Sink.finish never called
  transaction.hand_over()
  expect Snapshot.begin(:changes).finish().header.base == 0
  expect Sink.last_finished == Map.of_pairs([(1, 7)])
}

fn copy_all(edit snapshot: Snapshot) {
  while snapshot.copy_some() {}
}

// Where the copier has got to with a stripe.
type Progress = told | crossed | released

// Takes the copier's steps in both the table and the proof's System.
fn start_both(edit system: System, is_drawn: Bool, progress: [Progress]) {
  header = Gate.open(:full) else panic("no snapshot is running")
  system.open(:full)
  system.start_sink()
  for stripe in 0..progress.size {
    Stripes.prepare(stripe, header)
    system.prepare(stripe)
  }

  if is_drawn {
    Gate.draw_line()
    system.draw_line()
  }

  for stripe, step in progress {
    if step is :crossed and is_drawn {
      Stripes.cross(stripe, header.number)
      system.cross(stripe)
    }
  }

  for stripe, step in progress {
    if step is :released {
      Stripes.release(stripe, header.number)
      system.release(stripe)
    }
  }
}

test "a transaction does what the proof's does, wherever the copier has got to with each stripe" {
  layout = Layout { records: 4, record_size: 8, stripes: 4, spare_bytes: 0 }
  with Table = layout {
    var system = System.new(layout, 0)
    is_drawn = each(false, true)
    start_both(edit system, is_drawn, [
      each(Progress.all),
      each(Progress.all),
      each(Progress.all),
      :told,
    ])

    ids: List<Int> = each([0], [0, 1], [0, 1, 2])
    drawn: Int? = each(none, 0, Int(is_drawn))
    writes = ids.map(id => Write { key: id, id, value: encode([7]) })
    expect system.transact(ids, writes, drawn) == (commit_only(ids, 7, drawn) is not none)
    for id in 0..layout.records {
      var value = encode([0])
      stripe = system.stripe(id)
      expect Stripes.load(id, id, edit value) == (stripe.phase is :prepare)
      expect value == stripe.records.bytes()
      expect Stripes.latest_line(id) == stripe.line and Stripes.tally(id) == stripe.tally(id)
    }
  }
}
