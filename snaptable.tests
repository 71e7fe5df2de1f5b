// Orders of events that are too rare for the races in tests/ to be sure of meeting. These take a
// transaction's steps one at a time, to hold it up at the worst moment.

import ./tests/helpers { Recorder, encode, in_order }

with Table = Layout { records: 2, record_size: 8, stripes: 2, spare_bytes: 0 }, Sink = Recorder {}

// Commits `number` to the records, but doesn't hand their old values over yet. Each record has
// a stripe to itself, so the ids are also the stripes.
fn commit_only(ids: [Int], number: u64, drawn: Int?) -> Transaction? {
  var transaction = Transaction.new(Gate.layout())
  transaction.reset(ids.size)
  _ = try transaction.attempt(ids, ids, drawn, (edit it) => {
    for index in 0..it.size { it.record(index).store_le64(0, number) }
    true
  })

  transaction
}

fn prepare_both_stripes() {
  for stripe in 0..2 {
    Stripes.prepare(stripe, Header { number: 1, kind: :full, base: 0 })
  }
}

test "a transaction on a stripe that's preparing does nothing until it has asked the gate" {
  prepare_both_stripes()
  expect commit_only([0], 7, none) is none
  var writer = Writer.new()
  expect writer.read([0]) == encode([0])
}

test "a transaction is after the line if a stripe has crossed since it asked the gate" {
  prepare_both_stripes()
  Stripes.cross(each(0, 1), 1)
  expect commit_only([0, 1], 7, 0) is some(transaction) and transaction.handover_ids == [0, 1]
}

test "a transaction that only reads takes its stripes across the line" {
  _ = Gate.open(:full)
  prepare_both_stripes()
  Gate.draw_line()
  var writer = Writer.new()
  _ = writer.read([1])

  // This one asked before the line was drawn, but the reader didn't see it.
  expect commit_only([1], 7, 0) is some(transaction) and transaction.handover_ids == [1]
}

fn hand_over_late(transaction: Transaction) {
  _ = tasks.sleep(20ms)
  transaction.hand_over()
}

test "a snapshot doesn't finish until a slow handover has arrived" {
  var snapshot = Snapshot.begin(:full)
  transaction = commit_only([1], 7, none) else panic("no stripe is preparing")
  _ = tasks.all(
    () => {
      while snapshot.copy_some() {}
    },
    () => hand_over_late(transaction),
  )
  expect snapshot.finish().handed_over == 1
  expect in_order(Sink.last_finished) == [0, 0]
}

test "a slow handover for an abandoned snapshot doesn't get into the next one, or fail it" {
  abandoned = Snapshot.begin(:full)
  transaction = commit_only([1], 7, none) else panic("no stripe is preparing")
  abandoned.abandon()
  Sink.set_full(each(false, true))
  _ = tasks.all(
    () => Snapshot.begin(:full).finish(),
    () => {
      hand_over_late(transaction)
      Sink.set_full(false)
    },
  )

  expect in_order(Sink.last_finished) == [0, 7]
}
