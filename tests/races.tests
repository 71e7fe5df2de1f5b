// Threads commit, read and take snapshots at once, in many orders. Each history has to be one that
// a plain list could have given, with every call taking effect at one moment while it ran.

import concurrency_check { Call, Timing }
import cores
import snaptable { Draft, Kind, Layout, Sink, Snapshot, Table, Writer }
import tasks
import snaptable/replica { Backup, Replica }
import ./helpers { Recorder, read_all, write }

// This tells `perform` which fake it reads. Each race provides its own.
with Sink = Recorder {}

// One record for each stripe, so that a transaction can straddle any two.
const records = 4

// `stamp` writes a number to some records, and returns what they had. With 0 it only reads.
type Request = stamp(List<Int>, Int) | snapshot(Kind) | abandon(Kind)

// The records that a call saw, by id.
type Seen = Map<Int, Int>

data Model { table: List<Int> = List.filled(records, 0), base: List<Int> = List.filled(records, 0) }

fn stamp(edit draft: Draft, number: Int) -> List<Int> {
  var before = List<Int>()
  for index in 0..draft.size {
    before.push(Int(draft.record(index).load_le64(0)))
    if number != 0 { draft.record(index).store_le64(0, u64(number)) }
  }

  before
}

fn begin_when_free(kind: Kind) -> Snapshot {
  loop {
    return Snapshot.begin(kind) catch :busy {
      _ = tasks.sleep(0s)
      continue
    }
  }
}

fn perform(request: Request) -> Seen {
  match request {
    :stamp(ids, number) => {
      var writer = Writer.new()
      before = writer.commit(ids, stamp(_, number))
      Map.of_pairs(List.filled_by(ids.size, index => (ids[index], before[index])))
    }
    :snapshot(kind) => {
      _ = begin_when_free(kind).finish()
      Sink.last_finished
    }
    :abandon(kind) => {
      var snapshot = begin_when_free(kind)
      _ = snapshot.copy_some()
      Map()
    }
  }
}

fn fits(edit model: Model, call: Call<Request, Seen>) -> Bool {
  var expected = Seen()
  match call.request {
    :stamp(ids, number) => for id in ids {
      expected[id] = model.table[id]
      if number != 0 { model.table[id] = number }
    }
    :snapshot(kind) => {
      // No number is written twice, so a record that has changed is one that differs.
      for id, number in model.table {
        if kind is :full or number != model.base[id] { expected[id] = number }
      }

      model.base = model.table
    }
    :abandon(_) => {}
  }

  call.result == expected
}

fn record_call(request: Request) -> Call<Request, Seen> {
  concurrency_check.call(request, Timing {}, step => perform(step) catch e { panic("{e}") })
}

// Runs each list of requests on a thread of its own. Only one thread may finish snapshots.
fn race(threads: [List<Request>], spare_bytes: Size) {
  with Sink = Recorder {}, Table = Layout { records, record_size: 8, stripes: 4, spare_bytes } {
    var calls = simulate(only: [], () => cores.map(threads, requests => requests.map(record_call)))

    // Whatever the snapshots missed has to be in the next one, and in the table.
    calls.push([record_call(:snapshot(:changes)), record_call(:stamp([0, 1, 2, 3], 0))])
    history = concurrency_check.merge(calls)
    expect history.all(call => call.result is not none)
    expect concurrency_check.find_violation(Model {}, history, fits) is none
  }
}

type Id = Int where 0 <= it < records
data Transaction { first: Id, second: Id, is_write: Bool }
data Attempt { kind: Kind, is_abandoned: Bool }

test "any transactions and snapshots that race give the answers of some single order" (
  writers: [[Transaction; 4]; 3],
  attempts: [Attempt; 3],
  has_spare: Bool,
) {
  var threads = List<List<Request>>(), number = 0
  for transactions in writers {
    var requests = List<Request>()
    for transaction in transactions {
      var ids: List<Int> = [transaction.first]
      ids.push_unique(transaction.second)
      number += 1
      requests.push(:stamp(ids, if transaction.is_write { number } else { 0 }))
    }

    threads.push(requests)
  }

  threads.push(attempts.list()
    .map(it => if it.is_abandoned { Request.abandon(it.kind) } else { :snapshot(it.kind) }))

  race(threads, if has_spare { 64 } else { 0 })
}

test "a thread's later commit is never in a snapshot without its earlier one" {
  race([[:snapshot(:full)], [:stamp([0], 1), :stamp([3], 2), :stamp([1], 3), :stamp([2], 4)]], 64)
}

test "a commit on both sides of the copier is wholly in or wholly out" {
  race([[:snapshot(:full)], [:stamp([0, 3], 1)], [:stamp([1], 2), :stamp([3, 1], 3)]], each(0, 64))
}

test "a commit that a reader didn't see after the line isn't in the snapshot" {
  race([[:snapshot(:full)], [:stamp([3], 1)], [:stamp([0], 2), :stamp([3], 0)]], 64)
}

test "one thread can begin a snapshot as another abandons one" {
  writes: List<Request> = [:stamp([3], 1), :stamp([2], 2), :stamp([1], 3), :stamp([3, 2], 4)]
  race([[:abandon(:full)], [:snapshot(:full)], writes], each(0, 64))
}

// Takes snapshots of a new table whose records all have one number, which is new for each.
fn back_up_own_table(layout: Layout, first_number: Int, attempts: [Attempt]) {
  with Table = layout {
    for index, attempt in attempts {
      write([0, 1], [first_number + index, first_number + index])
      back_up(attempt) catch :not_delivered(_) {}
      image = Backup.latest()
      expect image.record(0) == image.record(1)
    }
  }
}

fn back_up(attempt: Attempt) {
  var snapshot = Snapshot.begin(attempt.kind)
  _ = snapshot.copy_some()
  if not attempt.is_abandoned { _ = snapshot.finish() }
}

test "a replica that two tables use at once always has one of them whole" (
  tables: [[Attempt; 3]; 2],
) {
  layout = Layout { records: 2, record_size: 8, stripes: 1, batch_bytes: 8 }
  with Sink, Backup = Replica.new(layout) {
    simulate(
      only: [],
      () => cores.each(2, core => back_up_own_table(layout, 10 * core + 1, tables[core])),
    )
  }
}
