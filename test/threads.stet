// Takes thousands of snapshots while real threads commit, and checks every byte of each one.
//
// Each transaction follows from its writer and its place in that writer's order, which it also
// stores in the writer's counter. So a snapshot's counters say which transactions it has, and
// replaying those on a plain list has to give the same table.

import cores
import random { Rng }
import snaptable { Draft, Kind, Layout, Sink, Snapshot, Table, Writer }
import snaptable/replica { Backup, Image, Replica }
import ./stop_flag { Flag, Run }

const writers = 3
const words = 3  // Each of a record's words has the same number, so that a torn one shows.

// The table has the writers' counters, then an echo of each, and then the accounts.
const counters = [0, 1, 2]
const first_account = 2 * writers

fn check(is_true: Bool, what: Str) {
  if not is_true { panic("wrong: {what}") }
}

fn pick_ids(edit rng: Rng, writer: Int, records: Size) -> List<Int> {
  var ids: List<Int> = [writer]
  for _ in 0..3 { ids.push_unique(rng.between(first_account, records - 1)) }
  ids
}

fn add_one(edit draft: Draft) {
  for index in 0..draft.size {
    edit record = draft.record(index)
    for word in 0..words { record.store_le64(word * 8, record.load_le64(word * 8) + 1) }
  }
}

fn write_until_stopped(index: Int, records: Size) {
  var writer = Writer.new(), rng = random.new(index)
  while not Run.is_stopped() {
    writer.commit(pick_ids(edit rng, index, records), add_one(_))

    // This shares no record with the one above, so only time puts them in order.
    writer.commit([writers + index], add_one(_))
  }
}

// The plain version: a list, and each writer's random numbers.
type Replay { table: List<u64>, rngs: List<Rng> }

fn Replay.check_image(edit self, image: Image) {
  for writer in 0..writers {
    count = image.record(writer).load_le64(0)
    while @table[writer] < count {
      for id in pick_ids(edit @rngs[writer], writer, @table.size) { @table[id] += 1 }
    }

    echo = image.record(writers + writer).load_le64(0)
    check(echo <= count <= echo + 1, "a writer's commits are out of order")
    @table[writers + writer] = echo
  }

  for id, number in @table {
    for word in 0..words {
      check(image.record(id).load_le64(word * 8) == number, "a record")
    }
  }
}

fn read_counters() -> List<u64> {
  var writer = Writer.new()
  bytes = writer.read(counters)
  List.filled_by(writers, index => bytes.load_le64(index * words * 8))
}

fn check_snapshots(layout: Layout, count: Size) {
  var replay = Replay {
    table: List.filled(layout.records, u64(0)),
    rngs: List.filled_by(writers, index => random.new(index)),
  }

  var rng = random.new(writers), saved = 0, handed_over = 0
  for _ in 0..count {
    before = read_counters()
    var snapshot = Snapshot.begin(if rng.chance(0.3) { Kind.full } else { :changes })
    after = read_counters()
    for _ in 0..rng.below(4) { _ = snapshot.copy_some() }
    if rng.chance(0.2) { continue }

    summary = snapshot.finish()
    saved += summary.saved
    handed_over += summary.handed_over
    replay.check_image(Backup.latest())
    for index in 0..writers {
      check(before[index] <= replay.table[index] <= after[index], "the line's time")
    }
  }

  Console.print("{layout.records} records: {saved} saved and {handed_over} handed over")
}

fn run(layout: Layout, snapshots: Size) {
  with Sink, Backup = Replica.new(layout), Table = layout, Run = Flag {} {
    cores.each(writers + 1, core => {
      if core < writers { return write_until_stopped(core, layout.records) }
      check_snapshots(layout, snapshots) catch e { panic("{e}") }
      Run.stop()
    })
  }
}

fn main() {
  record_size = words * 8
  run(Layout { records: 40, record_size, stripes: 8, spare_bytes: 256, batch_bytes: 48 }, 2_000)
  run(Layout { records: 2_000, record_size, spare_bytes: 8_192 }, 500)
  run(Layout { records: 2_000, record_size, stripes: 512, spare_bytes: 0 }, 100)
  run(Layout { records: 300_000, record_size, spare_bytes: 64 << 10 }, 6)

  // These stripes are large enough to be padded for huge pages.
  run(Layout { records: 300_000, record_size, stripes: 2 }, 6)
}
