// Stores six snapshots of a carrier's table while three threads move credit, and then checks and
// restores them all. Credit is never made or lost, so each has to add up to the opening total. It
// then stores six more, and trims the first six away.
//
// With FOLDER set, it takes just one of those steps, at full size. slow/archive.sh does that.

import cores
import io
import random
import settings
import snaptable { Draft, Kind, Layout, Sink, Snapshot, Table, Writer }
import tasks
import snaptable/archive { Archive }
import ./stop_flag { Flag, Run }

const writers = 3
const snapshots = 6
const opening_cents = 5_000
const record_size = 64
const trim_memory = 64 << 20

// The gate's scripts aren't optimized, so it only runs the small size.
const small_size = 300_000
const full_size = 10_000_000

// Where a subscriber's fields are in their record.
const cents_at = 0
const id_at = 56

data BadArguments {}

BadArguments is Shown {
  fn text(self) -> Text {
    "with FOLDER set, give store, check, restore, store-more or trim"
  }
}

fn sign_up(edit draft: Draft, id: Int) {
  draft.record(0).store_le64(cents_at, opening_cents)
  draft.record(0).store_le64(id_at, u64(id))
}

fn send_credit(edit draft: Draft, cents: u64) {
  balance = draft.record(0).load_le64(cents_at)
  if balance < cents { return }
  draft.record(0).store_le64(cents_at, balance - cents)
  draft.record(1).store_le64(cents_at, draft.record(1).load_le64(cents_at) + cents)
}

fn serve_until_stopped(seed: Int, records: Size) {
  var writer = Writer.new(), rng = random.new(seed)
  while not Run.is_stopped() {
    for _ in 0..1_000 {
      (from, to) = (rng.below(records), rng.below(records))
      if from != to {
        writer.commit([from, to], send_credit(_, u64(rng.between(1, 2_000))))
      }
    }
  }
}

fn back_up() {
  for index in 0..snapshots {
    kind = if index == 0 { Kind.full } else { :changes }
    start = Clock.monotonic()
    summary = Snapshot.begin(kind).finish()
    Console.print("stored {summary.records} records ({kind}) in {Clock.monotonic() - start}")
  }
}

fn serve_and_back_up(records: Size) {
  with Run = Flag {} {
    cores.each(writers + 1, core => {
      if core < writers { return serve_until_stopped(core, records) }
      back_up() catch e { panic("{e}") }
      Run.stop()
    })
  }
}

fn store(archive: Archive, records: Size) {
  with Sink = archive, Table = Layout { records, record_size } {
    var writer = Writer.new()
    for id in 0..records { writer.commit([id], sign_up(_, id)) }
    serve_and_back_up(records)
  }
}

fn store_more(archive: Archive, records: Size) {
  with Sink = archive, Table = archive.restore() { serve_and_back_up(records) }
}

fn trim_within_limit(archive: Archive, count: Int) -> List<Int> {
  tasks.isolated(limits: tasks.Limits { memory: trim_memory }, () => archive.trim(count))
}

fn trim(archive: Archive) {
  start = Clock.monotonic()
  removed = trim_within_limit(archive, snapshots)
  Console.print("trimmed {removed} in {Clock.monotonic() - start}")
  if removed != List.filled_by(snapshots, index => index + 1) { panic("those aren't the oldest") }
  check(archive)
}

fn trim_huge_record(archive: Archive) {
  with Sink = archive, Table = Layout { records: 1, record_size: trim_memory + 1 } {
    for _ in 0..2 { _ = Snapshot.begin(:full).finish() }
  }

  if trim_within_limit(archive, 1) != [1] { panic("the older snapshot wasn't trimmed") }
}

fn check(archive: Archive) {
  start = Clock.monotonic()
  if archive.check().first() is some(problem) { panic("{problem}") }
  Console.print("checked in {Clock.monotonic() - start}")
  if archive.list().size != snapshots { panic("a snapshot isn't listed") }
}

fn check_total(records: Size) {
  var writer = Writer.new(), total: u64 = 0
  for id in 0..records {
    record = writer.read([id])
    if record.load_le64(id_at) != u64(id) { panic("record {id} is another subscriber's") }
    total += record.load_le64(cents_at)
  }

  if total != records * opening_cents { panic("the table has {total} cents") }
}

fn restore(archive: Archive, records: Size) {
  for number in 1..=snapshots {
    start = Clock.monotonic()
    with Sink = archive, Table = archive.restore(number) {
      Console.print("restored snapshot {number} in {Clock.monotonic() - start}")
      check_total(records)
    }
  }
}

fn main() {
  if settings.path("FOLDER") is some(folder) {
    match Env.args().map(word => "{word}") {
      ["store"] => store(Archive.new(folder), full_size)
      ["check"] => check(Archive.new(folder))
      ["restore"] => restore(Archive.new(folder), full_size)
      ["store-more"] => store_more(Archive.new(folder), full_size)
      ["trim"] => trim(Archive.new(folder))
      else => fail BadArguments {}
    }

    return
  }

  io.with_temp_folder(folder => {
    archive = Archive.new(folder)
    store(archive, small_size)
    check(archive)
    restore(archive, small_size)
    store_more(archive, small_size)
    trim(archive)
    with Sink = archive, Table = archive.restore() { check_total(small_size) }
  })

  io.with_temp_folder(folder => trim_huge_record(Archive.new(folder)))
}
