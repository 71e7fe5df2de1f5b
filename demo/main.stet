// A phone carrier backs up its subscriber table while three threads move credit between
// subscribers. Credit is never made or lost, so each backup has to add up to the same total.

import cores
import random
import snaptable { Draft, Kind, Layout, Sink, Snapshot, Table, Writer }
import tasks
import snaptable/replica { Backup, Image, Replica }

const opening_cents = 5_000

// Where a subscriber's fields are in their record.
const phone_number_at = 0
const cents_at = 8

const layout = Layout { records: 1_000_000, record_size: 64 }

fn sign_up(edit draft: Draft, phone_number: u64) {
  draft.record(0).store_le64(phone_number_at, phone_number)
  draft.record(0).store_le64(cents_at, opening_cents)
}

// Returns false if the sender has too little.
fn send_credit(edit draft: Draft, cents: u64) -> Bool {
  balance = draft.record(0).load_le64(cents_at)
  if balance < cents { return false }
  draft.record(0).store_le64(cents_at, balance - cents)
  draft.record(1).store_le64(cents_at, draft.record(1).load_le64(cents_at) + cents)
  true
}

fn serve_subscribers(seed: Int, until: MonotonicTime) {
  var writer = Writer.new(), rng = random.new(seed)
  while Clock.monotonic() < until {
    from = rng.below(layout.records)
    to = rng.below(layout.records)
    if from != to {
      _ = writer.commit([from, to], send_credit(_, u64(rng.below(2_000))))
    }
  }
}

fn total_cents(image: Image) -> u64 {
  var total: u64 = 0
  for id in 0..image.records { total += image.record(id).load_le64(cents_at) }
  total
}

fn back_up(kind: Kind) {
  summary = Snapshot.begin(kind).finish()
  Console.print(
    "Snapshot {summary.header.number} ({kind}): {summary.records.with_commas()} records"
  )
  Console.print(
    "  Writers saved {summary.saved} old values, and handed over {summary.handed_over}."
  )
  Console.print("  The backup has {Int(total_cents(Backup.latest())).with_commas()} cents.")
}

fn keep_backups() {
  back_up(:full)
  back_up(:changes)

  var snapshot = Snapshot.begin(:changes)
  _ = snapshot.copy_some()
  Console.print("Snapshot {snapshot.header.number} is abandoned, so the next has its changes too.")
  snapshot.abandon()

  _ = tasks.sleep(100ms)
  back_up(:changes)
}

fn main() {
  with Sink, Backup = Replica.new(layout), Table = layout {
    var writer = Writer.new()
    for id in 0..layout.records { writer.commit([id], sign_up(_, u64(5_550_000_000 + id))) }
    Console.print("The subscribers have {(layout.records * opening_cents).with_commas()} cents.")

    until = Clock.monotonic() + 1s
    cores.each(4, core => if core == 0 { keep_backups() } else { serve_subscribers(core, until) })
  }
}
