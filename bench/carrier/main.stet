// A carrier's day. Ten million subscribers are signed up, and three threads then run 30 million
// transactions while a fourth takes a snapshot for each million of them.
//
//     stet build bench/carrier/main.stet -o tmp/carrier
//     tmp/carrier checksum|replica [RECORDS TRANSACTIONS]

import clock { FineClock }
import cores
import random { Rng }
import snaptable { Draft, Header, Kind, Layout, Sink, Snapshot, Summary, Table, Writer }
import tasks
import snaptable/replica { Replica }

const writers = 3
const snapshots = 30
const record_size = 64
const opening_cents = 5_000

// Where a subscriber's fields are in their record.
const phone_number_at = 0
const cents_at = 8
const seconds_used_at = 16
const plan_at = 56

// Only one commit in this many is timed, since reading the clock takes a good part of a commit.
const sample_every = 32

// How many transactions a writer runs between its reports of progress.
const report_every = 4_096

data Load { records: Size, transactions: Size }
data BadArguments {}

BadArguments is Shown {
  fn text(self) -> Text {
    "give checksum or replica, and then any numbers of records (800 or more) and of transactions"
  }
}

locked port Progress = Counter { add, total }
type Counter { count: Int = 0 }

fn Counter.add(edit self, count: Int) { @count += count }

fn Counter.total(self) -> Int { @count }

// A sum, since a snapshot's records come in no particular order.
locked type Checksum { records: Int = 0, sum: u64 = 0 }

Checksum is Sink {
  fn start(edit self, _header: Header) -> Sink.start {
    (@records, @sum) = (0, 0)
    :done
  }

  fn put(edit self, ids: [Int], bytes: [u8]) {
    var sum = @sum
    for index, id in ids {
      record = bytes.chunk(index, record_size)
      var mixed = u64(id)
      for at in 0..record_size by 8 { mixed +%= record.load_le64(at).rotate_left(at) }
      sum +%= mixed *% 0x9e37_79b9_7f4a_7c15
    }

    @sum = sum
    @records += ids.size
  }

  fn finish(self, summary: Summary) -> Sink.finish {
    if summary.records != @records {
      panic("the sink has {@records} of {summary.records} records")
    }

    Console.print("  checksum {@sum.hex(16)}")
    :done
  }
}

fn sign_up(edit draft: Draft, phone_number: u64) {
  draft.record(0).store_le64(phone_number_at, phone_number)
  draft.record(0).store_le64(cents_at, opening_cents)
}

fn sign_everyone_up(records: Size) {
  var writer = Writer.new()
  for id in 0..records { writer.commit([id], sign_up(_, u64(5_550_000_000 + id))) }
}

fn log_call(edit draft: Draft, seconds: u64) {
  edit record = draft.record(0)
  record.store_le64(seconds_used_at, record.load_le64(seconds_used_at) + seconds)
}

fn send_credit(edit draft: Draft, cents: u64) {
  balance = draft.record(0).load_le64(cents_at)
  if balance < cents { return }
  draft.record(0).store_le64(cents_at, balance - cents)
  draft.record(1).store_le64(cents_at, draft.record(1).load_le64(cents_at) + cents)
}

fn change_plan(edit draft: Draft, plan: u64) {
  for index in 0..draft.size { draft.record(index).store_le64(plan_at, plan) }
}

// One subscriber in each hundred is busy, and a hash says which.
fn pick_id(edit rng: Rng, records: Size) -> Int {
  if rng.below(2) == 0 { return rng.below(records) }
  hundred = rng.below(records / 100)
  hundred * 100 + Int((u64(hundred) *% 0x9e37_79b9_7f4a_7c15).mul_high(100))
}

fn run_transaction(edit writer: Writer, edit rng: Rng, edit ids: List<Int>, records: Size) {
  choice = rng.below(20)
  size = match choice {
    0..=12 => 1
    13..=18 => 2
    else => rng.between(3, 8)
  }

  ids.clear()
  while ids.size < size { ids.push_unique(pick_id(edit rng, records)) }
  amount = u64(rng.between(1, 500))
  match choice {
    0..=11 => writer.commit(ids, log_call(_, amount))
    12 => if writer.read(ids).load_le64(phone_number_at) == 0 { panic("a number is missing") }
    13..=18 => writer.commit(ids, send_credit(_, amount))
    else => writer.commit(ids, change_plan(_, amount))
  }
}

// Returns the sampled transactions' times, in nanoseconds.
fn serve(seed: Int, load: Load) -> List<Int> {
  var writer = Writer.new(), rng = random.new(seed), ids = List<Int>(), samples = List<Int>()
  count = load.transactions.ceil_div(writers)
  for turn in 1..=count {
    start = if turn % sample_every == 0 { FineClock.nanos() } else { 0 }
    run_transaction(edit writer, edit rng, edit ids, load.records)
    if turn % sample_every == 0 { samples.push(FineClock.nanos() - start) }
    if turn % report_every == 0 { Progress.add(report_every) }
  }

  Progress.add(count % report_every)
  samples
}

// Returns how many batches it copied, which is at most `limit`.
fn copy_batches(edit snapshot: Snapshot, limit: Int) -> Int {
  var count = 0
  while count < limit and snapshot.copy_some() { count += 1 }
  count
}

fn take_snapshots(load: Load) {
  // The latest snapshot of each kind says how far halfway is.
  var batches = [0, 0], times = [List<Int>(), List<Int>()]
  for index in 0..snapshots {
    while Progress.total() < load.transactions * index / snapshots {
      if tasks.sleep(1ms) is not :woke { return }
    }

    kind = if index % 5 == 0 { Kind.full } else { :changes }
    start = FineClock.nanos()
    var snapshot = Snapshot.begin(kind)
    if index % 7 == 6 {
      _ = copy_batches(edit snapshot, batches[Int(kind)] / 2)
      snapshot.abandon()
      continue
    }

    batches[Int(kind)] = copy_batches(edit snapshot, Int.max_value())
    summary = snapshot.finish()
    micros = (FineClock.nanos() - start) / 1000
    times[Int(kind)].push(micros)
    Console.print(
      "  {summary.header.number} ({kind}): {micros} us for {summary.records} records,"
        + " with {summary.saved} saved and {summary.handed_over} handed over"
    )
  }

  for kind in Kind.all {
    sorted = times[Int(kind)].sorted()
    Console.print(
      "{kind}: {sorted[sorted.size / 2]} us at the median, {sorted.max() else 0} at most"
    )
  }
}

fn run(load: Load) {
  start = Clock.monotonic()
  with Table = Layout { records: load.records, record_size }, Progress = Counter {} {
    sign_everyone_up(load.records)
    filled = Clock.monotonic()

    threads = List.filled_by(writers + 1, index => index)
    var samples = cores
      .map(threads, thread => {
        if thread < writers { return serve(thread, load) }
        take_snapshots(load)
        []
      })
      .flatten()

    Console.print("filled in {filled - start}, and served in {Clock.monotonic() - filled}")
    samples.sort_by_int(nanos => nanos)
    ranks = [50_000, 99_000, 99_900, 99_990, 99_999].list()
    times = ranks.map(rank => "{samples.get(samples.size * rank / 100_000) else 0}").join(" / ")
    Console.print("commits: {times} ns at the median / 99% / 99.9% / 99.99% / 99.999%")
  }
}

fn parse_load(words: [Text]) -> Load? {
  if words.is_empty() {
    return Load { records: 10_000_000, transactions: 30_000_000 }
  }

  [first, second] = words else return none
  load = Load {
    records: try Size.of(try first.to_int()),
    transactions: try Size.of(try second.to_int()),
  }

  if load.records >= 800 { load } else { none }
}

fn main() {
  words = Env.args().map(word => "{word}")
  sink = words.first() else fail BadArguments {}
  load = parse_load(words[1..]) else fail BadArguments {}
  match sink {
    "checksum" => with Sink = Checksum {} { run(load) }
    "replica" => with Sink = Replica.new(Layout { records: load.records, record_size }) {
      run(load)
    }
    else => fail BadArguments {}
  }
}
