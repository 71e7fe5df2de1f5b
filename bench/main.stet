// Times three writers that each change two random records at a time, while a fourth thread does
// nothing, takes snapshots back to back, or stalls in one. The sink only counts what it's given.
//
// Its argument is the number of 64-byte records, which is ten million by default.

import clock { FineClock }
import cores
import random
import snaptable { Draft, Header, Kind, Layout, Sink, Snapshot, Summary, Table, Writer }
import tasks

const writers = 3
const run_time = 2s

// Only one commit in this many is timed, since reading the clock takes a good part of a commit.
const sample_every = 16

table Copier | title: Str {
  idle       | "no snapshot"
  full       | "full snapshots"
  changes    | "snapshots of changes"
  stalled    | "a stalled copier"
}

data BadArguments {}

BadArguments is Shown {
  fn text(self) -> Text { "give the number of records, which is at least 2" }
}

locked type Counter { records: Int = 0 }

Counter is Sink {
  fn start(edit self, _header: Header) -> Sink.start {
    @records = 0
    :done
  }

  fn put(edit self, ids: [Int], _bytes: [u8]) { @records += ids.size }

  fn finish(self, summary: Summary) -> Sink.finish {
    if summary.records != @records {
      panic("the sink has {@records} of {summary.records} records")
    }

    :done
  }
}

fn touch(edit draft: Draft) {
  for index in 0..draft.size {
    draft.record(index).store_le64(0, draft.record(index).load_le64(0) + 1)
  }
}

// Returns the sampled commits' times, in nanoseconds.
fn write(seed: Int, records: Size) -> List<Int> {
  var writer = Writer.new(), rng = random.new(seed), samples = List<Int>()
  until = Clock.monotonic() + run_time
  while Clock.monotonic() < until {
    for turn in 0..sample_every {
      first = rng.below(records)
      other = rng.below(records - 1)
      ids = [first, other + Int(other >= first)]
      start = if turn == 0 { FineClock.nanos() } else { 0 }
      writer.commit(ids, touch(_))
      if turn == 0 { samples.push(FineClock.nanos() - start) }
    }
  }

  samples
}

fn take_snapshots(kind: Kind) {
  var count = 0, records = 0, saved = 0, handed_over = 0
  start = Clock.monotonic()
  while Clock.monotonic() < start + run_time {
    summary = Snapshot.begin(kind).finish()
    count += 1
    records += summary.records
    saved += summary.saved
    handed_over += summary.handed_over
  }

  Console.print("  each took {(Clock.monotonic() - start) / count}, for {records / count} records")
  Console.print("  of which {saved / count} were saved and {handed_over / count} handed over")
}

fn run_copier(copier: Copier) {
  match copier {
    :idle => {}
    :full => take_snapshots(:full)
    :changes => take_snapshots(:changes)
    :stalled => {
      snapshot = Snapshot.begin(:full)
      _ = tasks.sleep(run_time)
      snapshot.abandon()
    }
  }
}

fn measure(copier: Copier, records: Size) {
  Console.print("With {copier.title}:")
  threads = List.filled_by(writers + 1, index => index)
  var samples = cores
    .map(threads, thread => {
      if thread < writers { return write(thread, records) }
      run_copier(copier)
      []
    })
    .flatten()

  samples.sort()
  rate = (samples.size * sample_every * 1000 / run_time.ms()).with_commas()
  times = [500, 990, 999].list().map(rank => "{samples[samples.size * rank / 1000]}").join(" / ")
  Console.print("  {rate} commits a second; {times} ns at the median / 99% / 99.9%")
}

fn main() {
  records = match Env.args() {
    [] => 10_000_000
    [word] if word.to_int() is some(number) and number >= 2 => number
    else => fail BadArguments {}
  }

  with Sink = Counter {}, Table = Layout { records, record_size: 64 } {
    // Have the system map the table's memory before anything is timed.
    var writer = Writer.new()
    for id in 0..records { writer.commit([id], touch(_)) }
    for copier in Copier.all { measure(copier, records) }
  }
}
