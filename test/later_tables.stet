// Makes three tables, one after another. The later ones mustn't raise the process's peak by much.

import snaptable { Draft, Header, Layout, Sink, Snapshot, Summary, Table, Writer }
import unix { Process }

const max_growth_mib = 16

type Discarder {}

Discarder is Sink {
  fn start(self, _header: Header) -> Sink.start { :done }

  fn put(self, _ids: [Int], _bytes: [u8]) {}

  fn finish(self, _summary: Summary) -> Sink.finish { :done }
}

fn fill(edit draft: Draft) { draft.record(0).fill(1) }

fn fill_and_back_up(records: Size) {
  var writer = Writer.new()
  for id in 0..records { writer.commit([id], fill(_)) }
  _ = Snapshot.begin(:full).finish()
}

fn use_new_table(layout: Layout) {
  with Sink = Discarder {}, Table = layout { fill_and_back_up(layout.records) }
}

fn peak_mib() -> Int {
  :ok(_, _, bytes) = Process.resource_usage() else panic("the system doesn't give the peak")
  bytes >> 20
}

fn main() {
  layout = Layout { records: 4_200_000, record_size: 64 }
  use_new_table(layout)
  first = peak_mib()
  for _ in 0..2 { use_new_table(layout) }
  Console.print(
    "{layout.records} records in {layout.stripes} stripes: {first}, then {peak_mib()} MiB"
  )
  if peak_mib() > first + max_growth_mib { panic("a later table took too much memory") }
}
