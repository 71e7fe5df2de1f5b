// Makes and restores tables of one layout, each after the last has gone. The later ones mustn't
// raise the process's peak by much. slow/later_tables.sh gives it other layouts.
//
// With FOLDER set, a first run stores a table there, and a second begins by restoring that.

import settings
import snaptable { Draft, Header, Layout, Sink, Snapshot, Summary, Table, Writer }
import unix { Process }
import snaptable/archive { Archive }

const max_growth_mib = 16

type Discarder {}

Discarder is Sink {
  fn start(self, _header: Header) -> Sink.start { :done }

  fn put(self, _ids: [Int], _bytes: [u8]) {}

  fn finish(self, _summary: Summary) -> Sink.finish { :done }
}

fn fill(edit draft: Draft) { draft.record(0).fill(1) }

fn fill_and_back_up(records: Size) {
  var writer = Writer.new()
  for id in 0..records { writer.commit([id], fill(_)) }
  _ = Snapshot.begin(:full).finish()
}

fn use_new_table(layout: Layout) {
  with Sink = Discarder {}, Table = layout { fill_and_back_up(layout.records) }
}

fn use_restored_table(archive: Archive, records: Size) {
  with Sink = Discarder {}, Table = archive.restore() { fill_and_back_up(records) }
}

fn peak_mib() -> Int {
  :ok(_, _, bytes) = Process.resource_usage() else panic("the system doesn't give the peak")
  bytes >> 20
}

fn check_peak(tables: Str, first: Int) {
  Console.print("  {tables} peaked at {peak_mib()} MiB, from {first}")
  if peak_mib() > first + max_growth_mib { panic("that's too much more than the first table") }
}

fn start_with_new(layout: Layout) {
  use_new_table(layout)
  first = peak_mib()
  for _ in 0..2 { use_new_table(layout) }
  check_peak("new tables", first)
}

fn start_with_restored(archive: Archive, layout: Layout) {
  use_restored_table(archive, layout.records)
  first = peak_mib()
  use_new_table(layout)
  for _ in 0..2 { use_restored_table(archive, layout.records) }
  check_peak("restored and new ones", first)
}

fn main() {
  layout = match Env.args().map(word => word.to_int()) {
    [] => Layout { records: 4_200_000, record_size: 64 }
    [some(records), some(stripes)] => Layout { records, record_size: 64, stripes }
    else => panic("give the numbers of records and stripes, or nothing")
  }

  Console.print("With {layout.records} records in {layout.stripes} stripes:")
  folder = settings.path("FOLDER") else return start_with_new(layout)
  archive = Archive.new(folder)
  if archive.list() != [] { return start_with_restored(archive, layout) }
  start_with_new(layout)
  with Sink = archive, Table = layout { fill_and_back_up(layout.records) }
}
