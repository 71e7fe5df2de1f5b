// Sends each backup to a file of its own, in the way that README.md gives, while three threads
// commit. With no spare space, they hand every old value to the sink themselves.

import cores
import io
import snaptable { Draft, Header, Layout, Sink, SinkError, Snapshot, Summary, Table, Writer }
import ./stop_flag { Flag, Run }

const writers = 3
const backups = 100
const layout = Layout { records: 3_000, record_size: 1, spare_bytes: 0 }

// Adds each batch to the snapshot's file: a count, the ids, and then the records.
locked type Files { folder: Path, file: io.File? = none, header: Header? = none, records: Int = 0 }

fn path_of(folder: Path, header: Header) -> Path { "{folder}/{header.table}-{header.number}" }

Files is Sink {
  fn start(edit self, header: Header) -> Sink.start {
    (@file, @header, @records) = (none, header, 0)
    @file = io.create_new(path_of(@folder, header), none) catch e { return :refused("{e}") }
    :done
  }

  fn put(edit self, ids: [Int], bytes: [u8]) fails SinkError {
    var batch = List<u8>()
    batch.put_le64(u64(ids.size))
    for id in ids { batch.put_le64(u64(id)) }
    batch.extend(bytes)
    @records += ids.size
    file = @file else fail SinkError { reason: "no file is open" }
    file.add(batch) catch e { fail SinkError { reason: "{e}" } }
  }

  fn finish(edit self, summary: Summary) -> Sink.finish {
    // One table always passes this. It's for tables that share the sink.
    if @file is none or @header != summary.header or @records != summary.records {
      return :refused("another table's snapshot overlapped this one")
    }

    @file = none
    :done
  }
}

// What a program might provide around one backup by mistake.
type Stray {}

Stray is Sink {
  fn start(self, _header: Header) -> Sink.start { panic("a stray sink was started") }

  fn put(self, _ids: [Int], _bytes: [u8]) { panic("a stray sink got records") }

  fn finish(self, _summary: Summary) -> Sink.finish { panic("a stray sink was finished") }
}

fn add_one(edit draft: Draft) {
  for index in 0..draft.size { draft.record(index)[0] +%= 1 }
}

// Each commit changes all of a writer's records, so at any line they're equal.
fn write_until_stopped(first: Int) {
  var writer = Writer.new()
  ids = List.filled_by(layout.records / writers, index => index * writers + first)
  while not Run.is_stopped() { writer.commit(ids, add_one(_)) }
}

fn check_file(path: Path) {
  bytes = io.read(path)
  var records = Map<Int, u8>(), at = 0
  while at < bytes.size {
    count = Int(bytes.load_le64(at))
    for index in 0..count {
      id = Int(bytes.load_le64(at + 8 + 8 * index))
      if records.has(id) { panic("record {id} came twice") }
      records[id] = bytes[at + 8 + 8 * count + index]
    }

    at += 8 + 9 * count
  }

  for id in 0..layout.records {
    if not records.has(id) or records.get(id) != records.get(id % writers) {
      panic("record {id} is missing or wrong")
    }
  }
}

fn back_up(folder: Path) {
  var handed_over = 0
  for _ in 0..backups {
    // allow(unused-provider): the table has to leave this sink alone.
    summary = with Sink = Stray {} { Snapshot.begin(:full).finish() }
    check_file(path_of(folder, summary.header))
    handed_over += summary.handed_over
  }

  Console.print("{backups} backups, with {handed_over} records handed over")
}

fn check_overlap() {
  snapshot = Snapshot.begin(:full)
  with Table = layout { Snapshot.begin(:full).abandon() }
  _ = snapshot.finish() catch :not_delivered(_) { return }
  panic("a snapshot finished in another table's file")
}

fn main() {
  io.with_temp_folder(folder => {
    with Sink = Files { folder }, Table = layout, Run = Flag {} {
      check_overlap()
      cores.each(writers + 1, core => {
        if core < writers { return write_until_stopped(core) }
        back_up(folder) catch e { panic("{e}") }
        Run.stop()
      })
    }
  })
}
