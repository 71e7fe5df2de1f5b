// The snapshot that an archive is being sent. Writers and the copier share it, under a lock.

import ./snapshot_file { FileWriter }
import ./snaptable { Header, SinkError, Summary }

type Arriving { header: Header, writer: FileWriter }

// Once it's `closed`, it gives that reason to every caller.
type State = open(Arriving) | closed(Text)

const overlapped = "another table's snapshot overlapped this one"

internal port type Spooler { state: State = :closed("no snapshot has been started") }

internal fn Spooler.new() -> Spooler { Spooler {} }

internal fn Spooler.open(edit self, header: Header, take writer: FileWriter) {
  @state = :open(Arriving { header, writer })
}

// Closes the file of any snapshot that didn't finish.
internal fn Spooler.discard(edit self) { @state = :closed(overlapped) }

internal fn Spooler.add(edit self, ids: [Int], bytes: [u8]) fails SinkError {
  match edit @state {
    :closed(reason) => fail SinkError { reason }
    :open(arriving) => arriving.add(ids, bytes)
  } catch e {
    reason = "{e}"
    @state = :closed(reason)
    fail SinkError { reason }
  }
}

fn Arriving.add(edit self, ids: [Int], bytes: [u8]) {
  (records, size) = (@header.layout.records, @header.layout.record_size)
  if bytes.size != ids.size.checked_mul(size) or ids.any(id => not (0 <= id < records)) {
    fail SinkError { reason: "the records don't fit the snapshot's layout" }
  }

  for index, id in ids { @writer.add(id, bytes.chunk(index, size)) }
}

// Gives up the file, if it has this snapshot's records and no others.
//
// Tables may share a sink. If another has started a snapshot since this one, the header shows it,
// and if an earlier one has gone on sending records, the count does.
internal fn Spooler.close(edit self, summary: Summary) -> FileWriter fails SinkError {
  claim succeeds
    == (old @state is :open(was)
      and was.header == summary.header
      and was.writer.records == summary.records)

  match replace(edit @state, :closed(overlapped)) {
    :closed(reason) => fail SinkError { reason }
    :open(arriving) => {
      if arriving.header != summary.header or arriving.writer.records != summary.records {
        fail SinkError { reason: overlapped }
      }

      take arriving.writer
    }
  }
}
