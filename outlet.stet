// The way to the table's sink. No public function's `uses` list has Sink, so none can call another.
//
// In Stet, each operation that waits has an answer type of its own, even if its cases are
// another's, and no function can take or return both. So `start` and `finish` each need their own
// copy of the code that translates an answer, both here and in storing.stet.

part of snaptable

const no_answer = "the sink gave no answer"

port Outlet {
  start(header: Header) within forever -> done | refused(Text)
  put(ids: [Int], bytes: [u8]) fails SinkError
  finish(summary: Summary) within forever -> done | refused(Text)
}

// A provider's own calls start outside its `with`. So these all reach the one sink that was
// provided before the table, whichever is nearest to the writer or the copier that makes them.
type TableOutlet {}

TableOutlet is Outlet {
  fn start(self, header: Header) -> Outlet.start {
    claim Sink.start.calls.size == 1 and (result is :done) == (Sink.start(header) returned :done)

    match Sink.start(header) {
      :done => :done
      :refused(reason) => :refused(reason)
      :malformed => :malformed
      :canceled | :timed_out => :canceled
    }
  }

  fn put(self, ids: [Int], bytes: [u8]) fails SinkError {
    claim Sink.put.calls.size == 1 and succeeds == (Sink.put(ids, bytes) returned _)

    Sink.put(ids, bytes)
  }

  fn finish(self, summary: Summary) -> Outlet.finish {
    claim Sink.finish.calls.size == 1 and (result is :done) == (Sink.finish(summary) returned :done)

    match Sink.finish(summary) {
      :done => :done
      :refused(reason) => :refused(reason)
      :malformed => :malformed
      :canceled | :timed_out => :canceled
    }
  }
}

// The copier's calls. Without `as_cleanup`, a canceled task couldn't call even a sink that has no
// need to wait.

fn start_sink(header: Header) fails SnapshotError {
  match as_cleanup(() => Outlet.start(header)) {
    :done => {}
    :refused(reason) => fail :not_delivered(reason)
    :malformed => fail :not_delivered(no_answer)
    :canceled | :timed_out => fail :canceled
  }
}

fn finish_sink(summary: Summary) fails SnapshotError {
  match as_cleanup(() => Outlet.finish(summary)) {
    :done => {}
    :refused(reason) => fail :not_delivered(reason)
    :malformed => fail :not_delivered(no_answer)
    :canceled | :timed_out => fail :canceled
  }
}
