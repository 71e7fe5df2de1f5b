// The gate has what the whole table agrees on: which snapshot is running, and whether its line has
// been drawn. Code reaches it by the port `Gate`. All threads share its one lock, so a transaction
// stays away from it whenever it can.

import clock
import ./snaptable { Header, Kind, Layout, Origin }

// Snapshots are numbered from 1, and each one's dividing line has its number.
// - `table`: the table's id, or 0 until the first writer or snapshot draws one, as `with Table`
//   can't.
// - `settled`: how many handed-over values writers have finished with, since the table began.
// - `loss`: why the running snapshot can't be whole, if a record didn't reach the sink.
internal port type GateState {
  shape: Layout,
  origin: Frozen<Origin>? = none,
  table: Int = 0,
  pub readonly newest: Int = 0,
  pub readonly is_open: Bool = false,
  drawn: Int = 0,
  pub readonly finished: Int = 0,
  pub readonly settled: Int = 0,
  loss: Text? = none,
}
  // Each fact has one method that changes it.
  claim every method except [open] { @newest == old @newest }
  claim every method except [open, close] { @is_open == old @is_open }
  claim every method except [draw_line] { @drawn == old @drawn }
  claim every method except [mark_finished] { @finished == old @finished }
  claim every method except [settle] { @settled == old @settled }
  claim every method { @shape == old @shape and @origin == old @origin }
  claim every method { old @table == 0 or @table == old @table }

  // A loss is remembered until the next snapshot draws its line.
  claim every method except [draw_line] {
    if old @loss is not none { @loss == old @loss }
  }

internal fn GateState.new(shape: Layout) -> GateState {
  claim result.layout() == shape

  GateState { shape }
}

internal fn GateState.restored(shape: Layout, origin: Frozen<Origin>) -> GateState {
  claim result.layout() == shape and result.origin == origin
  claim not result.is_open and result.settled == 0

  // Its base is the snapshot that it came from, and it uses no number that the archive has.
  claim result.finished == origin.snapshot.number
  claim result.latest_line() == result.finished <= result.newest
  claim every stamp in origin.stored { stamp.number <= result.newest }

  base = origin.snapshot.number
  var newest = base
  for stamp in origin.stored { newest = max(newest, stamp.number) }
  GateState { shape, origin, newest, drawn: base, finished: base }
}

internal fn GateState.layout(self) -> Layout { @shape }

internal fn GateState.table_id(self) -> Int { @table }

// Returns the table's id, which is random, and is drawn at the first call.
internal fn GateState.identify(edit self) -> Int {
  claim result == @table and result != 0

  if @table == 0 { @table = 1 + clock.random_id(Int.max_value()) }
  @table
}

// Returns a new snapshot's header, or none if one is running.
internal fn GateState.open(edit self, kind: Kind) -> Header? {
  claim @is_open and (result is none) == old @is_open

  // Its number is new, and its base is the last snapshot that finished.
  claim if result is some(header) {
    @newest == old @newest + 1
      and @table != 0
      and header == Header {
        number: @newest,
        kind,
        base: @finished,
        layout: @shape,
        table: @table,
        origin: @origin,
      }
  } else {
    identical(self, old self)
  }

  if @is_open { return none }
  @is_open = true
  @newest += 1
  table = @identify()
  Header { number: @newest, kind, base: @finished, layout: @shape, table, origin: @origin }
}

// This is the moment that the running snapshot is a copy of.
internal fn GateState.draw_line(edit self) {
  // What an earlier snapshot lost doesn't fail this one.
  claim @first_loss() is none

  @drawn = @newest
  @loss = none
}

internal fn GateState.latest_line(self) -> Int { @drawn }

internal fn GateState.settle(edit self, count: Size) { @settled += count }

internal fn GateState.settled_count(self) -> Int { @settled }

// Keeps the first reason, since later ones tend to follow from it.
internal fn GateState.report_loss(edit self, reason: Str) {
  claim @first_loss() is not none

  if @loss is none { @loss = Text(reason) }
}

internal fn GateState.first_loss(self) -> Text? { @loss }

// Makes the running snapshot the base of later ones.
internal fn GateState.mark_finished(edit self) { @finished = @newest }

// A late or repeated call leaves a newer snapshot alone.
internal fn GateState.close(edit self, number: Int) {
  claim @is_open == (old @is_open and number != @newest)

  if number == @newest { @is_open = false }
}
