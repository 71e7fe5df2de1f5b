// What the whole table agrees on: which snapshot is running, and whether its line has been drawn.
// All threads share its one lock, so a transaction stays away from it whenever it can.

import ./snaptable { Header, Kind, Layout }

// Snapshots are numbered from 1, and each one's dividing line has its number.
// - `settled`: how many handed-over values writers have finished with, since the table began.
// - `loss`: why the running snapshot can't be whole, if a record didn't reach the sink.
internal port type Coordinator {
  shape: Layout,
  newest: Int = 0,
  is_open: Bool = false,
  drawn: Int = 0,
  finished: Int = 0,
  settled: Int = 0,
  loss: Text? = none,
}

internal fn Coordinator.new(shape: Layout) -> Coordinator { Coordinator { shape } }

internal fn Coordinator.layout(self) -> Layout { @shape }

// Returns a new snapshot's header, or none if one is running.
internal fn Coordinator.open(edit self, kind: Kind) -> Header? {
  if @is_open { return none }
  @is_open = true
  @newest += 1
  Header { number: @newest, kind, base: @finished }
}

// This is the moment that the running snapshot is a copy of.
internal fn Coordinator.draw_line(edit self) {
  @drawn = @newest
  @loss = none
}

internal fn Coordinator.latest_line(self) -> Int { @drawn }

internal fn Coordinator.settle(edit self, count: Size) { @settled += count }

internal fn Coordinator.settled_count(self) -> Int { @settled }

// Keeps the first reason, since later ones tend to follow from it.
internal fn Coordinator.report_loss(edit self, reason: Str) {
  if @loss is none { @loss = Text(reason) }
}

internal fn Coordinator.first_loss(self) -> Text? { @loss }

// Makes the running snapshot the base of later ones.
internal fn Coordinator.mark_finished(edit self) { @finished = @newest }

// A late or repeated call leaves a newer snapshot alone.
internal fn Coordinator.close(edit self, number: Int) {
  if number == @newest { @is_open = false }
}
