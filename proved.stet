// The proof that the stripes, the gate, the writers and the copier work together. It's in no build.
//
// A System has a real gate and real stripes. Each of its steps is something that one thread does
// while it holds a lock, so its claims hold in whatever order threads take them. A step that isn't
// allowed yet does nothing.
//
// The steps stand for the code in writer.stet and snapshot.stet, whose own claims say that it makes
// these calls at these times. No proof compares the two, so snaptable.tests does.

import ./gate { Coordinator }
import ./snaptable { Header, Kind, Layout }
import ./stripe { Stripe }

// How far the copier has got. A snapshot can go to `ending` from any stage, by being abandoned.
type Stage = idle | preparing | copying | ending

internal data Write { key: Int, id: Int, value: List<u8> }

// The proof follows one record, which may be any. This is a plain account of when it changed.
// - `is_changed`: since the last finished snapshot's line, and before the newest snapshot's.
// - `is_changed_later`: since the newest snapshot's line.
internal data Watched {
  key: Int,
  slot: Int,
  is_changed: Bool = false,
  is_changed_later: Bool = false,
}

internal type System {
  gate: Coordinator,
  stripes: List<Stripe>,
  stage: Stage = :idle,
  header: Header,
  watched: Watched,
}
  claim @gate.is_open == (@stage is not :idle) and @gate.drawn <= @gate.newest == @header.number
  claim if @is_running() { (@gate.drawn == @header.number) == @is_drawn() }

  // No stripe is ahead of the gate, and none is at rest once the line is drawn.
  claim every stripe in @stripes {
    stripe.line <= @gate.drawn and match stripe.phase {
      :rest => not @is_drawn()
      :prepare =>
        @stage is not :idle and stripe.snapshot == @header and stripe.line < @header.number
      :capture =>
        @stage is not :idle and stripe.snapshot == @header and stripe.line == @header.number
    }
  }

  // The base is the last snapshot that finished, and the record's marks match the plain account.
  claim @gate.finished <= @gate.drawn and every stripe in @stripes { @gate.finished <= stripe.line }
  claim if @is_running() { @header.base == @gate.finished < @header.number }
  claim 0 <= @watched.key < @stripes.size and 0 <= @watched.slot < @stripes[@watched.key].slots
  claim has_right_marks(@stripes[@watched.key], @watched, @header.number, @gate.finished)

  // As its stripe crosses the line, the record is owed just if the snapshot should have it.
  claim every method except [transact] {
    if @is_running() and @has_crossed(@watched.key) and not (old self).has_crossed(@watched.key) {
      @stripes[@watched.key].owes(@watched.slot) == @is_wanted()
    }
  }

  claim every method { @stripes.size == old @stripes.size }
  claim every method except [open] { @header == old @header }

  // Only a transaction changes the table, or what a running snapshot will have.
  claim every method except [transact, store] {
    every key in 0..@stripes.size { @live(key) == (old self).live(key) }
  }

  claim every method except [open, transact, store] {
    every key in 0..@stripes.size { @image(key) == (old self).image(key) }
  }

spec fn System.is_drawn(self) -> Bool { @stage is :copying }

spec fn System.is_running(self) -> Bool { @stage is not :idle and @stage is not :ending }

spec fn System.has_crossed(self, key: Int) -> Bool {
  0 <= key < @stripes.size and @stripes[key].line == @header.number
}

// A stripe's records, as transactions see them.
spec fn System.live(self, key: Int) -> [u8] {
  if 0 <= key < @stripes.size { @stripes[key].records.bytes() } else { [] }
}

// A stripe's records, as the running snapshot will have them. The stripe's own claims say that each
// value that it gives out is from `at_line`.
spec fn System.image(self, key: Int) -> [u8] {
  if @has_crossed(key) { @stripes[key].at_line } else { @live(key) }
}

spec fn has_right_marks(stripe: Stripe, watched: Watched, newest: Int, finished: Int) -> Bool {
  is_recent = stripe.marks.is_recent(watched.slot)
  is_unsent = stripe.marks.is_earlier(watched.slot) and stripe.line != finished
  if stripe.line == newest {
    watched.is_changed == is_unsent and watched.is_changed_later == is_recent
  } else {
    watched.is_changed == (is_recent or is_unsent) and not watched.is_changed_later
  }
}

// Whether the running snapshot should have the watched record.
spec fn System.is_wanted(self) -> Bool { @header.kind is :full or @watched.is_changed }

internal fn System.new(layout: Layout, watched_id: Int) -> System {
  require 0 <= watched_id < layout.records

  System {
    watched: Watched { key: watched_id % layout.stripes, slot: watched_id / layout.stripes },
    gate: Coordinator.new(layout),
    stripes: List.filled_by(layout.stripes, index => Stripe.new(layout, index)),
    header: Header { number: 0, kind: :full, base: 0 },
  }
}

// A writer's steps.

// `Transaction.attempt`, which makes `writes` while it holds the stripes `keys`. `attempt_one` is
// the same with one key and no `drawn`. Returns false if it has to ask the gate first.
internal fn System.transact(edit self, keys: [Int], writes: [Write], drawn: Int?) -> Bool {
  proved require every key in keys { 0 <= key < @stripes.size }
  proved require every write in writes { keys.has(write.key) }

  // The gate's answer may be out of date.
  proved require if drawn is some(line) { line <= @gate.drawn }

  // It's wholly in the snapshot, or wholly out.
  claim if result and @is_running() { is_in(keys, old self, self) or is_out(keys, old self, self) }

  // It's in if the line has yet to be drawn, and out if it began after that.
  claim if result and @is_running() and not @is_drawn() { is_in(keys, old self, self) }
  claim if result and @is_drawn() and (drawn is none or drawn == @header.number) {
    is_out(keys, old self, self)
  }

  claim every key in 0..@stripes.size {
    if not keys.has(key) { identical(@stripes[key], old @stripes[key]) }
  }

  claim if not result { drawn is none and identical(self, old self) }

  if keys.any(key => @stripes[key].phase is :prepare) { @take_side(keys, drawn else return false) }

  spec sided = self
  for write in writes {
    invariant @stage == sided.stage
      and @header == sided.header
      and @stripes.size == sided.stripes.size
    invariant every key in 0..@stripes.size {
      @has_crossed(key) == sided.has_crossed(key)
        and (if @has_crossed(key) { @image(key) == sided.image(key) })
        and (if not keys.has(key) { identical(@stripes[key], sided.stripes[key]) })
    }

    @store(write)
  }

  true
}

// A transaction on these stripes read what the snapshot had, and the snapshot has all that it
// wrote.
spec fn is_in(keys: [Int], earlier: System, later: System) -> Bool {
  every key in keys {
    not later.has_crossed(key)
      and earlier.image(key) == earlier.live(key)
      and later.image(key) == later.live(key)
  }
}

// The snapshot has none of what it wrote. Its stripes have crossed, so whoever follows it there is
// out too.
spec fn is_out(keys: [Int], earlier: System, later: System) -> Bool {
  every key in keys {
    later.has_crossed(key) and later.image(key) == earlier.image(key)
  }
}

fn System.take_side(edit self, keys: [Int], drawn: Int) {
  proved require drawn <= @gate.drawn and every key in keys { 0 <= key < @stripes.size }
  spec is_after = drawn == old @header.number or any key in keys { (old self).has_crossed(key) }

  claim @stage == old @stage
  claim if @is_running() {
    every key in keys { @has_crossed(key) == is_after }
  }

  claim every key in 0..@stripes.size {
    if not keys.has(key) { identical(@stripes[key], old @stripes[key]) }
  }

  var line = drawn
  for done, key in keys {
    invariant line <= @gate.drawn
    invariant (line == @header.number)
      == (drawn == @header.number or any other in keys[..done] { @has_crossed(other) })

    line = max(line, @stripes[key].latest_line(key))
  }

  for done, key in keys {
    invariant @stage == old @stage
      and @header == old @header
      and @stripes.size == old @stripes.size
      and identical(@gate, old @gate)
      and @watched == old @watched
    invariant every other in 0..@stripes.size {
      @live(other) == (old self).live(other)
        and @image(other) == (old self).image(other)
        and (if not keys.has(other) { identical(@stripes[other], old @stripes[other]) })
    }

    invariant if @is_running() {
      if is_after {
        every other in keys[..done] { @has_crossed(other) }
      } else {
        every other in keys { not @has_crossed(other) }
      }
    }

    @stripes[key].cross(key, line)
  }
}

fn System.store(edit self, write: Write) {
  var value = copy write.value
  edit stripe = @stripes[write.key]
  slot = write.id >> stripe.id_shift
  is_change = stripe.records.record(slot) != value
  _ = stripe.store(write.key, write.id, edit value)
  if is_change and write.key == @watched.key and slot == @watched.slot {
    if stripe.line == @header.number {
      @watched.is_changed_later = true
    } else {
      @watched.is_changed = true
    }
  }
}

internal fn System.stripe(self, key: Int) -> read Stripe { @stripes[key] }

// The copier's steps, in `Snapshot.begin`.

internal fn System.open(edit self, kind: Kind) {
  // A snapshot starts out with every transaction so far.
  claim if old @stage is :idle {
    @is_running() and every key in 0..@stripes.size { @image(key) == @live(key) }
  } else {
    identical(self, old self)
  }

  @header = @gate.open(kind) else return
  @stage = :preparing
  @watched.is_changed = @watched.is_changed or @watched.is_changed_later
  @watched.is_changed_later = false
}

internal fn System.prepare(edit self, key: Int) {
  if @stage is :preparing { @stripes[key].prepare(key, @header) }
}

internal fn System.draw_line(edit self) {
  if @stage is not :preparing or not @stripes.all(it => it.phase is :prepare) { return }
  @gate.draw_line()
  @stage = :copying
}

internal fn System.cross(edit self, key: Int) {
  if @stage is :copying { @stripes[key].cross(key, @header.number) }
}

// Its last step in `Snapshot.finish`.

internal fn System.finish(edit self) {
  if @stage is not :copying or not @stripes.all(it => it.phase is :capture) { return }
  @gate.mark_finished()
  @watched.is_changed = false
  @stage = :ending
}

// Its steps in `end_snapshot`.

internal fn System.release(edit self, key: Int) {
  if @stage is :idle { return }
  @stage = :ending
  @stripes[key].release(key, @header.number)
}

internal fn System.close(edit self) {
  if @stage is not :ending or not @stripes.all(it => it.phase is :rest) { return }
  @gate.close(@header.number)
  @stage = :idle
}
