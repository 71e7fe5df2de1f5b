// The proof that the stripes, the gate, the writers and the copier work together. It's in no build.
//
// A System has a real gate and real stripes. Each of its steps is something that one thread does
// while it holds a lock, so its claims hold in whatever order threads take them. A step that isn't
// allowed yet does nothing.
//
// The steps stand for the code in transaction.stet and snapshot.stet, whose own claims say that it
// makes these calls at these times. No proof compares the two, so change them together. Tests in
// snaptable.tests compare them.

import ./gate { GateState }
import ./records { Records }
import ./snaptable { Header, Kind, Layout, Origin }
import ./stripe { Stripe }

// How far the copier has got. A snapshot can go to `ending` from any stage, by being abandoned.
// - `waiting`: for the handovers of an earlier snapshot to end.
// - `settled`: every stripe is drained, and this snapshot's handovers have ended.
type Stage = idle | waiting | preparing | copying | settled | ending

internal data Write { key: Int, id: Int, value: List<u8> }

// The proof follows one record, which may be any. This is a plain account of when it changed.
// - `is_changed`: since the last finished snapshot's line, and before the newest snapshot's.
// - `is_changed_later`: since the newest snapshot's line.
// - `is_carried`: a writer has its old value, and has yet to give that to the sink.
// - `arrivals`, `losses`: how often it has reached the sink since that started, or failed to.
internal data Watched {
  key: Int,
  slot: Int,
  is_changed: Bool = false,
  is_changed_later: Bool = false,
  is_carried: Bool = false,
  arrivals: Size = 0,
  losses: Size = 0,
}

// - `drained`: the stripes that have given the copier a short batch.
// - `unsettled`: how many handed-over values writers have yet to report to the gate.
internal type System {
  gate: GateState,
  stripes: List<Stripe>,
  stage: Stage = :idle,
  header: Header,
  watched: Watched,
  drained: List<Int> = [],
  unsettled: Size = 0,
}
  claim @gate.is_open == (@stage is not :idle)
    and @gate.latest_line() <= @gate.newest == @header.number
  claim if @is_running() { (@gate.latest_line() == @header.number) == @is_drawn() }

  // No stripe is ahead of the gate, and none is at rest once the line is drawn.
  claim every stripe in @stripes {
    stripe.line <= @gate.latest_line() and match stripe.phase {
      :rest => not @is_drawn()
      :prepare =>
        @stage is not :idle and stripe.snapshot == @header and stripe.line < @header.number
      :capture =>
        @stage is not :idle and stripe.snapshot == @header and stripe.line == @header.number
    }
  }

  // The base is the last snapshot that finished, and the record's marks match the plain account.
  claim @gate.finished <= @gate.latest_line()
    and every stripe in @stripes { @gate.finished <= stripe.line }
  claim if @is_running() { @header.base == @gate.finished < @header.number }
  claim 0 <= @watched.key < @stripes.size and 0 <= @watched.slot < @stripes[@watched.key].slots
  claim has_right_marks(@stripes[@watched.key], @watched, @header.number, @gate.finished)

  // The tallies count what's settled and what isn't, so the copier can tell when nothing is left.
  claim @stripes.sum(stripe => stripe.counts.handed_over) == @gate.settled + @unsettled
  claim Int(@watched.is_carried) <= @unsettled
  claim if @stage is :preparing or @stage is :settled { @unsettled == 0 }
  claim if @stage is :waiting {
    every stripe in @stripes { stripe.phase is :rest }
  }
  claim if @is_drawn() {
    every key in @drained { 0 <= key < @stripes.size and is_drained(@stripes[key]) }
  }
  claim if @stage is :settled { @has_drained_all() }

  // The copier reads the tallies one at a time. That's as good as at once, since they've stopped.
  claim every method {
    if (old self).is_quiet() { has_same_tallies(old self, self) }
  }

  // Once its stripe has crossed, a record that's wanted is in just one place, and any other is in
  // none.
  claim if @stage is :preparing or @is_drawn() {
    given_out = Int(@watched.is_carried) + @watched.arrivals + @watched.losses
    if @has_crossed(@watched.key) {
      Int(@stripes[@watched.key].owes(@watched.slot)) + given_out == Int(@is_wanted())
    } else {
      given_out == 0
    }
  }

  claim if @is_drawn() and @watched.losses > 0 { @gate.first_loss() is not none }

  claim every method { @stripes.size == old @stripes.size }
  claim every method except [open] { @header == old @header }

  // Only a transaction changes the table, or what a running snapshot will have.
  claim every method except [transact, store] {
    every key in 0..@stripes.size { @live(key) == (old self).live(key) }
  }

  claim every method except [open, transact, store] {
    every key in 0..@stripes.size { @image(key) == (old self).image(key) }
  }

spec fn System.is_drawn(self) -> Bool { @stage is :copying or @stage is :settled }

spec fn System.is_running(self) -> Bool { @stage is not :idle and @stage is not :ending }

spec fn System.has_crossed(self, key: Int) -> Bool {
  0 <= key < @stripes.size and @stripes[key].line == @header.number
}

// A stripe's records, as transactions see them.
spec fn System.live(self, key: Int) -> [u8] {
  if 0 <= key < @stripes.size { @stripes[key].records.bytes() } else { [] }
}

// A stripe's records, as the running snapshot will have them. The stripe's own claims say that each
// value that it gives out is from `at_line`.
spec fn System.image(self, key: Int) -> [u8] {
  if @has_crossed(key) { @stripes[key].at_line } else { @live(key) }
}

spec fn has_right_marks(stripe: Stripe, watched: Watched, newest: Int, finished: Int) -> Bool {
  is_recent = stripe.marks.is_recent(watched.slot)
  is_unsent = stripe.marks.is_earlier(watched.slot) and stripe.line != finished
  if stripe.line == newest {
    watched.is_changed == is_unsent and watched.is_changed_later == is_recent
  } else {
    watched.is_changed == (is_recent or is_unsent) and not watched.is_changed_later
  }
}

spec fn is_drained(stripe: Stripe) -> Bool {
  stripe.phase is :capture and every slot in 0..stripe.slots { not stripe.owes(slot) }
}

spec fn System.has_drained_all(self) -> Bool {
  every key in 0..@stripes.size { @drained.has(key) }
}

// Whether the copier may be adding up the tallies.
spec fn System.is_quiet(self) -> Bool { @stage is :waiting or (@is_drawn() and @has_drained_all()) }

spec fn has_same_tallies(earlier: System, later: System) -> Bool {
  later.stripes.size == earlier.stripes.size and every key, stripe in later.stripes {
    stripe.counts.handed_over == earlier.stripes[key].counts.handed_over
  }
}

// Whether the running snapshot should have the watched record.
spec fn System.is_wanted(self) -> Bool { @header.kind is :full or @watched.is_changed }

internal fn System.new(layout: Layout, watched_id: Int) -> System {
  require 0 <= watched_id < layout.records

  System {
    watched: Watched { key: watched_id % layout.stripes, slot: watched_id / layout.stripes },
    gate: GateState.new(layout),
    stripes: List.filled_by(layout.stripes, index => Stripe.new(layout, index)),
    header: Header { number: 0, kind: :full, base: 0, layout },
  }
}

// A restored table starts with the same claims true, whatever its records are. None has changed
// yet.
internal fn System.restored(
  layout: Layout,
  watched_id: Int,
  records: [Records],
  origin: Frozen<Origin>,
) -> System {
  require 0 <= watched_id < layout.records, records.size == layout.stripes

  (gate, base) = (GateState.restored(layout, origin), origin.snapshot.number)
  System {
    watched: Watched { key: watched_id % layout.stripes, slot: watched_id / layout.stripes },
    header: Header { number: gate.newest, kind: :full, base, layout },
    gate,
    stripes: List.filled_by(
      layout.stripes,
      index => Stripe.of(layout, index, records[index], base),
    ),
  }
}

// A writer's steps.

// `Transaction.attempt`, which makes `writes` while it holds the stripes `keys`. `attempt_one` is
// the same with one key and no `drawn`. Returns false if it has to ask the gate first.
internal fn System.transact(edit self, keys: [Int], writes: [Write], drawn: Int?) -> Bool {
  proved require every key in keys { 0 <= key < @stripes.size }
  proved require every write in writes { keys.has(write.key) }

  // The gate's answer may be out of date.
  proved require if drawn is some(line) { line <= @gate.latest_line() }

  // It's wholly in the snapshot, or wholly out.
  claim if result and @is_running() { is_in(keys, old self, self) or is_out(keys, old self, self) }

  // It's in if the line has yet to be drawn, and out if it began after that.
  claim if result and @is_running() and not @is_drawn() { is_in(keys, old self, self) }
  claim if result and @is_drawn() and (drawn is none or drawn == @header.number) {
    is_out(keys, old self, self)
  }

  claim every key in 0..@stripes.size {
    if not keys.has(key) { identical(@stripes[key], old @stripes[key]) }
  }

  claim if not result { drawn is none and identical(self, old self) }

  if keys.any(key => @stripes[key].phase is :prepare) { @take_side(keys, drawn else return false) }

  spec sided = self
  for write in writes {
    invariant @stage == sided.stage
      and @header == sided.header
      and @stripes.size == sided.stripes.size
      and @drained == sided.drained
    invariant if sided.is_quiet() { has_same_tallies(sided, self) }
    invariant every key in 0..@stripes.size {
      @has_crossed(key) == sided.has_crossed(key)
        and (if @has_crossed(key) { @image(key) == sided.image(key) })
        and (if not keys.has(key) { identical(@stripes[key], sided.stripes[key]) })
    }

    @store(write)
  }

  true
}

// A transaction on these stripes read what the snapshot had, and the snapshot has all that it
// wrote.
spec fn is_in(keys: [Int], earlier: System, later: System) -> Bool {
  every key in keys {
    not later.has_crossed(key)
      and earlier.image(key) == earlier.live(key)
      and later.image(key) == later.live(key)
  }
}

// The snapshot has none of what it wrote. Its stripes have crossed, so whoever follows it there is
// out too.
spec fn is_out(keys: [Int], earlier: System, later: System) -> Bool {
  every key in keys {
    later.has_crossed(key) and later.image(key) == earlier.image(key)
  }
}

fn System.take_side(edit self, keys: [Int], drawn: Int) {
  proved require drawn <= @gate.latest_line() and every key in keys { 0 <= key < @stripes.size }
  spec is_after = drawn == old @header.number or any key in keys { (old self).has_crossed(key) }

  claim @stage == old @stage and @drained == old @drained
  claim if @is_running() {
    every key in keys { @has_crossed(key) == is_after }
  }

  claim every key in 0..@stripes.size {
    if not keys.has(key) { identical(@stripes[key], old @stripes[key]) }
  }

  var line = drawn
  for done, key in keys {
    invariant line <= @gate.latest_line()
    invariant (line == @header.number)
      == (drawn == @header.number or any other in keys[..done] { @has_crossed(other) })

    line = max(line, @stripes[key].latest_line(key))
  }

  for done, key in keys {
    invariant @stage == old @stage
      and @header == old @header
      and @stripes.size == old @stripes.size
      and identical(@gate, old @gate)
      and @watched == old @watched
      and @drained == old @drained
      and has_same_tallies(old self, self)
    invariant every other in 0..@stripes.size {
      @live(other) == (old self).live(other)
        and @image(other) == (old self).image(other)
        and (if not keys.has(other) { identical(@stripes[other], old @stripes[other]) })
    }

    invariant if @is_running() {
      if is_after {
        every other in keys[..done] { @has_crossed(other) }
      } else {
        every other in keys { not @has_crossed(other) }
      }
    }

    @stripes[key].cross(key, line)
  }
}

fn System.store(edit self, write: Write) {
  var value = copy write.value
  edit stripe = @stripes[write.key]
  slot = write.id >> stripe.id_shift
  is_change = stripe.records.record(slot) != value
  is_handover = stripe.store(write.key, write.id, edit value)
  if is_handover { @unsettled += 1 }
  if not is_change or write.key != @watched.key or slot != @watched.slot { return }

  if is_handover { @watched.is_carried = true }
  if stripe.line == @header.number {
    @watched.is_changed_later = true
  } else {
    @watched.is_changed = true
  }
}

// `Transaction.hand_over`, for the writer that has the watched record.
internal fn System.hand_over(edit self, is_accepted: Bool) {
  if not @watched.is_carried { return }
  @watched.is_carried = false
  send(edit @watched, edit @gate, is_accepted)
}

fn send(edit watched: Watched, edit gate: GateState, is_accepted: Bool) {
  if is_accepted {
    watched.arrivals += 1
  } else {
    watched.losses += 1
    gate.report_loss("the watched record")
  }
}

// Some other record doesn't reach the sink.
internal fn System.lose_another(edit self) { @gate.report_loss("another record") }

// Any writer's last step. It has given its values to the sink, or reported their loss.
internal fn System.settle(edit self, count: Size) {
  if count > @unsettled - Int(@watched.is_carried) { return }
  @gate.settle(count)
  @unsettled -= count
}

internal fn System.stripe(self, key: Int) -> read Stripe { @stripes[key] }

// The copier's steps, in `Snapshot.begin`.

internal fn System.open(edit self, kind: Kind) {
  // A snapshot starts out with every transaction so far.
  claim if old @stage is :idle {
    @is_running() and every key in 0..@stripes.size { @image(key) == @live(key) }
  } else {
    identical(self, old self)
  }

  @header = @gate.open(kind) else return
  @stage = :waiting
  @watched.is_changed = @watched.is_changed or @watched.is_changed_later
  @watched.is_changed_later = false
}

// `wait_for_handovers` returns once this is true.
fn System.is_settled(self) -> Bool {
  claim result == (@unsettled == 0)

  @gate.settled_count() >= @stripes.sum(stripe => stripe.tally(0).handed_over)
}

internal fn System.start_sink(edit self) {
  if @stage is not :waiting or not @is_settled() { return }
  (@watched.arrivals, @watched.losses) = (0, 0)
  @stage = :preparing
}

internal fn System.prepare(edit self, key: Int) {
  if @stage is :preparing { @stripes[key].prepare(key, @header) }
}

internal fn System.draw_line(edit self) {
  if @stage is not :preparing or not @stripes.all(it => it.phase is :prepare) { return }
  @gate.draw_line()
  @drained.clear()
  @stage = :copying
}

internal fn System.cross(edit self, key: Int) {
  if @stage is :copying { @stripes[key].cross(key, @header.number) }
}

// Its steps in `Snapshot.copy_some` and `Snapshot.finish`.

internal fn System.copy_batch(edit self, key: Int, room: Size, is_accepted: Bool) {
  if @stage is not :copying { return }
  edit stripe = @stripes[key]
  var ids = List.filled(room, 0), bytes = List.filled(room * stripe.record_size, u8(0))
  count = stripe.collect(key, edit ids, edit bytes)
  if count < room { @drained.push(key) }
  if key == @watched.key and ids[..count].any(id => id >> stripe.id_shift == @watched.slot) {
    send(edit @watched, edit @gate, is_accepted)
  }
}

internal fn System.end_copying(edit self) {
  if @stage is :copying
      and (every key in 0..@stripes.size { @drained.has(key) })
      and @is_settled() {
    @stage = :settled
  }
}

// Returns whether the snapshot finished.
internal fn System.finish(edit self) -> Bool {
  // The sink has had each record that it should have once, and no other. None is lost or still to
  // come.
  claim if result {
    @watched.arrivals == Int((old self).is_wanted()) and @watched.losses == 0 and @unsettled == 0
  }

  if @stage is not :settled or @gate.first_loss() is not none { return false }
  @gate.mark_finished()
  @watched.is_changed = false
  @stage = :ending
  true
}

// Its steps in `end_snapshot`.

internal fn System.release(edit self, key: Int) {
  if @stage is :idle { return }
  @stage = :ending
  @stripes[key].release(key, @header.number)
}

internal fn System.close(edit self) {
  if @stage is not :ending or not @stripes.all(it => it.phase is :rest) { return }
  @gate.close(@header.number)
  @stage = :idle
}

// An id leads to a slot that its stripe has, and the copier gives that slot the same id. So no two
// ids share a record.
pub proof fn ids_are_kept(layout: Layout, id: Int) {
  require 0 <= id < layout.records

  claim if Stripe.new(layout, id & (layout.stripes - 1)) returns stripe {
    slot = id >> stripe.id_shift
    0 <= slot < stripe.slots and (slot << stripe.id_shift) + stripe.index == id
  }

  // An id is its slot's bits followed by its stripe's.
  shift = layout.stripes.trailing_zeros()
  prove ((id >> shift) << shift) + (id & (layout.stripes - 1)) == id
}
