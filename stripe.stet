// One separately locked part of the table, and its share of a snapshot.
//
// The first parameter of each operation is the stripe's index, which the port uses to pick it. A
// record's id has that index in its low bits, and the record's *slot* in the rest.

import ./marks { Marks }
import ./memory { padded_records }
import ./prefetcher { Prefetcher }
import ./records { Records, is_record_of }
import ./snaptable { Header, Layout }

const id_size = 8

// How many old values writers have saved, and how many they've handed over, since the table began.
internal data Tally { saved: Int = 0, handed_over: Int = 0 }

// - `rest`: no snapshot needs anything from this stripe.
// - `prepare`: a line is about to be drawn, or just has been. Only the gate knows which.
// - `capture`: the stripe has crossed the line, so whoever changes it now comes after the snapshot.
internal type Phase = rest | prepare | capture

// - `table`: the table's id, or 0 until the table's first writer or snapshot has told the stripe.
// - `snapshot`: the latest snapshot that the stripe has been told of.
// - `line`: the number of the latest line that it has crossed.
// - `marks`: which slots have changed since that line, and which before it.
// - `cursor`: in capture, the copier has passed the slots below this.
// - `saved_ids`, `saved_bytes`: old values that writers have set aside for the copier. There's room
//   for `max_saved` of them.
// - `at_line`: the records as they were at the line. Only the proofs have this copy.
//
// Stripes lie side by side, and in an optimized build each fills just six cache lines of 64 bytes.
// The first four seldom change, so every core can keep them. If a field is added here or to Header,
// line the last two up again, or commits will be slower during snapshots.
internal type Stripe {
  pub readonly index: Size,
  table: Int = 0,
  pub readonly id_shift: Int,
  pub readonly slots: Size,
  pub readonly record_size: Size,
  pub readonly records: Records,
  pub readonly marks: Marks,
  pub readonly phase: Phase = :rest,
  max_saved: Size,
  prefetcher: Frozen<Prefetcher>,
  pub readonly line: Int = 0,
  pub readonly snapshot: Header,

  // Writers change this cache line whenever they keep an old value.
  saved_ids: List<Int>,
  saved_bytes: List<u8>,
  pub readonly counts: Tally = Tally {},

  // The copier changes this one with each batch.
  cursor: Size = 0,
  rest_of_cache_line: [u8; 56] = [0; 56],
  pub readonly at_line: ProofOnly<List<u8>> = proof_only([]),
}
  claim 0 <= @id_shift <= 56
    and @index < 1 << @id_shift
    and @records.bytes().size == @slots * @record_size
    and @records.record_size == @record_size
    and @marks.size() >= @slots

  // Whatever the copier has yet to collect still has the value that it had at the line.
  claim every method except [cross] { @at_line == old @at_line }
  claim every slot in 0..@slots {
    if @needs(slot) {
      is_record_of(@at_line, slot, @records.bytes(), slot, @record_size)
    }
  }

  claim @phase is :capture or @saved_ids.is_empty()
  claim every place, id in @saved_ids {
    is_record_of(@at_line, id >> @id_shift, @saved_bytes, place, @record_size)
  }

  // Saved values stay within the spare space.
  claim @saved_ids.size <= @max_saved and @saved_bytes.size == @saved_ids.size * @record_size
  claim every method {
    @max_saved == old @max_saved and @record_size == old @record_size
  }

  // A stripe always has the same ids.
  claim every method {
    @index == old @index and @id_shift == old @id_shift and @slots == old @slots
  }

  claim every method except [set_table_id] { @table == old @table }

  // Nothing that a snapshot does, abandoning it included, changes a live record.
  claim every method except [store] { @records.bytes() == old @records.bytes() }

  // A stripe that's preparing has no earlier marks, so it has no recent ones once it has crossed.
  claim if @phase is :prepare {
    every slot in 0..@slots { not @marks.is_earlier(slot) }
  }

  // No mark of a change is lost between one line and the next.
  claim every method except [store, prepare, cross] { identical(@marks, old @marks) }
  claim every method except [cross] { @line == old @line }

  // Only the copier's steps and crossing a line move a stripe from one phase to the next.
  claim every method except [prepare, cross, release] { @phase == old @phase }
  claim every method except [prepare] { @snapshot == old @snapshot }

  // Only a write adds to the tally, and nothing takes from it.
  claim every method except [store] { @counts == old @counts }

  // Only crossing a line makes a record needed. So one that's been saved, handed over or collected
  // isn't needed again until the next line.
  claim every method except [cross] {
    every slot in 0..@slots {
      if @needs(slot) { (old self).needs(slot) }
    }
  }

  // No record is waiting twice, either as two saved values or as one that's also still needed.
  claim every place, id in @saved_ids {
    0 <= id >> @id_shift < @slots
      and not @needs(id >> @id_shift)
      and every other in 0..place { @saved_ids[other] >> @id_shift != id >> @id_shift }
  }

  // Only crossing a line makes a record owed. So none is given out twice for one snapshot.
  claim every method except [cross] {
    every slot in 0..@slots {
      if @owes(slot) { (old self).owes(slot) }
    }
  }

// Whether the copier has yet to get the value that this slot had at the line.
// A slot that has changed since then had its old value kept, if that was needed.
spec fn Stripe.needs(self, slot: Int) -> Bool {
  @phase is :capture
    and @cursor <= slot < @slots
    and not @marks.is_recent(slot)
    and (@snapshot.kind is :full or @marks.is_earlier(slot))
}

// Whether the stripe has yet to give out the value that this slot had at the line.
internal spec fn Stripe.owes(self, slot: Int) -> Bool {
  @needs(slot) or any id in @saved_ids { id >> @id_shift == slot }
}

// How many of the table's records a stripe has.
internal fn slot_count(layout: Layout, index: Size) -> Size {
  require index < layout.stripes

  (layout.records + layout.stripes - 1 - index) / layout.stripes
}

internal fn Stripe.new(layout: Layout, index: Size) -> Stripe {
  claim result.line == 0 and every byte in result.records.bytes() { byte == 0 }

  // So all that `of` claims is true of it too.
  claim identical(result, Stripe.of(layout, index, padded_records(layout, index), 0))

  Stripe.of(layout, index, padded_records(layout, index), 0)
}

// Returns a stripe whose records are those of snapshot `line`.
internal fn Stripe.of(layout: Layout, index: Size, take records: Records, line: Int) -> Stripe {
  require index < layout.stripes, records.record_size == layout.record_size
  require records.bytes().size == slot_count(layout, index) * layout.record_size
  claim result.max_saved * (layout.record_size + 8) * layout.stripes <= layout.spare_bytes

  claim result.phase is :rest and result.line == line and result.snapshot.number == 0
  claim result.counts == Tally {}

  // It has the records whose ids end in its index, with the values that it was given.
  claim result.index == index and 1 << result.id_shift == layout.stripes
  claim every slot in 0..layout.records {
    (slot < result.slots) == (slot * layout.stripes + index < layout.records)
  }

  claim result.record_size == layout.record_size and result.records.bytes() == records.bytes()

  // Nothing has changed yet, so the first snapshot of changes has only what's written from now on.
  claim every slot in 0..result.slots {
    not result.marks.is_recent(slot) and not result.marks.is_earlier(slot)
  }

  slots = slot_count(layout, index)
  max_saved = min(slots, layout.spare_bytes / layout.stripes / (layout.record_size + id_size))
  var saved_ids = List<Int>(), saved_bytes = List<u8>()
  saved_ids.reserve_exact(max_saved)
  saved_bytes.reserve_exact(max_saved * layout.record_size)
  var marks = Marks.new(slots)
  prefetcher = Frozen.of(Prefetcher.new(edit records, edit marks))
  Stripe {
    index,
    id_shift: layout.stripes.trailing_zeros(),
    slots,
    record_size: layout.record_size,
    records,
    prefetcher,
    snapshot: Header { number: 0, kind: :full, base: 0, layout },
    line,
    marks,
    max_saved,
    saved_ids,
    saved_bytes,
  }
}

// What writers call.

internal fn Stripe.share_prefetcher(self, _key: Int) -> Frozen<Prefetcher> { @prefetcher }

internal fn Stripe.table_id(self, _key: Int) -> Int { @table }

internal fn Stripe.set_table_id(edit self, _key: Int, table: Int) { @table = table }

// The stripe has no record of that table, id and size, so the caller was made in another table.
internal data NotHere {}

// Copies a record out, and returns whether the stripe is preparing for a line.
internal fn Stripe.load(self, _key: Int, table: Int, id: Int, edit value: [u8]) -> Bool
    fails NotHere {
  // A slot alone doesn't say which record it is.
  claim if succeeds {
    table == @table and id == ((id >> @id_shift) << @id_shift) + @index
  }

  claim if succeeds {
    is_record_of(@records.bytes(), id >> @id_shift, value, 0, @record_size)
      and result == (@phase is :prepare)
  }

  // It never refuses one of its own.
  claim if fails and table == @table and value.size == @record_size {
    every slot in 0..@slots { id != (slot << @id_shift) + @index }
  }

  slot = id >> @id_shift
  is_own = table == @table and id & ((1 << @id_shift) - 1) == @index and 0 <= slot < @slots
  if not is_own or value.size != @record_size { fail NotHere {} }
  value.copy_from(@records.record(slot))
  @phase is :prepare
}

// Replaces a record, and first saves its old value if the copier still needs that. If there's no
// room for it, this returns true and leaves it in `value`, for the caller to hand over.
internal fn Stripe.store(edit self, _key: Int, id: Int, edit value: [u8]) -> Bool {
  spec place = id >> old @id_shift
  spec start = place * old @record_size
  spec end = start + old @record_size
  spec before = (old @records.bytes())[start..end]
  spec is_change = before != old value
  spec must_keep = is_change and (old self).needs(place)

  // The record gets its new value, whatever the snapshot is doing, and no other record changes.
  claim @records.bytes()
    == (old @records.bytes())[..start] + old value + (old @records.bytes())[end..]

  // The old value is kept exactly when the copier needs it, in one way or the other.
  claim result == (must_keep and old @saved_ids.size == @max_saved)
  claim if result {
    value == before and is_record_of(@at_line, place, value, 0, @record_size)
  }

  claim if must_keep and not result {
    @saved_ids == old @saved_ids + [id] and @saved_bytes == old @saved_bytes + before
  } else {
    @saved_ids == old @saved_ids and @saved_bytes == old @saved_bytes
  }

  // The tally counts each value that's kept, so the copier knows how many handovers to wait for.
  claim @counts.handed_over == old @counts.handed_over + Int(result)
  claim @counts.saved == old @counts.saved + Int(must_keep and not result)

  // A record that changes is no longer needed, and is marked for the next snapshot of changes.
  claim every other in 0..@slots {
    @needs(other) == ((old self).needs(other) and not (is_change and other == place))
  }

  // A record that's saved is still owed, and one that's handed over isn't.
  claim if result { (old self).owes(place) }
  claim every other in 0..@slots {
    @owes(other) == ((old self).owes(other) and not (result and other == place))
  }

  claim every other in 0..@slots {
    @marks.is_recent(other) == ((old @marks).is_recent(other) or (is_change and other == place))
      and @marks.is_earlier(other) == (old @marks).is_earlier(other)
  }

  slot = id >> @id_shift
  edit record = @records.record(slot)
  if record == value { return false }

  if not @marks.is_recent(slot) {
    @marks.mark_recent(slot)
    if @phase is :capture
        and slot >= @cursor
        and (@snapshot.kind is :full or @marks.is_earlier(slot)) {
      if @saved_ids.size == @max_saved {
        exchange(edit record, edit value)
        @counts.handed_over += 1
        return true
      }

      @saved_ids.push(id)
      @saved_bytes.extend(record)
      @counts.saved += 1
    }
  }

  record.copy_from(value)
  false
}

fn exchange(edit left: [u8], edit right: [u8]) {
  require left.size == right.size
  claim left == old right and right == old left

  for at in 0..left.size { swap(edit left[at], edit right[at]) }
}

internal fn Stripe.latest_line(self, _key: Int) -> Int { @line }

// Moves on to capture, if `drawn` shows that the line it's preparing for has been drawn. A writer
// may get here before the copier does.
internal fn Stripe.cross(edit self, _key: Int, drawn: Int) {
  spec is_due = old @phase is :prepare and drawn >= old @snapshot.number

  claim if is_due {
    @phase is :capture and @line == @snapshot.number
  } else {
    identical(self, old self)
  }

  claim if is_due { @at_line == @records.bytes() }

  // A full snapshot needs every record. One of changes needs those that were marked as changed.
  claim if is_due {
    every slot in 0..@slots {
      not @marks.is_recent(slot)
        and @marks.is_earlier(slot) == (old @marks).is_recent(slot)
        and @needs(slot) == (@snapshot.kind is :full or (old @marks).is_recent(slot))
        and @owes(slot) == @needs(slot)
    }
  }

  if @phase is not :prepare or drawn < @snapshot.number { return }
  @marks.turn()
  @cursor = 0
  @at_line = proof_only(@records.bytes())
  @line = @snapshot.number
  @phase = :capture
}

// What the copier calls.

internal fn Stripe.prepare(edit self, _key: Int, snapshot: Header) {
  require @phase is :rest
  claim @phase is :prepare and @snapshot == snapshot

  // If the last line's snapshot was abandoned, its changes are still to be sent.
  claim every slot in 0..@slots {
    @marks.is_recent(slot)
      == ((old @marks).is_recent(slot)
        or (@line != snapshot.base and (old @marks).is_earlier(slot)))
  }

  @marks.clear_earlier(as_recent: @line != snapshot.base)
  @snapshot = snapshot
  @phase = :prepare
}

// Fills the buffers with records as they were at the line, and returns how many. That's fewer than
// `ids.size` only if none are left. Saved values go first, to free their space.
internal fn Stripe.collect(edit self, key: Int, edit ids: [Int], edit bytes: [u8]) -> Size {
  require @phase is :capture, bytes.size == ids.size * @record_size

  // Each record is given as it was at the line.
  claim result <= ids.size and every place in 0..result {
    is_record_of(@at_line, ids[place] >> @id_shift, bytes, place, @record_size)
  }

  // Each one was owed, is given once, and is then no longer owed.
  claim every place in 0..result {
    slot = ids[place] >> @id_shift
    (old self).owes(slot)
      and not @owes(slot)
      and every other in 0..place { ids[other] >> @id_shift != slot }
  }

  // Those that weren't saved have this stripe's ids.
  claim every place in old @saved_ids.size..result {
    ids[place] == ((ids[place] >> @id_shift) << @id_shift) + @index
  }

  // None is dropped: each one that was waiting is either given, or still waiting.
  claim old @saved_ids == @saved_ids + ids[..min(ids.size, old @saved_ids.size)]
  claim result >= min(ids.size, old @saved_ids.size)
  claim every slot in 0..@slots {
    if (old self).needs(slot) and not @needs(slot) {
      ids[..result].has((slot << @id_shift) + @index)
    }
  }

  claim if result < ids.size {
    @saved_ids.is_empty() and every slot in 0..@slots { not @needs(slot) }
  }

  count = min(ids.size, @saved_ids.size)
  left = @saved_ids.size - count
  ids[..count].copy_from(@saved_ids[left..])
  bytes[..count * @record_size].copy_from(@saved_bytes[left * @record_size..])
  @saved_ids.truncate(left)
  @saved_bytes.truncate(left * @record_size)

  found = @find_needed(key, edit ids[count..])
  if found == 0 { return count }

  edit slots = ids[count..count + found]
  @records.gather(slots, edit bytes[count * @record_size..(count + found) * @record_size])
  @cursor = slots[found - 1] + 1
  for edit slot in slots { slot = (slot << @id_shift) + @index }
  count + found
}

// Fills `slots` with the next ones that the copier needs, and returns how many. It finds none if
// saved values would fill a batch of that size, or each such batch would repeat the same search.
internal fn Stripe.find_needed(self, _key: Int, edit slots: [Int]) -> Size {
  if @saved_ids.size >= slots.size { return 0 }
  @marks.find_unchanged(@cursor, @slots, @snapshot.kind is :changes, edit slots)
}

// The range of slots that the copier has yet to pass.
internal fn Stripe.slots_left(self, _key: Int) -> (Size, Size) { (@cursor, @slots) }

internal fn Stripe.tally(self, _key: Int) -> Tally { @counts }

// Ends a snapshot, in any phase. A late or repeated call leaves a newer snapshot alone.
internal fn Stripe.release(edit self, _key: Int, number: Int) {
  claim if number == @snapshot.number {
    @phase is :rest and @saved_ids.is_empty()
  } else {
    identical(self, old self)
  }

  if number != @snapshot.number { return }
  @phase = :rest
  @saved_ids.clear()
  @saved_bytes.clear()
}
