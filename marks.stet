// Two marks for each of a stripe's slots, which say when it changed.
// - `recent`: since the stripe's latest line.
// - `earlier`: before that line, and after the line of that snapshot's base.

import parallel { Settling }

const word_bits = 64

// Words come in pairs, so that a slot's two marks share a cache line. `side` says which word of a
// pair has the recent marks, so a stripe crosses a line without visiting any.
internal type Marks { words: Settling<u64>, side: Int where 0 <= it <= 1 = 0 }
  claim @words.items().size % 2 == 0

// How many slots there are marks for.
internal spec fn Marks.size(self) -> Int { @words.items().size / 2 * word_bits }

internal fn Marks.new(slots: Size) -> Marks {
  claim result.size() >= slots

  Marks { words: Settling.of(List.filled(2 * slots.ceil_div(word_bits), u64(0))) }
}

// Where the pair of words for a slot starts.
internal inline fn pair_of(slot: Size) -> Size { slot / word_bits * 2 }

inline fn bit_of(slot: Size) -> u64 { u64(1) << (slot % word_bits) }

internal inline fn Marks.is_recent(self, slot: Size) -> Bool {
  @words.items()[pair_of(slot) + @side] & bit_of(slot) != 0
}

internal inline fn Marks.is_earlier(self, slot: Size) -> Bool {
  @words.items()[pair_of(slot) + 1 - @side] & bit_of(slot) != 0
}

internal inline fn Marks.mark_recent(edit self, slot: Size) {
  claim @size() == (old self).size() and every other in 0..@size() {
    @is_recent(other) == ((old self).is_recent(other) or other == slot)
      and @is_earlier(other) == (old self).is_earlier(other)
  }

  at = pair_of(slot) + @side
  @words.part(at, at + 1)[0] |= bit_of(slot)
}

// Removes the earlier marks. With `as_recent`, each one becomes a recent mark.
internal fn Marks.clear_earlier(edit self, as_recent: Bool) {
  claim @size() == (old self).size() and every slot in 0..@size() {
    not @is_earlier(slot)
      and @is_recent(slot)
        == ((old self).is_recent(slot) or (as_recent and (old self).is_earlier(slot)))
  }

  side = @side
  edit words = @words.part(0, @words.items().size)
  spec before = words
  for index in 0..words.size / 2 {
    invariant every at in 2 * index..words.size { words[at] == before[at] }
    invariant every done in 0..index {
      words[2 * done + 1 - side] == 0
        and words[2 * done + side]
          == before[2 * done + side] | (if as_recent { before[2 * done + 1 - side] } else { 0 })
    }

    pair = 2 * index
    if as_recent { words[pair + side] |= words[pair + 1 - side] }
    words[pair + 1 - side] = 0
  }
}

// Exchanges the recent marks with the earlier ones.
internal fn Marks.turn(edit self) { @side = 1 - @side }

// Whether a slot has no recent mark. With `only_earlier`, it must also have an earlier mark.
internal spec fn Marks.is_unchanged(self, slot: Int, only_earlier: Bool) -> Bool {
  0 <= slot < @size() and not @is_recent(slot) and (not only_earlier or @is_earlier(slot))
}

spec fn is_rising(slots: [Int]) -> Bool {
  every place, slot in slots {
    every other in 0..place { slots[other] < slot }
  }
}

// Fills `found` with the first unchanged slots in `from..to`, and returns how many.
internal fn Marks.find_unchanged(
  self,
  from: Size,
  to: Size,
  only_earlier: Bool,
  edit found: [Int],
) -> Size {
  // Each slot that's found is unchanged, and the last is the highest.
  claim result <= found.size and every place in 0..result {
    from <= found[place] <= found[result - 1] < to and @is_unchanged(found[place], only_earlier)
  }

  // They're in order, so none is found twice.
  claim is_rising(found[..result])

  // One is left out only for want of room, and then it's after all that were found.
  claim every slot in from..to {
    if @is_unchanged(slot, only_earlier) and not found[..result].has(slot) {
      result == found.size and (result == 0 or slot > found[result - 1])
    }
  }

  words = @words.items()
  var count: Size = 0, at = from
  while at < to {
    // `found` has just the unchanged slots before `at`, in order.
    invariant is_rising(found[..count])
    invariant every place in 0..count {
      from <= found[place] <= found[count - 1] < min(at, to)
        and @is_unchanged(found[place], only_earlier)
    }

    invariant every slot in from..min(at, to) {
      if @is_unchanged(slot, only_earlier) { found[..count].has(slot) }
    }

    start = at - at % word_bits
    var bits = ~words[pair_of(at) + @side] & ~(bit_of(at) - 1)
    if only_earlier { bits &= words[pair_of(at) + 1 - @side] }

    // `bits` has the word's unchanged slots from `next` on, and `found` has those before it.
    spec var next = at
    while bits != 0 {
      invariant at <= next <= start + word_bits and count <= found.size
      invariant is_rising(found[..count])
      invariant every bit in 0..word_bits {
        has_bit(bits, bit) == (start + bit >= next and @is_unchanged(start + bit, only_earlier))
      }

      invariant every place in 0..count {
        from <= found[place] <= found[count - 1] < min(next, to)
          and @is_unchanged(found[place], only_earlier)
      }

      invariant every other in from..next {
        if @is_unchanged(other, only_earlier) { found[..count].has(other) }
      }

      slot = start + bits.trailing_zeros()
      prove every other in next..slot { not has_bit(bits, other - start) }

      if slot >= to or count == found.size { return count }
      found[count] = slot
      count += 1
      bits &= bits - 1
      spec next = slot + 1
    }

    at = start + word_bits
  }

  count
}

// Returns an empty list that starts where the words do, for a Prefetcher.
internal fn Marks.prefetch_base(edit self) -> Settling<u64> { @words.settle(0) }
