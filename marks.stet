// Two marks for each of a stripe's slots, which say when it changed.
// - `recent`: since the stripe's latest line.
// - `earlier`: before that line, and after the line of that snapshot's base.

import parallel { Settling }

const word_bits = 64

// Words come in pairs, so that a slot's two marks share a cache line. `side` says which word of a
// pair has the recent marks, so a stripe crosses a line without visiting any.
internal type Marks { words: Settling<u64>, side: Int where 0 <= it <= 1 = 0 }

internal fn Marks.new(slots: Size) -> Marks {
  Marks { words: Settling.of(List.filled(2 * slots.ceil_div(word_bits), u64(0))) }
}

// Where the pair of words for a slot starts.
internal inline fn pair_of(slot: Size) -> Size { slot / word_bits * 2 }

inline fn bit_of(slot: Size) -> u64 { u64(1) << (slot % word_bits) }

internal inline fn Marks.is_recent(self, slot: Size) -> Bool {
  @words.items()[pair_of(slot) + @side] & bit_of(slot) != 0
}

internal inline fn Marks.is_earlier(self, slot: Size) -> Bool {
  @words.items()[pair_of(slot) + 1 - @side] & bit_of(slot) != 0
}

internal inline fn Marks.mark_recent(edit self, slot: Size) {
  at = pair_of(slot) + @side
  @words.part(at, at + 1)[0] |= bit_of(slot)
}

// Removes the earlier marks. With `as_recent`, each one becomes a recent mark.
internal fn Marks.clear_earlier(edit self, as_recent: Bool) {
  side = @side
  edit words = @words.part(0, @words.items().size)
  for pair in 0..words.size by 2 {
    if as_recent { words[pair + side] |= words[pair + 1 - side] }
    words[pair + 1 - side] = 0
  }
}

// Exchanges the recent marks with the earlier ones.
internal fn Marks.turn(edit self) { @side = 1 - @side }

// Fills `found` with the first slots in `from..to` that have no recent mark, and returns how many.
// With `only_earlier`, they must also have an earlier mark.
internal fn Marks.find_unchanged(
  self,
  from: Size,
  to: Size,
  only_earlier: Bool,
  edit found: [Int],
) -> Size {
  words = @words.items()
  var count: Size = 0, at = from
  while at < to {
    start = at - at % word_bits
    var bits = ~words[pair_of(at) + @side] & ~(bit_of(at) - 1)
    if only_earlier { bits &= words[pair_of(at) + 1 - @side] }
    while bits != 0 {
      slot = start + bits.trailing_zeros()
      if slot >= to or count == found.size { return count }
      found[count] = slot
      count += 1
      bits &= bits - 1
    }

    at = start + word_bits
  }

  count
}

// Returns an empty list that starts where the words do, for a Prefetcher.
internal fn Marks.origin(edit self) -> Settling<u64> { @words.settle(0) }
