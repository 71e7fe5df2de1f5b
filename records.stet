// A list of fixed-size records, for reaching at random. In a large table, the wait for one to come
// from memory is most of a transaction's time.

import parallel { Settling }

const huge_page = 2 << 20

// The runtime starts a large list a little over this far before a huge page's boundary.
const lead = 60 << 10

// The runtime keeps a freed list for reuse unless it's over 32 MiB, as one of this size is.
const too_large_to_keep = (32 << 20) + (256 << 10)

// The records follow `padding` bytes that are never touched, and so take no memory if it's fresh.
internal type Records {
  pub readonly record_size: Size,
  pub readonly padding: Size,
  memory: Settling<u8>,
}
  claim @padding <= @memory.items().size

// The runtime gives a list huge pages, except for the first one and any part of one at its end.
// The padding moves that part into the first one.
fn padding_for(size: Size) -> Size {
  if size < huge_page { 0 } else { lead + huge_page - size % huge_page }
}

// Has the runtime give an earlier table's lists back to the system, before lists of these sizes
// are made. It would otherwise reuse them, and clear them, so that their padding took memory too.
//
// Stet has no call for that. So this takes them up a piece at a time, and grows each piece until
// it's too large to keep. None of that room is touched.
internal fn release_freed_lists(sizes: [Int]) {
  // A memory limit that fits a smaller table mightn't allow it.
  total = sizes.sum(size => padding_for(size) + size)
  if total < too_large_to_keep { return }

  // A piece is as large as the smallest padded list, and takes up a whole freed one. There are some
  // to spare, since the program may have freed other lists too.
  for _ in 0..min(2 * sizes.size, total / huge_page) {
    var piece = List<u8>()
    piece.reserve_exact(padding_for(huge_page) + huge_page)
    piece.reserve_exact(too_large_to_keep)
  }
}

// Returns a list of zeros.
internal fn Records.new(count: Size, record_size: Size) -> Records {
  Records.padded(count, record_size, padding_for(count * record_size))
}

internal fn Records.padded(count: Size, record_size: Size, padding: Size) -> Records {
  memory = Settling.of(List.filled(padding + count * record_size, u8(0)))
  Records { record_size, padding, memory }
}

internal fn Records.bytes(self) -> [u8] { @memory.items()[@padding..] }

internal inline fn Records.record(self, slot: Int) -> edit [u8] {
  require slot >= 0

  start = @padding + slot * @record_size
  @memory.part(start, start + @record_size)
}

// Whether the record at `place` in `values` equals the one at `slot` in `source`.
internal spec fn is_record_of(
  source: [u8],
  slot: Int,
  values: [u8],
  place: Int,
  size: Int,
) -> Bool {
  size >= 0
    and slot >= 0
    and place >= 0
    and slot * size + size <= source.size
    and place * size + size <= values.size
    and source[slot * size..slot * size + size] == values[place * size..place * size + size]
}

// Copies the records at `slots` into `values`, back to back. Neighbors are copied together.
internal fn Records.gather(self, slots: [Int], edit values: [u8]) {
  require values.size == slots.size * @record_size
  claim if @record_size > 0 {
    every place, slot in slots { is_record_of(@bytes(), slot, values, place, @record_size) }
  }

  bytes = @bytes()
  var start = 0
  for end in 1..slots.size + 1 {
    invariant every place in start..min(end, slots.size) {
      slots[place] == slots[start] + place - start
    }

    invariant if @record_size > 0 {
      every place in 0..start {
        is_record_of(bytes, slots[place], values, place, @record_size)
      }
    }

    if end < slots.size and slots[end] == slots[end - 1] + 1 { continue }
    from = slots[start] * @record_size
    size = (end - start) * @record_size
    values[start * @record_size..][..size].copy_from(bytes[from..from + size])
    start = end
  }
}

// Returns an empty list that starts where the padding does, for a Prefetcher.
internal fn Records.origin(edit self) -> Settling<u8> { @memory.settle(0) }
