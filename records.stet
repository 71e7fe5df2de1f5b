// A list of fixed-size records, for reaching at random. In a large table, the wait for one to come
// from memory is most of a transaction's time.

import parallel { Settling }

// The records follow `padding` bytes that are never touched. memory.stet says why.
internal type Records {
  pub readonly record_size: Size,
  pub readonly padding: Size,
  memory: Settling<u8>,
}
  claim @padding <= @memory.items().size

// Returns a list of zeros.
internal fn Records.new(count: Size, record_size: Size, padding: Size) -> Records {
  memory = Settling.of(List.filled(padding + count * record_size, u8(0)))
  Records { record_size, padding, memory }
}

internal fn Records.bytes(self) -> [u8] { @memory.items()[@padding..] }

internal inline fn Records.record(self, slot: Int) -> edit [u8] {
  require slot >= 0

  start = @padding + slot * @record_size
  @memory.part(start, start + @record_size)
}

// Whether the record at `place` in `values` equals the one at `slot` in `source`.
internal spec fn is_record_of(
  source: [u8],
  slot: Int,
  values: [u8],
  place: Int,
  size: Int,
) -> Bool {
  size >= 0
    and slot >= 0
    and place >= 0
    and slot * size + size <= source.size
    and place * size + size <= values.size
    and source[slot * size..slot * size + size] == values[place * size..place * size + size]
}

// Copies the records at `slots` into `values`, back to back. Neighbors are copied together.
internal fn Records.gather(self, slots: [Int], edit values: [u8]) {
  require values.size == slots.size * @record_size
  claim if @record_size > 0 {
    every place, slot in slots { is_record_of(@bytes(), slot, values, place, @record_size) }
  }

  bytes = @bytes()
  var start = 0
  for end in 1..slots.size + 1 {
    invariant every place in start..min(end, slots.size) {
      slots[place] == slots[start] + place - start
    }

    invariant if @record_size > 0 {
      every place in 0..start {
        is_record_of(bytes, slots[place], values, place, @record_size)
      }
    }

    if end < slots.size and slots[end] == slots[end - 1] + 1 { continue }
    from = slots[start] * @record_size
    size = (end - start) * @record_size
    values[start * @record_size..][..size].copy_from(bytes[from..from + size])
    start = end
  }
}

// Returns an empty list that starts where the padding does, for a Prefetcher.
internal fn Records.prefetch_base(edit self) -> Settling<u8> { @memory.settle(0) }
