// A list of fixed-size records, for reaching at random. In a large table, the wait for one to come
// from memory is most of a transaction's time.

import parallel { Settling }

const cache_line = 64
const huge_page = 2 << 20

// Past this much of a record, the processor reads ahead by itself.
const max_prefetch = 512

// The records follow `padding` bytes that are never touched, and so take no memory.
internal type Records { record_size: Size, padding: Size, memory: Settling<u8> }

// Returns a list of zeros.
internal fn Records.new(count: Size, record_size: Size) -> Records {
  size = count * record_size

  // The runtime gives a list huge pages, except for its first 2 MiB and any part of one at its end.
  // The padding moves that part into the first 2 MiB.
  padding = if size < huge_page { 0 } else { huge_page - size % huge_page }
  Records { record_size, padding, memory: Settling.of(List.filled(padding + size, u8(0))) }
}

internal fn Records.bytes(self) -> [u8] { @memory.items()[@padding..] }

internal inline fn Records.record(self, slot: Int) -> edit [u8] {
  require slot >= 0

  start = @padding + slot * @record_size
  @memory.part(start, start + @record_size)
}

// Starts to bring records into the cache, and needs no lock to do so, since it can't read them.
//
// `origin` is an empty list that starts where the records' memory does. A prefetch may be out of
// range, and is only a hint. So if the two ever stopped sharing an address, only speed would
// suffer.
internal type Prefetcher { record_size: Size, padding: Size, origin: Settling<u8> }

internal fn Records.prefetcher(edit self) -> Prefetcher {
  Prefetcher { record_size: @record_size, padding: @padding, origin: @memory.settle(0) }
}

internal inline fn Prefetcher.fetch(self, slot: Int) {
  start = @padding + slot * @record_size
  last = start + min(@record_size, max_prefetch) - 1
  for at in start..last by cache_line { @origin.items().prefetch(at) }
  @origin.items().prefetch(last)
}
