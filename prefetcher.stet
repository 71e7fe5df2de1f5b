// Starts to bring a stripe's records and marks into the cache. That needs no lock, since nothing
// here can read them.

import parallel { Settling }
import ./marks { Marks, pair_of }
import ./records { Records }

const cache_line = 64

// Past this much of a record, the processor reads ahead by itself.
const max_prefetch = 512

// `records` and `marks` are empty lists that start where the stripe's own do. A prefetch may be out
// of range, and is only a hint. So if they ever stopped sharing addresses, only speed would suffer.
internal type Prefetcher {
  record_size: Size,
  padding: Size,
  records: Settling<u8>,
  marks: Settling<u64>,
}

internal fn Prefetcher.new(edit records: Records, edit marks: Marks) -> Prefetcher {
  Prefetcher {
    record_size: records.record_size,
    padding: records.padding,
    records: records.origin(),
    marks: marks.origin(),
  }
}

internal inline fn Prefetcher.fetch_record(self, slot: Int) {
  start = @padding + slot * @record_size
  last = start + min(@record_size, max_prefetch) - 1
  @records.items().prefetch(start)
  @records.items().prefetch(last)
  if @record_size > cache_line {
    for at in start + cache_line..last by cache_line { @records.items().prefetch(at) }
  }
}

internal inline fn Prefetcher.fetch_marks(self, slot: Size) {
  @marks.items().prefetch(pair_of(slot))
}
