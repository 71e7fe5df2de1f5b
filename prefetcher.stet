// Starts to bring a stripe's records and marks into the cache. That needs no lock, since nothing
// here can read them.

import parallel { Settling }
import ./marks { Marks, pair_of }
import ./records { Records }

const cache_line = 64
const page = 4096

// Past this much of a record, the processor reads ahead by itself.
const max_prefetch = 512

// `records` and `marks` are empty lists that start where the stripe's own do. A prefetch may be out
// of range, and is only a hint. So if they ever stopped sharing addresses, only speed would suffer.
internal type Prefetcher {
  record_size: Size,
  padding: Size,
  records: Settling<u8>,
  marks: Settling<u64>,
}

internal fn Prefetcher.new(edit records: Records, edit marks: Marks) -> Prefetcher {
  Prefetcher {
    record_size: records.record_size,
    padding: records.padding,
    records: records.prefetch_base(),
    marks: marks.prefetch_base(),
  }
}

internal inline fn Prefetcher.fetch_record(self, slot: Int) {
  start = @padding + slot * @record_size
  end = start + min(@record_size, max_prefetch)
  @records.items().prefetch(start)
  var at = (start | (cache_line - 1)) + 1
  while at < end {
    @records.items().prefetch(at)
    at += cache_line
  }
}

// Takes a line from each page in turn, so that the processor looks the pages up side by side.
internal fn Prefetcher.fetch_range(self, from: Size, to: Size) {
  start = @padding + from * @record_size
  end = @padding + to * @record_size
  for first in start..min(end, start + page) by cache_line {
    for at in first..end by page { @records.items().prefetch(at) }
  }
}

internal inline fn Prefetcher.fetch_marks(self, slot: Size) {
  @marks.items().prefetch(pair_of(slot))
}
