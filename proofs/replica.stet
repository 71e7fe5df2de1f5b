// The lemmas and terms that only the replica's own proofs use.

part of replica

// Each record has a place of its own, inside the image.
proof fn records_are_apart(image: Image, id: Int, other: Int) {
  require 0 <= id < image.records, 0 <= other < image.records

  spec shape = image.shape
  claim 0 <= shape.place_of(id) <= image.bytes.size - shape.record_size
  claim id == other or (shape.place_of(id) - shape.place_of(other)).abs() >= shape.record_size
}

proof fn places_are_apart(image: Image) {
  spec shape = image.shape
  claim every id in 0..image.records {
    0 <= shape.place_of(id) <= image.bytes.size - shape.record_size
  }

  claim every id in 0..image.records {
    every other in 0..image.records {
      id == other or (shape.place_of(id) - shape.place_of(other)).abs() >= shape.record_size
    }
  } by {
    records_are_apart(image, id, other)
  }
}

// No record that starts at one of these would partly overlap one of the image's.
spec fn Image.are_places(self, starts: [Int]) -> Bool {
  every id in 0..@records { is_clear_of(starts, @shape.place_of(id), @shape.record_size) }
}

spec fn is_clear_of(starts: [Int], start: Int, size: Int) -> Bool {
  every other in starts { other == start or (other - start).abs() >= size }
}

// Any record that no write partly overlaps has the last value that was written to it.
spec fn is_scattered(bytes: [u8], earlier: [u8], starts: [Int], values: [u8], size: Int) -> Bool {
  every start in 0..bytes.size - size + 1 {
    if is_clear_of(starts, start, size) {
      part(bytes, start, size)
        == (value_for(start, starts, values, size) else part(earlier, start, size))
    }
  }
}

// The last of `values` that's meant for `key`.
spec fn value_for(key: Int, keys: [Int], values: [u8], size: Int) -> [u8]? {
  index = try keys.find_last_where(other => other == key)
  part(values, index * size, size)
}

spec fn Pending.is_for(self, image: Image) -> Bool {
  @values.size == @starts.size * image.shape.record_size
    and image.are_places(@starts)
    and if @first_image is some(bytes) { bytes.size == image.bytes.size }
}

// Each record that `starts` names for the first time has its new value, and the others are as they
// were. A full snapshot can't take back a value that it has set aside, so repeats are left out.
spec fn has_added(
  pending: Pending,
  earlier: Pending,
  image: Image,
  starts: [Int],
  values: [u8],
) -> Bool {
  every id in 0..image.records {
    match value_for(image.shape.place_of(id), starts, values, image.shape.record_size) {
      none => pending.value(image, id) == earlier.value(image, id)
      some(value) => if are_distinct(starts) and earlier.value(image, id) == image.value(id) {
        pending.value(image, id) == value
      }
    }
  }
}
