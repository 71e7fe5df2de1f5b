// A ready-made sink, which keeps a copy of the table in memory, as of the last finished snapshot.
//
//     with Sink, Backup = Replica.new(layout), Table = layout {
//       _ = Snapshot.begin(:full).finish()
//       image = Backup.latest()
//     }

pub module

part proofs/replica

import ./snaptable { Header, Layout, Sink, SinkError, Summary }

const cache_line = 64

// How many records ahead to prefetch, when a full snapshot is compared with the image.
const read_ahead = 24

// The whole table at the line of snapshot `number`. Number 0 is a table of zeros.
pub type Image {
  pub readonly number: Int,
  pub readonly records: Size,
  table: Int,
  shape: Shape,
  bytes: List<u8>,
}
  claim @shape.is_for(@records) and @bytes.size == @shape.start(@shape.stripes, 0)

pub fn Image.record(self, id: Int) -> [u8] {
  require 0 <= id < @records
  claim result == @value(id) and result.size == @shape.record_size

  @bytes[@shape.start_of(id)..][..@shape.record_size]
}

spec fn Image.value(self, id: Int) -> [u8] { part(@bytes, @shape.place_of(id), @shape.record_size) }

fn Image.fits(self, layout: Layout) -> Bool {
  layout.records == @records and layout.record_size == @shape.record_size
}

// Whether a snapshot fits this image, and has every record in which it may differ. Changes only do
// if the image is from the same table, at or after their base. All tables start as image 0.
fn Image.can_take(self, header: Header) -> Bool {
  follows = (@number == 0 or @table == header.table) and header.base <= @number < header.number
  @fits(header.layout) and (header.kind is :full or follows)
}

fn Image.refusal(self, header: Header) -> SinkError {
  if not @fits(header.layout) { return other_layout() }
  whose = if @number == 0 or @table == header.table { "" } else { "another table's " }
  SinkError {
    reason: "changes since snapshot {header.base} don't apply to {whose}snapshot {@number}",
  }
}

// Where an image has its records. It keeps each stripe's together, since that's how they arrive.
// The first `longer` stripes have one record more than `slots`.
data Shape { record_size: Size, stripes: Size, id_shift: Int, slots: Size, longer: Size }

// Whether the stripes hold just this many records.
spec fn Shape.is_for(self, records: Int) -> Bool {
  @record_size >= 1
    and 0 <= @id_shift <= 56
    and @stripes == 1 << @id_shift
    and @longer < @stripes
    and @slots * @stripes + @longer == records
}

// Where a slot of a stripe starts, and so where a record does.
spec fn Shape.start(self, stripe: Int, slot: Int) -> Int {
  (stripe * @slots + min(stripe, @longer) + slot) * @record_size + stripe * cache_line
}

spec fn Shape.place_of(self, id: Int) -> Int {
  if @stripes > 0 { @start(id % @stripes, id / @stripes) } else { 0 }
}

fn Shape.new(layout: Layout) -> Shape {
  claim result.is_for(layout.records) and result.record_size == layout.record_size

  Shape {
    record_size: layout.record_size,
    stripes: layout.stripes,
    id_shift: layout.stripes.trailing_zeros(),
    slots: layout.records / layout.stripes,
    longer: layout.records % layout.stripes,
  }
}

// A gap follows each stripe, or else neighboring ids could all compete for one place in the cache.
inline fn Shape.start_of_stripe(self, stripe: Int) -> Int {
  (stripe * @slots + min(stripe, @longer)) * @record_size + stripe * cache_line
}

inline fn Shape.start_of(self, id: Int) -> Int {
  claim if id >= 0 and 0 <= @id_shift <= 56 and @stripes == 1 << @id_shift {
    result == @place_of(id)
  }

  @start_of_stripe(id & (@stripes - 1)) + (id >> @id_shift) * @record_size
}

fn Shape.zeros(self) -> List<u8> { List.filled(@start_of_stripe(@stripes), u8(0)) }

// Copies records into an image's bytes.
fn scatter(edit bytes: [u8], starts: [Int], values: [u8], record_size: Size) {
  claim bytes.size == old bytes.size
  claim is_scattered(bytes, old bytes, starts, values, record_size)

  for index, start in starts {
    bytes[start..start + record_size].copy_from(values.chunk(index, record_size))
  }
}

// Some of the bytes, or none if that's out of range.
spec fn part(bytes: [u8], start: Int, size: Int) -> [u8] {
  if 0 <= start <= start + size <= bytes.size { bytes[start..start + size] } else { [] }
}

pub port Backup {
  // Later snapshots don't change an image that's been returned. So if it's still held when one
  // finishes, the replica has to copy it.
  latest() readonly -> Frozen<Image>
}

// What a snapshot has brought so far. It's set aside until the snapshot finishes, so an abandoned
// one leaves the image alone.
// - `header`: the snapshot's, if one has been started.
// - `count`: how many records have arrived.
// - `starts`, `values`: where they go in the image, and their values. A full snapshot's records are
//   left out if the image has them already.
// - `first_image`: while the image is still blank, records go straight to their places in this
//   instead, which then replaces it. So the blank one never takes any memory.
type Pending {
  header: Header? = none,
  count: Size = 0,
  starts: List<Int> = [],
  values: List<u8> = [],
  first_image: List<u8>? = none,
}

spec fn Pending.value(self, image: Image, id: Int) -> [u8] {
  (start, size) = (image.shape.place_of(id), image.shape.record_size)
  if @first_image is some(bytes) { return part(bytes, start, size) }
  value_for(start, @starts, @values, size) else image.value(id)
}

spec fn are_distinct(keys: [Int]) -> Bool {
  every index, key in keys { not keys[..index].has(key) }
}

fn Pending.add(edit self, image: Image, starts: [Int], values: [u8]) {
  proved require @is_for(image),
    image.are_places(starts),
    values.size == starts.size * image.shape.record_size
  claim @is_for(image) and @count == old @count + starts.size and @header == old @header
  claim has_added(self, old self, image, starts, values)

  proof places_are_apart(image)
  record_size = image.shape.record_size
  @count += starts.size
  if edit @first_image is some(bytes) {
    scatter(edit bytes, starts, values, record_size)
  } else if @header?.kind == :full {
    for start in starts.first_items(read_ahead) { image.bytes.prefetch(start) }
    for index, start in starts {
      invariant @is_for(image) and @first_image is none and @count == old @count + starts.size
      invariant has_added(self, old self, image, starts[..index], values)

      if starts.get(index + read_ahead) is some(later) { image.bytes.prefetch(later) }
      value = values.chunk(index, record_size)
      if value != image.bytes[start..start + record_size] {
        @starts.push(start)
        @values.extend(value)
      }
    }
  } else {
    @starts.extend(starts)
    @values.extend(values)
  }
}

// Fresh memory is slow to fill, so this keeps the lists' room unless that's large beside the image.
fn Pending.clear(edit self, image: Image) {
  if @values.size + 8 * @starts.size > image.bytes.size / 4 { (@starts, @values) = ([], []) }
  @starts.clear()
  @values.clear()
  (@header, @count, @first_image) = (none, 0, none)
}

pub locked type Replica {
  image: Frozen<Image>,
  is_blank: Bool = true,
  pending: Pending = Pending {},
}
  claim @pending.is_for(@image)
  claim if @is_blank {
    every byte in @image.bytes { byte == 0 }
  }

  // Only a snapshot that finishes changes the image.
  claim every method except [apply_pending, finish] { identical(@image, old @image) }

// What a record will be if the running snapshot finishes now.
spec fn Replica.next_value(self, id: Int) -> [u8] { @pending.value(@image, id) }

pub fn Replica.new(layout: Layout) -> Replica {
  claim result.is_blank and result.image.number == 0 and result.image.records == layout.records
  claim result.image.shape.record_size == layout.record_size

  shape = Shape.new(layout)
  image = Image { number: 0, records: layout.records, table: 0, shape, bytes: shape.zeros() }
  Replica { image: Frozen.of(image) }
}

fn Replica.apply_pending(edit self, summary: Summary) fails SinkError {
  claim if succeeds { @has_applied(old self, summary) } else { identical(@image, old @image) }

  // A sink in front of this one may have carried on after `start` refused.
  if not @image.can_take(summary.header) { fail @image.refusal(summary.header) }

  // Tables may share a replica. If another has started a snapshot since this one, the header shows
  // it, and if an earlier one has gone on sending records, the count does.
  if @pending.header != summary.header {
    fail SinkError { reason: "another snapshot has been started in the replica" }
  }

  if @pending.count != summary.records {
    fail SinkError { reason: "the replica got {@pending.count} records, and not {summary.records}" }
  }

  if summary.header.kind is :full and summary.records != @image.records { fail other_layout() }
  proof places_are_apart(@image)
  (number, table) = (summary.header.number, summary.header.table)
  @is_blank = false
  if @pending.first_image.take() is some(bytes) {
    @image = Frozen.of(Image { number, records: @image.records, table, shape: @image.shape, bytes })
    return
  }

  @image.edit_value((edit image) => {
    scatter(edit image.bytes, @pending.starts, @pending.values, image.shape.record_size)
    image.number = number
    image.table = table
  })
}

// The image is the snapshot's, and has what was set aside.
spec fn Replica.has_applied(self, earlier: Replica, summary: Summary) -> Bool {
  @image.number == summary.header.number
    and @image.table == summary.header.table
    and @image.records == earlier.image.records
    and @image.shape == earlier.image.shape
    and every id in 0..@image.records { @image.value(id) == earlier.next_value(id) }
}

pub Replica is Sink {
  fn start(edit self, header: Header) -> Sink.start {
    // It refuses just another shape of table, and changes that don't follow from its image.
    spec is_same_table = old @image.number == 0 or old @image.table == header.table
    claim (result is :done)
      == (@image.fits(header.layout)
        and (header.kind is :full
          or (is_same_table and header.base <= @image.number < header.number)))

    // Nothing is left of an unfinished snapshot.
    claim if result is :done { @pending.header == header } else { @pending.header is none }
    claim @pending.count == 0
      and every id in 0..@image.records { @next_value(id) == @image.value(id) }

    @pending.clear(@image)
    if not @image.can_take(header) { return :refused(@image.refusal(header).reason) }
    @pending.header = header
    if @is_blank { @pending.first_image = @image.shape.zeros() }
    :done
  }

  fn put(edit self, ids: [Int], bytes: [u8]) fails SinkError {
    spec size = old @image.shape.record_size

    claim @pending.header == old @pending.header
    claim succeeds
      == (bytes.size == ids.size * size and every id in ids { 0 <= id < @image.records })
    claim if succeeds {
      @pending.count == old @pending.count + ids.size
    } else {
      identical(self, old self)
    }

    // Each record that's new to this snapshot gets its value, and no other record changes.
    claim if succeeds and are_distinct(ids) {
      every index, id in ids {
        if (old self).next_value(id) == @image.value(id) {
          @next_value(id) == part(bytes, index * size, size)
        }
      }
    }

    claim every id in 0..@image.records {
      if not ids.has(id) { @next_value(id) == (old self).next_value(id) }
    }

    shape = @image.shape
    fits = bytes.size == ids.size * shape.record_size and ids.all(id => 0 <= id < @image.records)
    if not fits { fail other_layout() }
    starts = ids.map(id => shape.start_of(id))
    proof places_are_apart(@image)
    prove every index, id in ids { starts[index] == shape.place_of(id) }
    prove every id in 0..@image.records { starts.has(shape.place_of(id)) == ids.has(id) }
    prove if are_distinct(ids) { are_distinct(starts) }
    prove if are_distinct(ids) {
      every index, id in ids {
        value_for(shape.place_of(id), starts, bytes, size) == part(bytes, index * size, size)
      }
    }

    @pending.add(@image, starts, bytes)
  }

  fn finish(edit self, summary: Summary) -> Sink.finish {
    // It refuses just a snapshot that its image can't take, that isn't the one that it last
    // started, or that has the wrong count.
    claim (result is :done)
      == ((old @image).can_take(summary.header)
        and old @pending.header == summary.header
        and summary.records == old @pending.count
        and (summary.header.kind is :changes or summary.records == @image.records))
    claim if result is :done {
      @has_applied(old self, summary)
    } else {
      identical(@image, old @image)
    }

    // The image always has as many records as the snapshot's table, and of the same size.
    claim if result is :done {
      @image.records == summary.header.layout.records
        and @image.shape.record_size == summary.header.layout.record_size
    }

    // Changes never land on another table's records, or on an image that's older than their base.
    claim if result is :done and summary.header.kind is :changes {
      summary.header.base <= old @image.number < @image.number
        and (old @image.number == 0 or @image.table == old @image.table)
    }

    @apply_pending(summary) catch e {
      @pending.clear(@image)
      return :refused(e.reason)
    }

    @pending.clear(@image)
    :done
  }
}

pub Replica is Backup {
  fn latest(self) -> Frozen<Image> { @image }
}

fn other_layout() -> SinkError { SinkError { reason: "the replica has another layout" } }
