// One snapshot's file. It has a label, and then an *entry* for each record, which is its id and its
// value. The label has a checksum of its own and one of the entries, so it's written last.

import bytes { Bytes }
import crc
import io
import ./snaptable { Kind, Layout, Stamp }

const checksum_size = 8
const id_size = 8

// The label's checksum, the label, and zeros to fill this.
const label_size = 256

// How much is written or read at once. A writer that hands a value over may wait for one write.
const block_size = 128 << 10

// - `archive`: the id of the archive that it was stored in.
// - `previous`: the newest snapshot there before it, so that one that's removed is missed.
// - `records`: how many entries there are.
internal data Label {
  archive: Int,
  stamp: Stamp,
  kind: Kind,
  base: Stamp,
  previous: Stamp?,
  layout: Layout,
  records: Size,
  checksum: u64,
}

Label is Bytes

// The snapshot that has to be restored before this one.
internal fn Label.needed(self) -> Stamp? {
  if @kind is :changes and @base.number != 0 { @base } else { none }
}

// Whether a table could have taken such a snapshot.
internal fn Label.is_possible(self) -> Bool {
  0 <= @base.number < @stamp.number
    and @layout.records <= (1 << 56) / entry_size(@layout)
    and if @kind is :full { @records == @layout.records } else { @records <= @layout.records }
}

fn entry_size(layout: Layout) -> Int { id_size + layout.record_size }

fn Label.file_size(self) -> Int { label_size + @records * entry_size(@layout) }

fn Label.encode(self) -> List<u8> {
  var block = List.filled(label_size, u8(0))
  encoded = bytes.encode(self)
  block[checksum_size..][..encoded.size].copy_from(encoded)
  block.store_le64(0, crc.crc64(0, block[checksum_size..]))
  block
}

fn Label.decode(block: [u8]) -> Label? {
  if try block.le64(0) != crc.crc64(0, block[checksum_size..]) { return none }
  var at = checksum_size
  label = try bytes.try_decode_at<Label>(block, edit at)
  if label.is_possible() { label } else { none }
}

// After any failure, the file may have part of a block, so don't use this again.
internal type FileWriter {
  file: io.File,
  pub readonly records: Size = 0,
  written: Size = label_size,
  written_checksum: u64 = 0,
  block: List<u8>,
}

internal fn FileWriter.new(take file: io.File) -> FileWriter {
  // With this much room `add` never allocates, which a writer's memory limit might not allow.
  var block = List<u8>()
  block.reserve_exact(block_size + id_size)
  FileWriter { file, block }
}

internal fn FileWriter.add(edit self, id: Int, value: [u8]) {
  @block.put_le64(u64(id))
  if @block.size + value.size > block_size { @flush() }
  if value.size > block_size { @write(value) } else { @block.extend(value) }
  @records += 1
}

fn FileWriter.flush(edit self) {
  var block = replace(edit @block, [])
  @write(block)
  block.clear()
  @block = block
}

fn FileWriter.write(edit self, data: [u8]) {
  // If the file was cut short from outside, writing on would hide the gap with zeros.
  if @written > label_size and @file.size() != @written { fail @file.error(:changed) }
  @file.write_at(@written, data)
  @written += data.size
  @written_checksum = crc.crc64(@written_checksum, data)
}

internal fn FileWriter.checksum(self) -> u64 { crc.crc64(@written_checksum, @block) }

// Makes the file whole, and its contents durable.
internal fn FileWriter.finish(edit self, label: Label) {
  claim before io.File.write_at(_, _, _) { io.File.sync never called }
  claim succeeds == (io.File.sync returned _)

  @flush()
  @file.write_at(0, label.encode())
  @file.sync()
}

// Whether that name is this very file's, and not a copy's.
internal fn FileWriter.is_at(self, folder: io.Folder, name: Str) -> Bool {
  folder.stat(name) is some(named) and named.is_same_file(@file.stat())
}

// How a file differs from the one that was written.
internal type Flaw = cut_short | altered

// This works even if the rest of the file is damaged.
internal fn read_label_ignoring_size(file: io.File) -> Label {
  block = file.read_exact(0, label_size) else fail Flaw.cut_short
  Label.decode(block) else fail Flaw.altered
}

// This also fails unless the file is just as long as its label says.
internal fn read_label_checking_size(file: io.File) -> Label {
  label = read_label_ignoring_size(file)
  size = file.size()
  if size < label.file_size() { fail Flaw.cut_short }
  if size > label.file_size() { fail Flaw.altered }
  label
}

// Calls `visit` with each record's id and value. They're only known to be right once this succeeds.
internal fn read_entries(file: io.File, label: Label, visit: fn(Int, [u8])) {
  size = entry_size(label.layout)
  per_block = max(1, block_size / size)
  var buffer = List.filled(min(per_block, label.records) * size, u8(0)), checksum: u64 = 0
  for first in 0..label.records by per_block {
    count = min(per_block, label.records - first)
    edit block = buffer[..count * size]
    if file.read_at(label_size + first * size, edit block) < block.size { fail Flaw.cut_short }
    checksum = crc.crc64(checksum, block)
    for index in 0..count {
      entry = block.chunk(index, size)
      id = entry.load_le64(0)
      if id >= u64(label.layout.records) { fail Flaw.altered }
      visit(Int(id), entry[id_size..])
    }
  }

  if checksum != label.checksum { fail Flaw.altered }
}

// Finds what `read_entries` would, but never holds more than a block, however large a record is.
internal fn check_entries(file: io.File, label: Label) {
  size = entry_size(label.layout)
  if size <= block_size {
    return read_entries(file, label, (_, _) => {})
  }

  var buffer = List.filled(block_size, u8(0)), checksum: u64 = 0
  for start in label_size..label.file_size() by size {
    for at in 0..size by block_size {
      edit block = buffer[..min(block_size, size - at)]
      if file.read_at(start + at, edit block) < block.size { fail Flaw.cut_short }
      if at == 0 and block.load_le64(0) >= u64(label.layout.records) { fail Flaw.altered }
      checksum = crc.crc64(checksum, block)
    }
  }

  if checksum != label.checksum { fail Flaw.altered }
}
