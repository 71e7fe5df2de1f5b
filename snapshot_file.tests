import system { FakeDisk }

with Fs, Disk, FileInfo, FileControl = FakeDisk.new()

type Entries = List<(Int, List<u8>)>

fn entries_of(layout: Layout) -> Entries {
  List.filled_by(layout.records, id => (id, List.filled(layout.record_size, u8(id + 1)))).reversed()
}

fn write_file(layout: Layout) -> Label {
  var writer = FileWriter.new(io.create_new("file", none))
  for (id, value) in entries_of(layout) { writer.add(id, value) }
  label = Label {
    archive: 1,
    stamp: Stamp { number: 3, table: 7 },
    kind: :full,
    base: Stamp { number: 1, table: 7 },
    previous: none,
    layout,
    records: writer.records,
    checksum: writer.checksum(),
  }

  writer.finish(label)
  label
}

fn read_file() -> (Label, Entries) {
  file = io.open("file")
  label = read_label_checking_size(file)
  var entries = Entries()
  read_entries(file, label, (id, value) => entries.push((id, copy value)))
  (label, entries)
}

const small = Layout { records: 2, record_size: 3 }

test "a file reads back, however its records fall into blocks" {
  record_size = each(1, 50_000, block_size - id_size, block_size, block_size + 1)
  layout = Layout { records: each(0, 1, 2, 5), record_size }
  label = write_file(layout)
  expect read_file() == (label, entries_of(layout))
}

test "the longest label fits" {
  (most, size) = (Int.max_value(), 1 << 56)
  stamp = Stamp { number: most, table: most }
  layout = Layout {
    records: size,
    record_size: size,
    stripes: size,
    spare_bytes: size,
    batch_bytes: size,
  }

  label = Label {
    archive: most,
    stamp,
    kind: :changes,
    base: stamp,
    previous: stamp,
    layout,
    records: size,
    checksum: ~u64(0),
  }

  expect label.encode().size == label_size
}

test "a change to any byte is noticed" {
  at = each(0..write_file(small).file_size())
  var contents = io.read("file")
  contents[at] ^= each(1, 0x80)
  Fs.files["file"] = contents
  expect read_file() fails Flaw.altered
}

test "a cut at any byte is noticed, and so is an added one" {
  size = write_file(small).file_size()
  contents = io.read("file")
  Fs.files["file"] = contents + [0]
  expect read_file() fails Flaw.altered
  Fs.files["file"] = copy contents[..each(0..size)]
  expect read_file() fails Flaw.cut_short
}

test "a label that no table could have given is refused, even with the right checksum" {
  label = write_file(small)
  forged = each(
    Label { ..label, base: label.stamp },
    Label { ..label, records: 1 << 56 },
    Label { ..label, layout: Layout { ..small, records: 3 } },
    Label { ..label, records: 1 << 40, layout: Layout { records: 1 << 40, record_size: 1 << 40 } },
  )

  io.open_to_write("file").write_at(0, forged.encode())
  expect read_file() fails Flaw.altered
}

test "checking notices harm to either end of any record, however large" {
  record_size = each(1, block_size - id_size, block_size - id_size + 1, 2 * block_size)
  label = write_file(Layout { records: 2, record_size })
  check_entries(io.open("file"), label)

  size = entry_size(label.layout)
  at = label_size + each(0, size) + each(0, id_size, size - 1)
  var contents = io.read("file")
  Fs.files["file"] = copy contents[..at]
  expect check_entries(io.open("file"), label) fails Flaw.cut_short
  contents[at] ^= 1
  Fs.files["file"] = contents
  expect check_entries(io.open("file"), label) fails Flaw.altered
}

test "checking refuses an id that's outside the table, even with the right checksum" {
  label = write_file(Layout { records: 2, record_size: each(1, block_size) })
  shrunk = Label { ..label, layout: Layout { ..label.layout, records: 1 } }
  expect check_entries(io.open("file"), shrunk) fails Flaw.altered
}
