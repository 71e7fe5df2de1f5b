// A ready-made sink, which keeps a copy of the table in memory, as of the last finished snapshot.
//
//     with Table = layout, Sink, Backup = Replica.new(layout) {
//       _ = Snapshot.begin(:full).finish()
//       image = Backup.latest()
//     }

pub module

import ./snaptable { Header, Layout, Sink, SinkError, Summary }

// The whole table at the line of snapshot `number`. Number 0 is a table of zeros.
pub type Image {
  pub readonly number: Int,
  pub readonly records: Size,
  record_size: Size,
  bytes: List<u8>,
}

pub fn Image.record(self, id: Int) -> [u8] {
  require 0 <= id < @records

  @bytes.chunk(id, @record_size)
}

pub port Backup {
  // Later snapshots don't change an image that's been returned. So if it's still held when one
  // finishes, the replica has to copy it.
  latest() readonly -> Frozen<Image>
}

// What one `put` was given.
type Piece { ids: List<Int>, bytes: List<u8> }

// A snapshot's pieces are set aside until it finishes, so an abandoned one leaves the image alone.
pub locked type Replica { image: Frozen<Image>, pieces: List<Piece> }

pub fn Replica.new(layout: Layout) -> Replica {
  bytes = List.filled(layout.records * layout.record_size, u8(0))
  image = Image { number: 0, records: layout.records, record_size: layout.record_size, bytes }
  Replica { image: Frozen.of(image), pieces: [] }
}

pub Replica is Sink {
  fn start(edit self, header: Header) fails SinkError {
    @pieces.clear()
    if header.kind is :changes and not (header.base <= @image.number < header.number) {
      fail SinkError {
        reason: "changes since snapshot {header.base} don't apply to snapshot {@image.number}",
      }
    }
  }

  fn put(edit self, ids: [Int], bytes: [u8]) fails SinkError {
    fits = bytes.size == ids.size * @image.record_size and ids.all(id => 0 <= id < @image.records)
    if not fits { fail other_layout() }
    @pieces.push(Piece { ids: copy ids, bytes: copy bytes })
  }

  fn finish(edit self, summary: Summary) fails SinkError {
    pieces = @pieces.take()
    if pieces.sum(piece => piece.ids.size) != summary.records {
      fail SinkError { reason: "some records went to another sink" }
    }

    if summary.header.kind is :full and summary.records != @image.records { fail other_layout() }
    @image.edit_value((edit image) => {
      for piece in pieces { image.apply(piece) }
      image.number = summary.header.number
    })
  }
}

pub Replica is Backup {
  fn latest(self) -> Frozen<Image> { @image }
}

fn Image.apply(edit self, piece: Piece) {
  for index, id in piece.ids {
    @bytes.chunk(id, @record_size).copy_from(piece.bytes.chunk(index, @record_size))
  }
}

fn other_layout() -> SinkError { SinkError { reason: "the replica has another layout" } }
