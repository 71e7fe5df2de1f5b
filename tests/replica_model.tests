// Compares the replica with a plain list, in tables of many shapes. They're large enough to have
// several words of marks in a stripe, and writers that have got all their prefetchers.

import random { Rng }
import snaptable { Kind, Layout, Sink, Snapshot, Table, Writer }
import snaptable/replica { Backup, Image, Replica }

type Records = Int where 1 <= it <= 200
type Exponent = Int where 0 <= it <= 5
type Count = Int where 0 <= it <= 12

data Shape {
  records: Records,
  record_size: Int where 1 <= it <= 130,
  stripes: Exponent,
  replica_stripes: Exponent,
  spare_records: Count,
  batch_records: Int where 1 <= it <= 80,
}

data Round { before: Count, kind: Kind, batches: Count, during: Count, is_abandoned: Bool }

// Changes one byte in each of a few records, so that a comparison that skips any will show.
fn write_some(edit writer: Writer, edit table: List<u8>, edit rng: Rng, count: Int) {
  size = writer.record_size()
  for _ in 0..count {
    var ids = List<Int>(), bytes = List<u8>()
    for _ in 0..rng.between(1, 3) { ids.push_unique(rng.below(table.size / size)) }
    for id in ids {
      table.chunk(id, size)[rng.below(size)] = u8(rng.below(3))
      bytes.extend(table.chunk(id, size))
    }

    writer.write(ids, bytes)
  }
}

fn flatten(image: Image) -> List<u8> {
  var bytes = List<u8>()
  for id in 0..image.records { bytes.extend(image.record(id)) }
  bytes
}

test "a replica has the table as it was at the last finished snapshot's line" (
  shape: Shape,
  rounds: [Round; 4],
  seed: u8,
) {
  layout = Layout {
    records: shape.records,
    record_size: shape.record_size,
    stripes: 1 << shape.stripes,
    spare_bytes: shape.spare_records * (shape.record_size + 8),
    batch_bytes: shape.batch_records * shape.record_size,
  }

  replica_layout = Layout { ..layout, stripes: 1 << shape.replica_stripes }
  with Sink, Backup = Replica.new(replica_layout), Table = layout {
    var writer = Writer.new(), rng = random.new(seed)
    var table = List.filled(layout.records * layout.record_size, u8(0))
    var expected = copy table
    for round in rounds {
      write_some(edit writer, edit table, edit rng, round.before)
      var snapshot = Snapshot.begin(round.kind)
      at_line = copy table
      for _ in 0..round.batches { _ = snapshot.copy_some() }
      write_some(edit writer, edit table, edit rng, round.during)
      expect flatten(Backup.latest()) == expected
      if round.is_abandoned { continue }

      _ = snapshot.finish()
      expected = at_line
      expect flatten(Backup.latest()) == expected
    }

    expect writer.read(List.filled_by(layout.records, id => id)) == table
  }
}
