// The proof would say nothing if its snapshots could never finish.

const layout = Layout { records: 4, record_size: 1, stripes: 2, spare_bytes: 0 }
const watched_id = 3

fn write_watched(edit system: System, value: u8) {
  expect system.transact([1], [Write { key: 1, id: watched_id, value: [value] }], none)
}

fn begin(edit system: System, kind: Kind) {
  system.open(kind)
  system.start_sink()
  for key in 0..layout.stripes { system.prepare(key) }
  system.draw_line()
  for key in 0..layout.stripes { system.cross(key) }
}

fn try_to_finish(edit system: System) -> Bool {
  for key in 0..layout.stripes { system.copy_batch(key, layout.records, is_accepted: true) }
  system.end_copying()
  system.finish()
}

fn end(edit system: System) {
  for key in 0..layout.stripes { system.release(key) }
  system.close()
}

test "a snapshot finishes once its handover is settled, unless a record was lost" {
  var system = System.new(layout, watched_id)
  begin(edit system, :full)
  write_watched(edit system, 7)
  expect not try_to_finish(edit system)

  (is_accepted, is_another_lost) = each((true, false), (false, false), (true, true))
  system.hand_over(is_accepted)
  if is_another_lost { system.lose_another() }
  system.settle(1)
  expect try_to_finish(edit system) == (is_accepted and not is_another_lost)
}

test "a restored table's first changes have a record just if it was written" {
  origin = Origin { archive: 1, snapshot: snaptable.Stamp { number: 2, table: 7 }, stored: [] }
  var system = System.restored(
    layout,
    watched_id,
    [Records.new(2, 1, padding: 0), Records.new(2, 1, padding: 0)],
    Frozen.of(origin),
  )
  is_written = each(false, true)
  if is_written { write_watched(edit system, 7) }
  begin(edit system, :changes)
  expect try_to_finish(edit system) and system.watched.arrivals == Int(is_written)
}

test "a change arrives in the next snapshot that finishes, and not in the one after" {
  var system = System.new(layout, watched_id)
  write_watched(edit system, 7)
  begin(edit system, :changes)
  end(edit system)
  for arrivals in [1, 0] {
    begin(edit system, :changes)
    expect try_to_finish(edit system) and system.watched.arrivals == arrivals
    end(edit system)
  }
}
