import cores
import snaptable { Draft, Layout, Sink, Snapshot, Table, Writer }
import ./helpers { Recorder, read, read_all, transfer, write }

with Sink = Recorder {}, Table = Layout { records: 40, record_size: 8, stripes: 4 }

test "each record starts as zeros and keeps its own value, whatever the layout" {
  records = each(0, 1, 7, 8, 9, 130)
  with Table = Layout { records, record_size: 8, stripes: each(1, 8, 256) } {
    expect read_all(records) == List.filled(records, 0)
    for id in 0..records { write([id], [id + 100]) }
    expect read_all(records) == List.filled_by(records, id => id + 100)
  }
}

test "a commit changes all of its records, and returns its function's result" {
  write([9, 5], [50, 1])
  var writer = Writer.new()
  expect writer.commit([9, 5], transfer(_, 20))
  expect read([5, 9]) == [21, 30]
}

test "a commit that's rolled back changes nothing, and the next one is kept" {
  write([0], [50])
  var writer = Writer.new()
  expect not writer.commit([0, 1], transfer(_, 51))
  expect read([0, 1]) == [50, 0]
  expect writer.commit([0, 1], transfer(_, 50))
  expect read([0, 1]) == [0, 50]
}

fn write_and_roll_back(edit draft: Draft) {
  draft.record(0).fill(7)
  draft.roll_back()
}

test "a commit of one record can be rolled back too, and isn't then a change" {
  var writer = Writer.new()
  writer.commit([3], write_and_roll_back(_))
  expect read([3]) == [0]
  expect Snapshot.begin(:changes).finish().records == 0

  writer.write([3], List.filled(8, u8(7)))
  expect writer.read([3]) == List.filled(8, u8(7))
}

test "a writer's transactions can have any number of records" {
  var writer = Writer.new()
  writer.write([1, 2, 3], List.filled(24, u8(7)))
  expect writer.read([]).is_empty()
  expect writer.read([2]) == List.filled(8, u8(7))
}

test "an id that's out of range is refused, and nothing is written" {
  id = each(-1, 40, Int.min_value(), Int.max_value())
  expect write([3, id], [1, 1]) fails :out_of_range(_)
  expect read([3]) == [0]
}

test "a repeated id is refused, in a short transaction or a long one" {
  var ids = List.filled_by(each(1, 15, 16, 39), id => id)
  ids.push(0)
  expect write(ids, List.filled(ids.size, 1)) fails :repeated(0)
  expect read([0]) == [0]
}

test "no thread sees a transfer half done, and none is lost" {
  write([0, 1, 2], [10, 10, 10])
  totals = simulate(only: [], () => cores.map([0, 1, 2], from => {
    var writer = Writer.new()
    _ = writer.commit([from, (from + 1) % 3], transfer(_, u64(from + 1)))
    read([0, 1, 2]).sum()
  }))

  expect totals == [30, 30, 30]
  expect read([0, 1, 2]) == [12, 9, 9]
}

test "no thread sees half of a transaction that has too many stripes to lock one by one" {
  with Table = Layout { records: 130, record_size: 8, stripes: 256 } {
    simulate(only: [], () => cores.each(2, core => {
      if core == 0 {
        return write(List.filled_by(130, id => id), List.filled(130, 1))
      }

      for _ in 0..100 { expect read([0, 129]).sum() != 1 }
    }))
  }
}
