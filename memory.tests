test "the first and last records keep their values, at sizes around a huge page" {
  (count, record_size) = each((2, 1), (32_767, 64), (32_768, 64), (32_769, 64), (3, 1 << 20))
  var records = padded_records(Layout { records: count, record_size, stripes: 1 }, 0)
  for slot in [0, count - 1] {
    expect records.record(slot) == List.filled(record_size, u8(0))
    records.record(slot).fill(7)
  }

  expect records.bytes().size == count * record_size
  expect records.bytes().first() == 7 and records.bytes().last() == 7
}
