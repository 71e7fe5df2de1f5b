test "each of an archive's names reads back as the file that it was made for" {
  id = each(0, 0xbeef, Int.max_value())
  stamp = Stamp { number: each(1, 99_999_999, 100_000_000), table: id }
  expect parse_name(stored_name(stamp)) == :stored(stamp)
  expect parse_name(partial_name(stamp)) == :partial(stamp)
  expect parse_name(tombstone_name(stamp)) == :tombstone(stamp)
  expect parse_name(marker_name(id)) == :marker(id)
  expect parse_name(notice_name) == :notice
}

test "a name that's only like one of an archive's is someone else's" {
  stamp = Stamp { number: 7, table: 0xbeef }
  for name in [
    stored_name(stamp),
    partial_name(stamp),
    tombstone_name(stamp),
    marker_name(0xbeef),
  ] {
    for other in ["0{name}", "{name}.", "{name}.copy", name.replace("beef", "BEEF")] {
      expect parse_name(other) is none
    }
  }
}
