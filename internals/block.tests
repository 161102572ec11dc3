test size_for {
  0    => 16
  8    => 16
  9    => 20
  12   => 20
  13   => 24
  1000 => 1008
}

test "a record reads back, whatever is done to its tag" (bytes: List<u8>, follows: Bool) {
  leftover = each(0, 4, 8, 12)
  next = each(nowhere, 4, max_region_size - min_size)
  var region = Region { bytes: List.filled(4 + size_for(bytes.size) + leftover, u8(0xff)) }
  write_record(edit region, 4, bytes, leftover)
  expect link(region, 4) == nowhere and not follows_hole(region, 4)

  set_follows_hole(edit region, 4, follows)
  set_link(edit region, 4, next)
  expect not is_hole(region, 4) and record(region, 4) == bytes
  expect size(region, 4) == region.bytes.size - 4
  expect link(region, 4) == next and follows_hole(region, 4) == follows
}

test "a hole can be found from either end" {
  var region = Region { bytes: List.filled(64, u8(0)) }
  write_hole(edit region, 8, 40)
  expect is_hole(region, 8) and hole_size(region, 8) == 40 and hole_size_before(region, 48) == 40
}

test "a record of any short length is written and slid without touching its neighbors" {
  (length, gap) = (each(0..short_size + 40), each(0, 4, short_size - 4, short_size))
  bytes = List.filled_by(length, i => u8(i % 251))
  at = 4 + gap
  end = at + size_for(length)
  var region = Region { bytes: List.filled(end + each(0, short_size), u8(0xff)) }
  write_record(edit region, at, bytes, 0)
  expect record(region, at) == bytes
  slide_record(edit region, at, 4)
  expect record(region, 4) == bytes
  expect (region.bytes[..4] + region.bytes[end..]).all(byte => byte == 0xff)
}
