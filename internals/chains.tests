import ./order { whole_record }

// The heap has four slots, so a longer list is merged into chains along the way.
test "records come out sorted, however they were chained" (keys: List<u8>, prefix_size: u8) {
  order = Order.new(whole_record)
  records = keys.map(key => List.filled(prefix_size % 70, u8('x')) + [key])
  var region = Region { bytes: List.filled(size_for(4) + 80 * records.size, u8(0xff)) }
  var chains = Chains.new(edit region, 4)
  for i, record in records {
    at = size_for(4) + 80 * i
    block.write_record(edit region, at, record, 0)
    slot = chains.open(edit region, order)
    chains.set_head(edit region, order, slot, at, is_waiting: false)
  }

  for expected in records.sorted() {
    expect block.record(region, chains.first(region)) == expected
    chains.remove_first(edit region, order)
  }

  expect chains.is_empty()
}
