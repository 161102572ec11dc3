import ./order { whole_record }

// The heap has five slots, so a longer list is merged into chains along the way.
test "records come out sorted, however they were chained" (keys: List<u8>, prefix_size: u8) {
  order = Order.new(whole_record)
  records = keys.map(key => List.filled(prefix_size % 10, u8('x')) + [key])
  var region = Region { bytes: List.filled(5 * slot_size + 20 * records.size, u8(0xff)) }
  var heap = ChainHeap.new(0, 5)
  for i, record in records {
    if heap.is_full() {
      chain = heap.merge(edit region, order)
      expect heap.size == 0
      heap.push(edit region, order, chain)
    }

    at = 5 * slot_size + 20 * i
    block.write_record(edit region, at, record, 0)
    heap.push(edit region, order, order.entry(region, at))
  }

  for expected in records.sorted() {
    expect block.record(region, heap.first(region).at) == expected
    heap.remove_first(edit region, order)
  }

  expect heap.size == 0
}
