// These differ at the edges of a rank: in its last bit, just past it, and only in their length.
const rising: List<Text> = [
  "", "\0", "\0\0", "a", "a\0", "abcdefg", "abcdefgb", "abcdefgc", "abcdefgc\0", "abcdefgca",
  "abcdefgd", "b", "é",
]

test "eligible records come first, and then keys decide" {
  var region = Region { bytes: List.filled(32 * rising.size, u8(0xff)) }
  var order = Order.new(whole_record)
  for i, key in rising { block.write_record(edit region, 32 * i, key, 0) }
  last = each(0..rising.size)
  order.note_emitted(region, 32 * last)

  entries = List.filled_by(rising.size, i => order.entry(region, 32 * i))
  for i, a in entries {
    expect a.is_waiting() == (i < last) and not a.released().is_waiting()
    for j, b in entries {
      expect order.is_before(region, a, b) == ((i < last, i) < (j < last, j))
    }
  }
}
