test sure_width {
  64, 96, []                    => 64
  64, 96, [2, 2, 40, 2]         => 64
  3, 96, [2, 2, 40, 2]          => 3
  64, 96, [40, 8, 40, 8]        => 64
  64, 96, [40, 8, 1, 40, 8]     => 4
  64, 96, [2, 40, 40, 2, 40]    => 2
  64, 96, [90, 90, 90]          => 2
  64, 1 << 20, [32 << 10; 435]  => 32
  Int.max_value(), 96, [0; 200] => Int.max_value()
}

test merge_size {
  1, 2                  => 1
  9, 2                  => 2
  9, 3                  => 3
  10, 3                 => 2
  26, 3                 => 3
  65, 64                => 2
  1000, Int.max_value() => 1000
}

test "no run is written more often than the passes allow" {
  width = each(2..=7)
  for count in 1..=350 {
    var writes = List.filled(count, 1), passes = 1
    while width.pow(passes) < count { passes += 1 }
    loop {
      size = merge_size(writes.size, width)
      expect size <= width and writes.all(times => times <= passes)
      if size == writes.size { break }
      writes = writes[size..] + [(writes[..size].max() else panic("a merge has runs")) + 1]
    }
  }
}
