// Why no record is written more often than the passes allow.

part of plan

// It's a plan for the same sort.
pub spec fn Plan.follows(self, earlier: Plan) -> Bool {
  (@width, @capacity, @sure_width) == (earlier.width, earlier.capacity, earlier.sure_width)
    and @history.presorted == earlier.history.presorted
}

// `writes` has the most times that any record of each run has been written. The first `presorted`
// runs came from the workspace. The present pass merges runs below `boundary`, and `later` passes
// follow it.
pub spec data History { writes: List<Int>, presorted: Int, pass: Int, boundary: Int, later: Int }

// No record has been written more than P times, where P is the least number from 1 up for which the
// width to the power P is at least the number of presorted runs.
pub spec fn History.is_within_limit(self, width: Int) -> Bool {
  every times in @writes {
    times == 1 or (times > 1 and width.power(times - 1) < @presorted)
  }
}

pub spec fn start(width: Int, runs: Int) -> History {
  History {
    writes: range_list(0, runs).map(_ => 1),
    presorted: runs,
    pass: 1,
    boundary: runs,
    later: exponent_below(width, runs),
  }
}

// The runs from `first` up to `end` are merged into a new one.
pub spec fn History.after_merge(self, width: Int, first: Int, end: Int) -> History {
  writes = @writes + [most_in(@writes, first, end) + 1]
  if @later > 0 and writes.size - end == width.power(@later) {
    History { ..self, writes, pass: @pass + 1, boundary: writes.size, later: @later - 1 }
  } else {
    History { ..self, writes }
  }
}

spec fn most_in(writes: [Int], first: Int, end: Int) -> Int {
  decreases max(end - first, 0)
  claim result >= 0
  claim result == 0 or any i in first..end { writes.get(i) == result }

  if end <= first {
    0
  } else {
    max(most_in(writes, first, end - 1), writes.get(end - 1) else 0)
  }
}

// The runs from `first` on are waiting, and this pass can bring their number down to a power of the
// width without merging any run that it made itself.
pub spec fn History.is_on_course(self, width: Int, first: Int) -> Bool {
  opaque

  waiting = @writes.size - first
  @is_within_limit(width)
    and (waiting <= width
      or (@pass >= 1
        and first <= @boundary <= @writes.size
        and is_power_below(width, @later, waiting)
        and width.power(@pass - 1 + @later) < @presorted
        and @boundary - first + width * (@writes.size - @boundary) <= width * width.power(@later)
        and every i, times in @writes { times <= @pass + Int(i >= @boundary) }))
}

pub spec fn is_power_below(width: Int, exponent: Int, count: Int) -> Bool {
  exponent >= 0 and width.power(exponent) < count <= width * width.power(exponent)
}

spec fn exponent_below(width: Int, count: Int) -> Int {
  decreases max(count, 0)

  if width < 2 or count <= width { 0 } else { exponent_below(width, (count - 1) / width + 1) + 1 }
}

proof fn powers_rise(width: Int, low: Int, high: Int) {
  require width >= 2, 0 <= low <= high
  decreases high
  claim low < width.power(low) <= width.power(high)

  if high > 0 { powers_rise(width, min(low, high - 1), high - 1) }
}

proof fn only_power_below(width: Int, count: Int, exponent: Int) {
  require width >= 2, count == 1 or is_power_below(width, exponent, count)
  claim every other: Size {
    if is_power_below(width, other, count) { other == exponent }
  } by {
    if count != 1 and other < exponent { powers_rise(width, other + 1, exponent) }
    if count != 1 and other > exponent { powers_rise(width, exponent + 1, other) }
  }
}

pub proof fn starts_on_course(width: Int, runs: Int) {
  require width >= 2, runs >= 0
  claim start(width, runs).is_on_course(width, 0) and start(width, runs).writes.size == runs
  claim start(width, runs).is_within_limit(width)
}

pub proof fn stays_on_course(history: History, width: Width, first: Int, waiting: Size, size: Int) {
  require history.is_on_course(width, first), first >= 0, waiting == history.writes.size - first
  require waiting > width,
    every later: Size {
      if is_power_below(width, later, waiting) {
        size == min(width, waiting - width.power(later) + 1)
      }
    }

  spec next = history.after_merge(width, first, first + size)
  claim next.is_on_course(width, first + size) and next.is_within_limit(width)

  powers_rise(width, history.later, history.later)

  // This pass has made fewer runs than it will leave, so the merge takes none of them.
  prove history.writes.size - history.boundary < width.power(history.later)
  powers_rise(width, most_in(history.writes, first, first + size), history.pass - 1 + history.later)
}
