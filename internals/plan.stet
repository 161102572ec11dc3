// Decides how many runs to merge at a time. The runs wait in a queue: a merge takes the oldest, and
// its own run joins the back.

part proofs/plan

// The most runs that are read at once.
pub type Width = Int where it >= 2

// A merge holds a record of each run that it reads, and any of those could be the longest.
pub fn usable_width(width: Width, capacity: Size, longest: Size) -> Width {
  claim result == min(width, max(2, capacity / (longest + 16)))
  claim result == 2 or result * longest <= capacity

  (capacity / (longest + 16)).clamp(2, width)
}

// How many of the waiting runs the next merge takes. The first pass merges just enough of them to
// leave a power of the width, so that it writes as few as it can. Every merge after that is full.
pub fn merge_size(waiting: Size, width: Width) -> Size {
  require waiting >= 1
  claim 1 <= result <= min(waiting, width) and (result == waiting) == (waiting <= width)
  claim every later: Size {
    if is_power_below(width, later, waiting) {
      result == min(width, waiting - width.power(later) + 1)
    }
  }

  var goal = 1
  spec var exponent = 0
  while goal <= (waiting - 1) / width {
    // The goal ends as the largest power of the width that's below the number waiting.
    invariant exponent >= 0 and goal == width.power(exponent)
    invariant goal == 1 or width <= goal < waiting

    goal *= width
    spec exponent += 1
  }

  proof only_power_below(width, waiting, exponent)
  min(width, waiting - goal + 1)
}
