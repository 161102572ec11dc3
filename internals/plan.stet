// Decides how many runs to merge at a time. The runs wait in a queue: a merge takes the oldest, and
// its own run joins the back.

part proofs/plan

// The most runs that are read at once.
pub type Width = Int where it >= 2

pub type Plan {
  pub readonly width: Width,
  pub readonly capacity: Size,
  pub readonly sure_width: Width,
  // The length of each run's longest record, even if its merge has yet to make it.
  pub readonly longests: List<Size>,
  pub readonly taken: Size = 0,  // The runs from here on are waiting.
  pub readonly history: ProofOnly<History>,
}

pub fn Plan.new(width: Width, capacity: Size, take longests: List<Size>) -> Plan {
  sure = sure_width(width, capacity, longests)
  proof starts_on_course(sure, longests.size)
  history: ProofOnly<History> = proof_only(start(sure, longests.size))
  Plan { width, capacity, sure_width: sure, longests, history }
}

// Takes the next merge's runs from the queue. Unless that empties it, the merge's own run joins it.
pub fn Plan.take_next(edit self) {
  (first, waiting) = (@taken, @longests.size - @taken)
  most = fitting(@width, @capacity, @longests[first..])
  size = if most == waiting { waiting } else { min(most, surplus(waiting, @sure_width)) }
  @taken += size
  if size < waiting {
    @longests.push(@longests[first..@taken].max() else panic("a merge has runs"))
    proof stays_on_course(@history, @sure_width, first, waiting, size)
    @history = proof_only(@history.after_merge(@sure_width, first, @taken))
  }
}

// How many runs any merge has room for, whichever they are. Merging doesn't lower that, since its
// run's longest record is that of one of the runs that it replaces.
pub fn sure_width(width: Width, capacity: Size, longests: [Size]) -> Width {
  count = fitting(width, capacity, longests.sorted_by(longest => -longest))
  if count == longests.size { width } else { count }
}

// How many of these runs one merge has room for, from the first on. It holds a record of each, and
// those could all be their runs' longest. It may always hold two.
fn fitting(width: Width, capacity: Size, longests: [Size]) -> Size {
  var held = 0
  for count, longest in longests {
    held += longest
    if count == width or (count >= 2 and held > capacity) { return count }
  }

  longests.size
}

// How many of the waiting runs would have to become one, to leave a power of the width. No merge
// takes more, so that the first pass writes as few as it can.
fn surplus(waiting: Size, width: Width) -> Size {
  require waiting > width
  claim 2 <= result < waiting
  claim every later: Size {
    if is_power_below(width, later, waiting) { result == waiting - width.power(later) + 1 }
  }

  var goal = 1
  spec var exponent = 0
  while goal <= (waiting - 1) / width {
    // The goal ends as the largest power of the width that's below the number waiting.
    invariant exponent >= 0 and goal == width.power(exponent)
    invariant goal == 1 or width <= goal < waiting

    goal *= width
    spec exponent += 1
  }

  proof only_power_below(width, waiting, exponent)
  waiting - goal + 1
}
