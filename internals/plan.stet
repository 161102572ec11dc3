// Decides how many runs to merge at a time. The runs wait in a queue: a merge takes from its front,
// and its own run joins the back. The last merge takes all that's left, and makes no run.

part proofs/plan

// The most runs that are read at once.
pub type Width = Int where it >= 2

pub type Plan {
  pub readonly width: Width,
  pub readonly capacity: Size,
  // The length of each run's longest record: the workspace's runs, and then those of the merges.
  pub readonly longests: List<Size>,
  pub readonly ends: List<Size> = [],  // Where each merge's runs end, and the next one's begin.
  passes: Int = 1,
}

// Full passes are the fewest, but most of the first may not be needed. So it merges just enough
// runs to need no more passes than that, and writes as few as it can.
pub fn Plan.new(width: Width, capacity: Size, longests: [Size]) -> Plan {
  var best = Plan.draft(width, capacity, longests, longests.size)
  var too_few = 0, enough = longests.size
  while too_few + 1 < enough {
    middle = (too_few + enough) / 2
    shorter = Plan.draft(width, capacity, longests, middle)
    if shorter.passes <= best.passes {
      (best, enough) = (shorter, middle)
    } else {
      too_few = middle
    }
  }

  best
}

// Each merge takes as many runs as it has room for, but none that its own pass has made. The first
// pass stops after `first_pass` runs, and the others are full.
fn Plan.draft(width: Width, capacity: Size, longests: [Size], first_pass: Size) -> Plan {
  var queue = copy longests, ends = List<Size>(), taken = 0, pass_end = first_pass, passes = 1
  while fitting(width, capacity, queue[taken..]) < queue.size - taken {
    // A run that's left over waits for the next pass.
    if pass_end - taken < 2 { (pass_end, passes) = (queue.size, passes + 1) }
    end = taken + fitting(width, capacity, queue[taken..pass_end])
    queue.push(queue[taken..end].max() else panic("a merge has runs"))
    ends.push(end)
    taken = end
  }

  ends.push(queue.size)
  Plan { width, capacity, longests: queue, ends, passes }
}

// Whether there are runs that the width would let be merged together, and the capacity wouldn't.
pub fn is_crowded(width: Width, capacity: Size, longests: [Size]) -> Bool {
  fitting(width, capacity, longests.sorted_by(longest => -longest)) < min(width, longests.size)
}

// How many of these runs one merge has room for, from the first on. It holds a record of each, and
// those could all be their runs' longest. It may always hold two.
fn fitting(width: Width, capacity: Size, longests: [Size]) -> Size {
  var held = 0
  for count, longest in longests {
    held += longest
    if count == width or (count >= 2 and held > capacity) { return count }
  }

  longests.size
}
