// Decides how many runs to merge at a time. The runs wait in a queue: a merge takes from its front,
// and its own run joins the back. The last merge takes all that's left, and makes no run.

part proofs/plan

// The most runs that are read at once.
pub type Width = Int where it >= 2

pub type Plan {
  pub readonly width: Width,
  pub readonly capacity: Size,
  // The length of each run's longest record: the workspace's runs, and then those of the merges.
  pub readonly longests: List<Size>,
  pub readonly ends: List<Size>,  // Where each merge's runs end, and the next one's begin.
  passes: Int,
  // No record of a run has been written more times than this says.
  pub readonly writes: ProofOnly<List<Int>>,
}

// Full passes are the fewest, but most of the first may not be needed. So it merges just enough
// runs to need no more passes than that, and writes as few as it can.
pub fn Plan.new(width: Width, capacity: Size, longests: [Size]) -> Plan {
  spec at_once = sure_width(width, capacity, longests)

  claim result.is_for(width, capacity, longests) and result.is_sound()
  claim result.is_within_limit(at_once)

  var best = Plan.draft(width, capacity, longests, longests.size)
  fewest = best.passes
  var too_few = 0, enough = longests.size
  while too_few + 1 < enough {
    invariant best.is_for(width, capacity, longests) and best.is_sound() and best.passes <= fewest

    middle = (too_few + enough) / 2
    shorter = Plan.draft(width, capacity, longests, middle)
    if shorter.passes <= fewest { (best, enough) = (shorter, middle) } else { too_few = middle }
  }

  proof keeps_to_limit(best, at_once, fewest)
  best
}

// Each merge takes as many runs as it has room for, but none that its own pass has made. The first
// pass stops after `first_pass` runs, and the others are full.
fn Plan.draft(width: Width, capacity: Size, longests: [Size], first_pass: Size) -> Plan {
  require first_pass <= longests.size
  spec at_once = sure_width(width, capacity, longests)
  spec is_full = first_pass == longests.size

  claim result.is_for(width, capacity, longests) and result.is_sound()
  claim if is_full {
    result.passes == 1 or (result.passes > 1 and at_once.power(result.passes - 1) < longests.size)
  }

  var queue = copy longests, ends = List<Size>(), taken = 0, pass_end = first_pass, pass = 1
  spec var writes = longests.map(_ => 1)
  spec var began = longests.size
  while fitting(width, capacity, queue[taken..]) < queue.size - taken {
    invariant 0 <= taken <= pass_end <= queue.size
      and taken == start_of(ends, ends.size)
      and pass >= 1
    invariant queue.size == longests.size + ends.size and queue[..longests.size] == longests
    invariant writes.size == queue.size
      and are_merges(width, capacity, queue, writes, ends, longests.size)
    invariant every i, times in writes {
      1 <= times <= pass + Int(i >= pass_end and not ends.is_empty())
    }

    invariant at_once == 2 or largest_sum(queue[taken..], at_once) <= capacity

    // Each full pass divides the number of runs by at least `at_once`.
    invariant if is_full {
      is_on_course(at_once, longests.size, pass, began, pass_end - taken, queue.size - pass_end)
    }

    proof takes_enough(
      queue[taken..],
      queue.size - taken,
      fitting(width, capacity, queue[taken..]),
      at_once,
      capacity,
    )

    // A run that's left over waits for the next pass.
    if pass_end - taken < 2 {
      proof if is_full {
        next_pass(at_once, longests.size, pass, began, pass_end - taken, queue.size - pass_end)
      }

      spec began = queue.size - taken
      (pass_end, pass) = (queue.size, pass + 1)
    }

    size = fitting(width, capacity, queue[taken..pass_end])
    longest = queue[taken..taken + size].max() else panic("a merge has runs")
    proof merging_adds_nothing(queue[taken..], size, longest, at_once)
    proof if is_full {
      next_merge(at_once, longests.size, pass, began, pass_end - taken, queue.size - pass_end, size)
    }

    queue.push(longest)
    spec writes = writes + [pass + 1]
    taken += size
    ends.push(taken)
  }

  passes = if ends.is_empty() { 1 } else { pass + 1 }
  ends.push(queue.size)
  Plan { width, capacity, longests: queue, ends, passes, writes: proof_only(writes) }
}

// Whether there are runs that the width would let be merged together, and the capacity wouldn't.
pub fn is_crowded(width: Width, capacity: Size, longests: [Size]) -> Bool {
  fitting(width, capacity, longests.sorted_by(longest => -longest)) < min(width, longests.size)
}

// How many of these runs one merge has room for, from the first on. It holds a record of each, and
// those could all be their runs' longest. It may always hold two.
fn fitting(width: Width, capacity: Size, longests: [Size]) -> Size {
  claim min(2, longests.size) <= result <= longests.size
    and has_room(width, capacity, longests[..result])
  claim result == min(width, longests.size)
    or (result < longests.size and longests[..result + 1].sum() > capacity)

  var held = 0
  for count, longest in longests {
    held += longest
    if count == width or (count >= 2 and held > capacity) { return count }
  }

  longests.size
}
