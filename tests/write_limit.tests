// The limit on how often a sort writes each record, worked out plainly. It shares nothing with the
// plan or its proofs, so a slip in those can't change it.

// The width, unless that many runs' longest records could be more than the capacity.
pub fn runs_at_once(width: Int, capacity: Int, longests: [Size]) -> Int {
  var at_once = width
  while at_once > 2 and longests.sorted().last_items(at_once).sum() > capacity { at_once -= 1 }
  at_once
}

pub fn passes(at_once: Int, run_count: Int) -> Int {
  var count = 1
  while at_once.pow(count) < run_count { count += 1 }
  count
}
