// Decides how many runs to merge at a time. The runs wait in a queue: a merge takes the oldest, and
// its own run joins the back.

// The most runs that are read at once.
pub type Width = Int where it >= 2

// A merge holds a record of each run that it reads, and any of those could be the longest.
pub fn usable_width(width: Width, capacity: Size, longest: Size) -> Width {
  (capacity / (longest + 16)).clamp(2, width)
}

// How many of the waiting runs the next merge takes. The first pass merges just enough of them to
// leave a power of the width, so that it writes as few as it can. Every merge after that is full.
pub fn merge_size(waiting: Size, width: Width) -> Size {
  require waiting >= 1

  var goal = 1
  while goal <= (waiting - 1) / width { goal *= width }
  min(width, waiting - goal + 1)
}
