// Why a plan's merges have room, and no record is written more often than the passes allow.

part of plan

// How many runs came from the workspace.
pub spec fn Plan.presorted(self) -> Int { @longests.size - (@ends.size - 1) }

pub spec fn Plan.presorted_longests(self) -> [Size] { @longests.slice(0, @presorted()) else [] }

pub spec fn Plan.is_for(self, width: Int, capacity: Int, longests: [Size]) -> Bool {
  (@width, @capacity) == (width, capacity)
    and @ends.size >= 1
    and @presorted() == longests.size
    and @presorted_longests() == longests
}

pub spec fn start_of(ends: [Size], merge: Int) -> Int { ends.get(merge - 1) else 0 }

// One merge can read these runs at once, and hold the longest record of each.
pub spec fn has_room(width: Int, capacity: Int, longests: [Size]) -> Bool {
  longests.size <= width and (longests.size <= 2 or longests.sum() <= capacity)
}

// The runs from `first` up to `end` are merged into the run `made`, which writes them once more.
pub spec fn is_merge(longests: [Size], writes: [Int], first: Int, end: Int, made: Int) -> Bool {
  0 <= first < end < made < longests.size
    and longests.size == writes.size
    and every i in first..end { longests[i] <= longests[made] and writes[i] < writes[made] }
}

// Each of these merges has room for its runs, and makes the next run after the `presorted` ones.
spec fn are_merges(
  width: Int,
  capacity: Int,
  longests: [Size],
  writes: [Int],
  ends: [Size],
  presorted: Int,
) -> Bool {
  every merge, end in ends {
    is_merge(longests, writes, start_of(ends, merge), end, presorted + merge)
      and has_room(width, capacity, longests[start_of(ends, merge)..end])
  }
}

pub spec fn Plan.is_sound(self) -> Bool {
  opaque

  last = @ends.size - 1
  0 <= last <= @longests.size
    and are_merges(@width, @capacity, @longests, @writes, @ends[..last], @presorted())
    and start_of(@ends, last) <= @ends[last]
    and @ends[last] == @longests.size
    and has_room(@width, @capacity, @longests[start_of(@ends, last)..])
    and every times in @writes { 1 <= times <= @passes }
}

// No record is written more than P times, where P is the least number from 1 up for which `at_once`
// to the power P is at least the number of presorted runs.
pub spec fn Plan.is_within_limit(self, at_once: Int) -> Bool {
  every times in @writes {
    times == 1 or (times > 1 and at_once.power(times - 1) < @presorted())
  }
}

proof fn keeps_to_limit(planned: Plan, at_once: Int, passes: Int) {
  require planned.is_sound(), planned.passes <= passes, at_once >= 2
  require passes == 1 or (passes > 1 and at_once.power(passes - 1) < planned.presorted())
  claim planned.is_within_limit(at_once)

  prove every times in planned.writes {
    times == 1 or (times > 1 and at_once.power(times - 1) < planned.presorted())
  } by {
    powers_rise(at_once, times - 1, passes - 1)
  }
}

// The largest sum of at most `count` of these.
spec fn largest_sum(longests: [Size], count: Int) -> Int {
  decreases longests.size
  claim result >= 0

  last = longests.last() else return 0
  if count <= 0 { return 0 }
  others = longests[..longests.size - 1]
  max(largest_sum(others, count), largest_sum(others, count - 1) + last)
}

// It's the width, unless that many of the runs' longest records could add up to more than the
// capacity. Then it's the most that can't, but at least 2.
pub spec fn sure_width(width: Int, capacity: Int, longests: [Size]) -> Int {
  decreases max(width, 0)
  claim 2 <= result <= max(width, 2)
  claim result == 2 or largest_sum(longests, result) <= capacity

  if width <= 2 {
    2
  } else if largest_sum(longests, width) <= capacity {
    width
  } else {
    sure_width(width - 1, capacity, longests)
  }
}

proof fn sum_of_parts(front: [Size], back: [Size], from_front: Int, from_back: Int) {
  require from_front >= 0, from_back >= 0
  decreases back.size
  claim largest_sum(front, from_front) + largest_sum(back, from_back)
    <= largest_sum(front + back, from_front + from_back)

  if back.is_empty() {
    more_is_no_less(front, from_front, from_front + from_back)
  } else {
    others = back[..back.size - 1]
    sum_of_parts(front, others, from_front, from_back)
    if from_back > 0 { sum_of_parts(front, others, from_front, from_back - 1) }
  }
}

proof fn more_is_no_less(longests: [Size], fewer: Int, more: Int) {
  require fewer <= more
  decreases longests.size
  claim largest_sum(longests, fewer) <= largest_sum(longests, more)

  if not longests.is_empty() {
    more_is_no_less(longests[..longests.size - 1], fewer, more)
    more_is_no_less(longests[..longests.size - 1], fewer - 1, more - 1)
  }
}

proof fn sum_of_all(longests: [Size], count: Int) {
  require longests.size <= count
  decreases longests.size
  claim longests.sum() <= largest_sum(longests, count)

  if not longests.is_empty() { sum_of_all(longests[..longests.size - 1], count - 1) }
}

// A merge that's offered the first of the waiting runs takes them all, or at least `at_once`.
proof fn takes_enough(waiting: [Size], offered: Int, size: Int, at_once: Int, capacity: Int) {
  require min(2, offered) <= size <= offered <= waiting.size, size >= 0
  require at_once == 2 or largest_sum(waiting, at_once) <= capacity
  require size >= min(at_once, offered) or waiting[..offered][..size + 1].sum() > capacity
  claim size >= min(at_once, offered)

  if size < min(at_once, offered) {
    sum_of_all(waiting[..size + 1], at_once)
    sum_of_parts(waiting[..size + 1], waiting[size + 1..], at_once, 0)
  }
}

// A merged run's longest record is that of one of the runs that it replaces.
proof fn merging_adds_nothing(waiting: [Size], size: Int, longest: Size, count: Int) {
  require 0 <= size <= waiting.size, waiting[..size].has(longest), count >= 1
  claim largest_sum(waiting[size..] + [longest], count) <= largest_sum(waiting, count)
}

proof fn sum_of_equals(longests: [Size], count: Int, longest: Int) {
  require count >= 0, longest >= 0, every length in longests { length <= longest }
  decreases longests.size
  claim largest_sum(longests, count) <= count * longest

  if count > 0 and not longests.is_empty() {
    sum_of_equals(longests[..longests.size - 1], count, longest)
    sum_of_equals(longests[..longests.size - 1], count - 1, longest)
  }
}

// It's at least the width that would have room if every run had the longest record.
proof fn is_no_narrower(width: Int, capacity: Int, longests: [Size], longest: Int) {
  require capacity >= 0, longest >= 0, every length in longests { length <= longest }
  decreases max(width, 0)
  claim sure_width(width, capacity, longests) >= min(width, max(2, capacity / (longest + 16)))

  if width > 2 {
    sum_of_equals(longests, width, longest)
    is_no_narrower(width - 1, capacity, longests, longest)
  }
}

// A full pass began with `began` runs. It has `left` to take, and has `made` some, each from at
// least `at_once`, unless it was the last.
spec fn is_on_course(
  at_once: Int,
  presorted: Int,
  pass: Int,
  began: Int,
  left: Int,
  made: Int,
) -> Bool {
  opaque

  pass >= 1
    and left >= 0
    and made >= 0
    and left + made <= began
    and (began - 1) * at_once.power(pass - 1) < presorted
    and (made * at_once + left <= began or (left == 0 and (made - 1) * at_once < began))
}

proof fn next_pass(at_once: Int, presorted: Int, pass: Int, began: Int, left: Int, made: Int) {
  require at_once >= 2, is_on_course(at_once, presorted, pass, began, left, made), left < 2
  claim is_on_course(at_once, presorted, pass + 1, left + made, left + made, 0)
}

proof fn next_merge(
  at_once: Int,
  presorted: Int,
  pass: Int,
  began: Int,
  left: Int,
  made: Int,
  size: Int,
) {
  require at_once >= 2, is_on_course(at_once, presorted, pass, began, left, made)
  require left + made > at_once, 1 <= size <= left, size >= min(at_once, left)
  claim is_on_course(at_once, presorted, pass, began, left - size, made + 1)
  claim at_once.power(pass) < presorted
}

proof fn powers_rise(width: Int, low: Int, high: Int) {
  require width >= 2, 0 <= low <= high
  decreases high
  claim low < width.power(low) <= width.power(high)

  if high > 0 { powers_rise(width, min(low, high - 1), high - 1) }
}

pub proof fn is_no_worse(
  planned: Plan,
  width: Width,
  capacity: Size,
  longests: [Size],
  longest: Size,
) {
  spec at_once = sure_width(width, capacity, longests)
  spec fewer = min(width, max(2, capacity / (longest + 16)))

  require planned.is_within_limit(at_once), every length in longests { length <= longest }

  claim planned.is_within_limit(fewer)

  is_no_narrower(width, capacity, longests, longest)
  prove every times in planned.writes {
    times == 1 or (times > 1 and fewer.power(times - 1) < planned.presorted())
  } by {
    bases_rise(fewer, at_once, times - 1)
  }
}

proof fn bases_rise(low: Int, high: Int, exponent: Int) {
  require 1 <= low <= high, exponent >= 0
  decreases exponent
  claim 1 <= low.power(exponent) <= high.power(exponent)

  if exponent > 0 { bases_rise(low, high, exponent - 1) }
}
