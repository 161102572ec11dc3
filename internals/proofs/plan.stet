// Why no record is written more often than the passes allow.

part of plan

// How many runs came from the workspace.
pub spec fn Plan.presorted(self) -> Int { @longests.size - (@ends.size - 1) }

pub spec fn Plan.start_of(self, merge: Int) -> Int { @ends.get(merge - 1) else 0 }

// No record is written more than P times, where P is the least number from 1 up for which `at_once`
// to the power P is at least the number of presorted runs.
pub spec fn Plan.is_within_limit(self, at_once: Int) -> Bool {
  @ends.size == 1 or at_once.power(@passes) < @presorted()
}

// Any `count` of these runs have room in one merge.
pub spec fn any_fit(count: Int, capacity: Int, longests: [Size]) -> Bool {
  longests.sorted().last_items(count).sum() <= capacity
}
