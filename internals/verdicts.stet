// Remembers which chains' heads have beaten which in the tournament, for as long as both are there.
//
// Two heads whose ranks tie meet again whenever another record passes by. If one is long, finding
// and comparing their keys each time would make that record as slow as the long one. A head loses
// to just one of those that it ties with, so one verdict for each slot is enough.

import ./block { Entry }
import ./proofs/table { Table }
import ./rank { Index }

// The head that won. Counting the times that a slot's head has changed tells each of its heads from
// the others.
data Winner { slot: Index, changes: Int }
data Standing { changes: Int = 0, beaten_by: Winner? = none }

// There's a standing for each slot, up to the last that has been in a verdict.
pub type Verdicts { standings: List<Standing> = [] }
  claim every standing in @standings {
    if standing.beaten_by is some(winner) {
      winner.slot < @standings.size and winner.changes <= @standings[winner.slot].changes
    }
  }

// No loser has a smaller key than its winner, if these are the slots' heads.
pub spec fn Verdicts.are_true(self, heads: Table<Entry>) -> Bool {
  opaque

  every loser, standing in @standings {
    if standing.beaten_by is some(winner) and @is_still_there(winner) {
      not heads.get(loser).key.less(heads.get(winner.slot).key)
    }
  }
}

pub fn Verdicts.new() -> Verdicts {
  claim every heads: Table<Entry> { result.are_true(heads) }

  Verdicts {}
}

pub inline fn Verdicts.has_beaten(self, winner: Index, loser: Index) -> Bool {
  claim every heads: Table<Entry> {
    if result and @are_true(heads) { not heads.get(loser).key.less(heads.get(winner).key) }
  }

  @standings.get(loser)?.beaten_by is some(last) and last.slot == winner and @is_still_there(last)
}

fn Verdicts.is_still_there(self, winner: Winner) -> Bool {
  @standings.get(winner.slot)?.changes == winner.changes
}

pub inline fn Verdicts.note(edit self, winner: Index, loser: Index) {
  claim every heads: Table<Entry> {
    if (old self).are_true(heads) and not heads.get(loser).key.less(heads.get(winner).key) {
      @are_true(heads)
    }
  }

  if max(winner, loser) >= @standings.size {
    @standings.grow_to(max(winner, loser) + 1, Standing {})
  }

  @standings[loser].beaten_by = Winner { slot: winner, changes: @standings[winner].changes }
}

// Call this when the slot's head changes.
pub inline fn Verdicts.forget(edit self, slot: Index) {
  claim every heads: Table<Entry>, head: Entry {
    if (old self).are_true(heads) { @are_true(heads.set(slot, head)) }
  }

  if slot < @standings.size {
    @standings[slot] = Standing { changes: @standings[slot].changes + 1 }
  }
}
