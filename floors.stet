// How long a clock has to run for a shortlist to keep it.
//
// A shortlist has no turns or totals, so they have no floors. Nor does a grace raise a floor, since
// a shortlist has to reach down to a miss's due time.

import ./deadlines { Limits }
import ./rules { max_stages }

// These are in working minutes, and `visit` is by StageId.
internal data Floors { visit: [u32; max_stages], overall: u32 }

internal spec fn Floors.are_positive(self) -> Bool {
  @overall >= 1 and every stage in 0..max_stages { @visit[stage] >= 1 }
}

// No stage's or overall deadline is under its floor.
internal spec fn Floors.are_within(self, limits: Limits) -> Bool {
  @overall <= limits.overall
    and every stage in 0..max_stages { @visit[stage] <= limits.visit[stage] }
}

// Returns the highest floors that serve both sets of deadlines.
internal fn Floors.needed_for(one: Limits, other: Limits) -> Floors {
  claim result.overall == min(one.overall, other.overall)
  claim every stage in 0..max_stages {
    result.visit[stage] == min(one.visit[stage], other.visit[stage])
  }

  var floors = Floors { visit: one.visit, overall: min(one.overall, other.overall) }
  for stage in 0..max_stages {
    floors.visit[stage] = min(one.visit[stage], other.visit[stage])
  }

  floors
}

// A shortlist with these floors has every clock that one with the others would.
internal fn Floors.reach_down_to(self, others: Floors) -> Bool {
  claim result
    == (@overall <= others.overall
      and every stage in 0..max_stages { @visit[stage] <= others.visit[stage] })

  for stage in 0..max_stages {
    if @visit[stage] > others.visit[stage] { return false }
  }

  @overall <= others.overall
}
