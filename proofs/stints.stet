// Why a lead's stints are enough to judge its overall deadline.

part of model

// The lead was held after step `n`, and its overall clock had then reached its floor.
internal spec fn Lead.is_stint(self, n: Int, floors: Floors) -> Bool {
  @at(n + 1).held.size >= max(@at(n).held.size + 1, Int(floors.overall))
}

// Lists those steps, up to `end`.
internal spec fn Lead.stints(self, floors: Floors, end: Int) -> [Int] {
  if end <= 0 { return [] }
  @stints(floors, end - 1) + if @is_stint(end - 1, floors) { [end - 1] } else { [] }
}

// The minute that a clock's `count` ended, if it ran without a break from then until it showed
// `held`.
internal spec fn counted_back(held: Int, now: Int, stage: Int, count: Int) -> HeldMinute {
  HeldMinute { end: now - (held - count), stage }
}

// Counting back from the first stint that reaches a deadline gives its last allowed minute.
internal proof fn stints_reach(lead: Lead, floors: Floors, end: Int, deadline: Int) {
  require lead.is_in_order() and end >= 0 and 1 <= floors.overall <= deadline

  spec steps = lead.stints(floors, end)
  spec held = lead.at(end).held
  claim every n in steps { lead.at(n + 1).held.size <= held.size }
  claim deadline > held.size or any j in 0..steps.size {
    after = lead.at(steps[j] + 1)
    after.held.size >= deadline
      and (every i in 0..j { lead.at(steps[i] + 1).held.size < deadline })
      and held[deadline - 1] == counted_back(after.held.size, after.now, after.stage, deadline)
  }

  if end > 0 {
    stints_reach(lead, floors, end - 1, deadline)
    step_at_once(lead, end - 1)
  }
}

internal proof fn stints_grow(lead: Lead, floors: Floors, n: Int, later: Int) {
  require 0 <= n <= later
  claim lead.stints(floors, n).is_prefix_of(lead.stints(floors, later))
  claim if every between in n..later { not lead.is_stint(between, floors) } {
    lead.stints(floors, n) == lead.stints(floors, later)
  }

  decreases later

  if n < later { stints_grow(lead, floors, n, later - 1) }
}

internal proof fn no_stint_follows_the_end(lead: Lead, floors: Floors, n: Int) {
  require lead.is_in_order() and n >= lead.steps.size
  claim lead.stints(floors, n) == lead.stints(floors, lead.steps.size)

  if n > lead.steps.size {
    no_stint_follows_the_end(lead, floors, n - 1)
    nothing_follows_the_end(lead, n - 1)
  }
}
