// Why a visit's readings are enough to judge its deadline.

part of model

// The step after `n` is a move or a pause, and the visit's clock had then reached its floor.
internal spec fn Lead.is_read(self, n: Int, floors: Floors) -> Bool {
  (@moves_at(n + 1) or @step(n + 1).code == pause_code)
    and floors.visit.get(@at(n + 1).stage) is some(floor)
    and @at(n + 1).visit_held() >= floor
}

// The step before `n` at which the visit that's under way was last read, or -1 if it hasn't been.
internal spec fn Lead.last_read(self, n: Int, floors: Floors) -> Int {
  claim -1 <= result < max(0, n)

  if n <= 0 { return -1 }
  if not @is_read(n - 1, floors) { return @last_read(n - 1, floors) }
  if @moves_at(n) { -1 } else { n - 1 }
}

internal proof fn unread_steps(lead: Lead, floors: Floors, n: Int, later: Int) {
  require 0 <= n <= later and every between in n..later { not lead.is_read(between, floors) }
  claim lead.last_read(later, floors) == lead.last_read(n, floors)
  decreases later

  if n < later { unread_steps(lead, floors, n, later - 1) }
}

// A visit's clock has run without a break since it was last read, or since it reached its floor.
spec fn Lead.is_unbroken(self, n: Int, floors: Floors) -> Bool {
  after = @at(n + 1)
  earlier = @at(@last_read(n, floors) + 1)
  floor = Int(floors.visit.get(after.stage) else 1)
  was_read = @last_read(n, floors) >= 0
  first = if was_read { earlier.held.size } else { after.visit_start + floor - 1 }
  first >= 0
    and (every i in first..after.held.size {
      after.held[i].end == after.now - (after.held.size - 1 - i)
    })
    and (after.held.size <= first or not after.is_excused())
    and (not was_read
      or (earlier.stage == after.stage
        and earlier.visit_start == after.visit_start
        and earlier.visit_held() >= floor
        and earlier.held.size <= after.held.size))
}

proof fn visits_are_unbroken(lead: Lead, floors: Floors, n: Int) {
  require lead.is_in_order() and floors.are_positive() and n >= 0
  claim lead.is_unbroken(n, floors)

  step_at_once(lead, n)
  if n > 0 { visits_are_unbroken(lead, floors, n - 1) }
}

proof fn visit_is_in_its_stage(lead: Lead, n: Int) {
  require lead.is_in_order() and n >= 0

  spec at = lead.at(n)
  claim every i, minute in at.held {
    minute.end <= at.now - (at.held.size - 1 - i)
      and (i < at.visit_start or minute.stage == at.stage)
  }

  if n > 0 {
    visit_is_in_its_stage(lead, n - 1)
    step_at_once(lead, n - 1)
  }
}

// Counting back from the first reading that reaches a deadline gives its last allowed minute, and
// counting back from a later one never gives an earlier minute.
internal proof fn readings_reach(lead: Lead, floors: Floors, n: Int, deadline: Int) {
  require lead.is_in_order() and floors.are_positive() and n >= 0

  spec after = lead.at(n + 1)
  spec earlier = lead.at(lead.last_read(n, floors) + 1)
  spec was_read = lead.last_read(n, floors) >= 0
  claim after.visit().size == after.visit_held() and (not was_read or earlier.stage == after.stage)
  claim not was_read or earlier.visit().size == earlier.visit_held() <= after.visit_held()
  claim if Int(floors.visit.get(after.stage) else 1) <= deadline <= after.visit_held() {
    last = after.visit()[deadline - 1]
    counted = after.now - (after.visit_held() - deadline)
    last.stage == after.stage
      and last.end <= counted
      and if was_read and earlier.visit_held() >= deadline {
        last == earlier.visit()[deadline - 1]
      } else {
        last.end == counted
      }
  }

  step_at_once(lead, n)
  visits_are_unbroken(lead, floors, n)
  visit_is_in_its_stage(lead, n + 1)
}

internal proof fn the_last_visit_ends(lead: Lead, floors: Floors, n: Int) {
  require lead.is_in_order() and floors.are_positive() and n >= lead.steps.size
  claim lead.last_read(n, floors) == -1

  step_at_once(lead, n)
  visits_are_unbroken(lead, floors, n)
}
