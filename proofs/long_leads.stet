// What a shortlist has to hold for overall deadlines to be judged from it.

part of shortlist

// The first of the stints from `first` on that reaches the deadline gives its last allowed minute.
internal spec fn Stints.reach(self, first: Int, held: [HeldMinute], deadline: Int) -> Bool {
  first >= 0 and 1 <= deadline <= held.size and any j in first..min(@held.size, @details.size) {
    @held[j] >= deadline
      and (every i in first..j { @held[i] < deadline })
      and held[deadline - 1]
        == counted_back(@held[j], @details[j].now, Int(@details[j].stage), deadline)
  }
}

spec fn Stints.extend(self, before: Stints) -> Bool {
  before.held.is_prefix_of(@held) and before.details.is_prefix_of(@details)
}

internal spec fn LongLead.is_of(self, plain: Lead, stints: Stints, floor: Int) -> Bool {
  held = plain.end().held
  @held == held.size
    and every deadline in floor..=held.size { stints.reach(@first_stint, held, deadline) }
}

// The lead's last team held every minute after this many.
internal spec fn LongLead.is_kept_after(self, plain: Lead, minutes: u32) -> Bool {
  held = plain.end().held
  minutes < held.size and every i in Int(minutes)..held.size {
    team_of(plain.tables, held[i].stage) == Int(@last_team)
  }
}

spec fn are_long_leads(drafts: [DraftLead], plain: [Lead], stints: Stints, floor: Int) -> Bool {
  every draft in drafts {
    plain.get(draft.lead.lead) is some(lead)
      and draft.lead.is_of(lead, stints, floor)
      and draft.lead.is_kept_after(lead, draft.last_handoff)
  }
}

proof fn long_leads_stay(
  drafts: [DraftLead],
  plain: [Lead],
  before: Stints,
  after: Stints,
  floor: Int,
) {
  require are_long_leads(drafts, plain, before, floor) and after.extend(before)
  claim are_long_leads(drafts, plain, after, floor)
}

spec fn lists_lead(drafts: [DraftLead], position: Int, lead: Lead, floor: Int) -> Bool {
  lead.end().held.size < floor or any draft in drafts { draft.lead.lead == position }
}

// The stints from `first` on begin with the lead's first `count`.
spec fn Stints.begin_with(self, first: Int, lead: Lead, floors: Limits, count: Int) -> Bool {
  steps = lead.stints(floors, lead.steps.size)
  first >= 0
    and 0 <= count <= steps.size
    and first + count <= min(@held.size, @details.size)
    and every j in first..first + count {
      after = lead.at(steps[j - first] + 1)
      @held[j] == after.held.size
        and @details[j].now == after.now
        and Int(@details[j].stage) == after.stage
    }
}

proof fn all_stints_reach(stints: Stints, first: Int, lead: Lead, floors: Limits) {
  spec steps = lead.stints(floors, lead.steps.size)

  require lead.is_in_order()
    and floors.overall >= 1
    and stints.begin_with(first, lead, floors, steps.size)

  claim every deadline in Int(floors.overall)..=lead.end().held.size {
    stints.reach(first, lead.end().held, deadline)
  } by {
    model.stints_reach(lead, floors, lead.steps.size, deadline)
  }

  prove every j in 0..steps.size { stints.held[first + j] == lead.at(steps[j] + 1).held.size }
}

// The group's lanes have these leads, and no two have the same one.
spec fn are_lanes(lanes: [Lead], group: Group, plain: [Lead]) -> Bool {
  lanes.size <= lane_count and every k, lead in lanes {
    group.leads[k] < plain.size
      and identical(plain[group.leads[k]], lead)
      and every other in 0..k { group.leads[other] != group.leads[k] }
  }
}

// Where a lane's stints begin, after those of the lanes before it.
spec fn first_stint(counts: [u32], lane: Int) -> Int {
  claim result >= 0

  if 0 < lane <= counts.size { first_stint(counts, lane - 1) + counts[lane - 1] } else { 0 }
}

proof fn lanes_are_apart(counts: [u32], lane: Int, later: Int) {
  about first_stint(counts, lane), first_stint(counts, later)
  claim if 0 <= lane < later <= counts.size {
    first_stint(counts, lane) + counts[lane] <= first_stint(counts, later)
  }

  decreases later

  if 0 <= lane < later - 1 { lanes_are_apart(counts, lane, later - 1) }
}

spec fn stints_before(trace: Trace, lead: Lead, floors: Limits, lane: Int, slot: Int) -> Int {
  lead.stints(floors, trace.steps_before(lane, slot)).size
}

// The next marked slot has its lane's next stint.
proof fn next_stint(
  trace: Trace,
  leads: [Lead],
  slot_count: Int,
  floors: Limits,
  k: Int,
  from: Int,
  slot: Int,
) {
  require trace.is_of(leads, slot_count, floors)
    and 0 <= from <= slot < slot_count
    and 0 <= k < leads.size
  require trace.lacks(stint_mark, from, slot) and trace.has(stint_mark, slot)

  spec lead = leads[k]
  spec entry = trace.entry(slot)
  spec steps = lead.stints(floors, lead.steps.size)
  spec done = stints_before(trace, lead, floors, k, from)
  claim stints_before(trace, lead, floors, k, slot + 1) == done + Int(entry.lane == k)
  claim if entry.lane == k {
    done < steps.size
      and entry.held == lead.at(steps[done] + 1).held.size
      and entry.now == lead.at(steps[done] + 1).now
      and (entry.marks & stage_bits) == lead.at(steps[done] + 1).stage
  }

  spec n = trace.steps_before(k, slot)
  clocks.unmarked_steps(trace, leads, slot_count, floors, k, from, slot)
  model.stints_grow(lead, floors, trace.steps_before(k, from), n)
  model.stints_grow(lead, floors, n + 1, max(n + 1, lead.steps.size))
  model.no_stint_follows_the_end(lead, floors, max(n + 1, lead.steps.size))
  model.step_at_once(lead, n)
}

proof fn no_more_stints(
  trace: Trace,
  leads: [Lead],
  slot_count: Int,
  floors: Limits,
  k: Int,
  from: Int,
) {
  require trace.is_of(leads, slot_count, floors) and 0 <= from <= slot_count and 0 <= k < leads.size
  require trace.lacks(stint_mark, from, slot_count)
  claim stints_before(trace, leads[k], floors, k, from) == trace.overall.stint_count[k]

  clocks.unmarked_steps(trace, leads, slot_count, floors, k, from, slot_count)
  model.stints_grow(
    leads[k],
    floors,
    trace.steps_before(k, from),
    trace.steps_before(k, slot_count),
  )
  model.no_stint_follows_the_end(leads[k], floors, trace.steps_before(k, slot_count))
}
