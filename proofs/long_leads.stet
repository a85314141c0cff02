// What a shortlist has to hold for overall deadlines to be judged from it.

part of shortlist

// The first of the stints from `first` on that reaches the deadline gives its last allowed minute.
internal spec fn Stints.reach(self, first: Int, held: [HeldMinute], deadline: Int) -> Bool {
  first >= 0 and 1 <= deadline <= held.size and any j in first..min(@held.size, @details.size) {
    @held[j] >= deadline
      and (every i in first..j { @held[i] < deadline })
      and held[deadline - 1]
        == counted_back(@held[j], @details[j].now, Int(@details[j].stage), deadline)
  }
}

spec fn Stints.extend(self, before: Stints) -> Bool {
  before.held.is_prefix_of(@held) and before.details.is_prefix_of(@details)
}

internal spec fn LongLead.is_of(self, plain: Lead, stints: Stints, floor: Int) -> Bool {
  held = plain.end().held
  @held == held.size
    and every deadline in floor..=held.size { stints.reach(@first_stint, held, deadline) }
}

// The lead's last team held every minute after this many.
internal spec fn LongLead.is_kept_after(self, plain: Lead, minutes: Int) -> Bool {
  held = plain.end().held
  0 <= minutes < held.size
    and every i in minutes..held.size { team_of(plain.tables, held[i].stage) == Int(@last_team) }
}

internal spec fn Shortlist.describes(self, long: LongLead, floor: Int) -> Bool {
  @plain.get(long.lead) is some(lead) and long.is_of(lead, @stints, floor)
}

internal spec fn Shortlist.has_long_leads(self, scales: Scales) -> Bool {
  floor = scales.floors.overall
  (every long in @leads { @describes(long, floor) })
    and (every long in @handed_on { @describes(long, floor) })
    and every position, lead in @plain {
      lead.end().held.size < floor or any place, long in @leads {
        long.lead == position
          and long.is_kept_after(lead, long.held - 1)
          and @lead_buckets.hold(place, scales.by_team.bucket(Int(long.last_team), long.held))
      }
    }
}

spec fn LongLead.is_copy_of(self, draft: DraftLead) -> Bool {
  self == LongLead { ..draft.lead, rank: @rank }
}

spec fn are_sorted_leads(
  leads: [LongLead],
  buckets: Buckets,
  drafts: [DraftLead],
  keys: [Int],
) -> Bool {
  keys.size == drafts.size
    and (every long in leads {
      any draft in drafts { long.is_copy_of(draft) }
    })
    and every i, draft in drafts {
      any place, long in leads { long.is_copy_of(draft) and buckets.hold(place, keys[i]) }
    }
}

spec fn DraftLead.is_from(
  self,
  group: Group,
  trace: Trace,
  firsts: [u32; lane_count],
  k: Int,
) -> Bool {
  0 <= k < lane_count
    and @lead.lead == group.leads[k]
    and @lead.held == trace.total_held[k]
    and @lead.first_stint == firsts[k]
    and Int(@lead.last_team) == trace.overall.last_team[k]
    and @last_handoff == trace.overall.last_handoff[k]
}

spec fn DraftLead.is_of(self, plain: Lead, stints: Stints, floor: Int) -> Bool {
  @lead.is_of(plain, stints, floor) and @lead.is_kept_after(plain, @last_handoff)
}

spec fn are_long_leads(drafts: [DraftLead], plain: [Lead], stints: Stints, floor: Int) -> Bool {
  every draft in drafts {
    plain.get(draft.lead.lead) is some(lead) and draft.is_of(lead, stints, floor)
  }
}

proof fn long_leads_stay(
  drafts: [DraftLead],
  plain: [Lead],
  before: Stints,
  after: Stints,
  floor: Int,
) {
  require are_long_leads(drafts, plain, before, floor) and after.extend(before)
  claim are_long_leads(drafts, plain, after, floor)
}

spec fn lists_lead(drafts: [DraftLead], position: Int, lead: Lead, floor: Int) -> Bool {
  lead.end().held.size < floor or any draft in drafts { draft.lead.lead == position }
}

// The stints from `first` on begin with the lead's first `count`.
spec fn Stints.begin_with(self, first: Int, lead: Lead, floors: Floors, count: Int) -> Bool {
  steps = lead.stints(floors, lead.steps.size)
  first >= 0
    and 0 <= count <= steps.size
    and first + count <= min(@held.size, @details.size)
    and every j in first..first + count {
      after = lead.at(steps[j - first] + 1)
      @held[j] == after.held.size
        and @details[j].now == after.now
        and Int(@details[j].stage) == after.stage
    }
}

proof fn all_stints_reach(stints: Stints, first: Int, lead: Lead, floors: Floors) {
  spec steps = lead.stints(floors, lead.steps.size)

  require lead.is_in_order()
    and floors.overall >= 1
    and stints.begin_with(first, lead, floors, steps.size)

  claim every deadline in Int(floors.overall)..=lead.end().held.size {
    stints.reach(first, lead.end().held, deadline)
  } by {
    model.stints_reach(lead, floors, lead.steps.size, deadline)
  }
}

// The group's lanes have these leads, and no two have the same one.
internal spec fn are_lanes(lanes: [Lead], group: Group, plain: [Lead]) -> Bool {
  lanes.size <= lane_count and every k, lead in lanes {
    group.leads[k] < plain.size
      and identical(plain[group.leads[k]], lead)
      and every other in 0..k { group.leads[other] != group.leads[k] }
  }
}

// Where a lane's stints begin, after those of the lanes before it.
spec fn first_stint(counts: [u32], lane: Int) -> Int {
  claim result >= 0

  if 0 < lane <= counts.size { first_stint(counts, lane - 1) + counts[lane - 1] } else { 0 }
}

proof fn lanes_are_apart(counts: [u32], lane: Int, later: Int) {
  about first_stint(counts, lane), first_stint(counts, later)
  claim if 0 <= lane < later <= counts.size {
    first_stint(counts, lane) + counts[lane] <= first_stint(counts, later)
  }

  decreases later

  if 0 <= lane < later - 1 { lanes_are_apart(counts, lane, later - 1) }
}

spec fn stints_before(trace: Trace, lead: Lead, floors: Floors, lane: Int, slot: Int) -> Int {
  lead.stints(floors, trace.steps_before(lane, slot)).size
}

// The next marked slot has its lane's next stint.
proof fn next_stint(
  trace: Trace,
  leads: [Lead],
  slot_count: Int,
  floors: Floors,
  k: Int,
  from: Int,
  slot: Int,
) {
  require trace.is_of(leads, slot_count, floors)
    and 0 <= from <= slot < slot_count
    and 0 <= k < leads.size
  require trace.lacks(stint_mark, from, slot) and trace.has(stint_mark, slot)

  spec lead = leads[k]
  spec entry = trace.entry(slot)
  spec steps = lead.stints(floors, lead.steps.size)
  spec done = stints_before(trace, lead, floors, k, from)
  claim stints_before(trace, lead, floors, k, slot + 1) == done + Int(entry.lane == k)
  claim if entry.lane == k {
    done < steps.size
      and entry.held == lead.at(steps[done] + 1).held.size
      and entry.now == lead.at(steps[done] + 1).now
      and (entry.marks & stage_bits) == lead.at(steps[done] + 1).stage
  }

  spec n = trace.steps_before(k, slot)
  clocks.unmarked_steps(trace, leads, slot_count, floors, k, from, slot)
  model.stints_grow(lead, floors, trace.steps_before(k, from), n)
  model.stints_grow(lead, floors, n + 1, max(n + 1, lead.steps.size))
  model.step_at_once(lead, n)
}

proof fn no_more_stints(
  trace: Trace,
  leads: [Lead],
  slot_count: Int,
  floors: Floors,
  k: Int,
  from: Int,
) {
  require trace.is_of(leads, slot_count, floors) and 0 <= from <= slot_count and 0 <= k < leads.size
  require trace.lacks(stint_mark, from, slot_count)
  claim stints_before(trace, leads[k], floors, k, from) == trace.overall.stint_count[k]

  clocks.unmarked_steps(trace, leads, slot_count, floors, k, from, slot_count)
  model.stints_grow(
    leads[k],
    floors,
    trace.steps_before(k, from),
    trace.steps_before(k, slot_count),
  )
  model.no_stint_follows_the_end(leads[k], floors, trace.steps_before(k, slot_count))
}
