// The clocks of a batch that ran long enough to miss a deadline.
//
// Deadlines don't change how a clock runs, so one replay serves any number of them. Most clocks
// stop too soon to matter, and only those that reached a *floor* are kept. A shortlist has all
// that's needed to judge deadlines that are at least as long as its floors.

import masks { Lane16 }
import ./batch { Batch, Group, lane_count }
import ./rows { block_size, each_bit, each_lane_where }
import ./buckets { Buckets, Scale }
import ./clocks { ClockTables, Trace, pause_mark, stage_bits, stint_mark, visit_mark }
import ./deadlines { Limits, unlimited }
import ./rules { StageId, TeamId, max_stages }

// Floors, and the scales that a shortlist with them is sorted by.
internal type Floors {
  internal readonly limits: Limits,
  internal readonly by_stage: Scale,
  internal readonly by_team: Scale,
  internal readonly by_handoff: Scale,
}
  claim @limits.allow_a_minute()

internal fn Floors.new(limits: Limits, tables: ClockTables) -> Floors {
  require limits.overall >= 1 and limits.visit.all(floor => floor >= 1)
  claim result.limits == limits

  visits =
    List.filled_by(max_stages, i => if tables.is_open(i) { limits.visit[i] } else { unlimited })
  Floors {
    limits,
    by_stage: Scale.new(visits, tables.end_minute),
    by_team: Scale.new(List.filled(tables.team_count, limits.overall), tables.end_minute),
    by_handoff: Scale.new([limits.overall], tables.end_minute),
  }
}

internal data Shortlist {
  first_lead: Size,
  rank_count: Size,
  // These are sorted by stage, and by how long the visit was.
  visits: List<Reading>,
  visit_buckets: Buckets,
  // These are sorted by their last team, and by their overall clock.
  leads: List<LongLead>,
  lead_buckets: Buckets,
  // Those that changed teams after reaching the floor are here too, sorted by when they last did.
  handed_on: List<LongLead>,
  handoff_buckets: Buckets,
  stints: Stints,
}

// A visit's clock is read as the visit ends, and at each pause once it has reached its floor. So it
// runs without a break from a deadline to the next reading. A visit's readings are kept together.
internal data Reading {
  entered: Moment = Moment.epoch(),
  held: u32 = 0,
  // The calendar's count of working minutes.
  now: u32 = 0,
  // Ranks number a batch's readings and leads in the order that a Report would list their misses.
  rank: u32 = 0,
  lead: u16 = 0,
  is_end: Bool = false,
}

internal data LongLead {
  held: u32 = 0,
  first_stint: u32 = 0,
  rank: u32 = 0,
  lead: u16 = 0,
  last_team: TeamId = TeamId(0),
}

// A stint is the minutes for which a lead was held between two events. `held` is the overall clock
// at its end.
internal data Stints { held: List<u32>, details: List<StintDetail> }

internal data StintDetail { now: u32 = 0, stage: StageId = StageId(0) }

data DraftReading { entered: Moment, held: u32, now: u32, lead: u16, marks: u8 }
data DraftLead { lead: LongLead, last_handoff: u32 }

// A shortlist that's still in the order of the batch's groups.
internal type Draft {
  visits: List<DraftReading> = [],
  leads: List<DraftLead> = [],
  stints: Stints = Stints { held: [], details: [] },
}

// The lists start with room for a usual share of the batch.
internal fn Draft.new(batch: Batch) -> Draft {
  var draft = Draft {}
  draft.visits.reserve(batch.slot_count / 4)
  draft.leads.reserve(batch.lead_count)
  draft.stints.held.reserve(batch.slot_count / 4)
  draft.stints.details.reserve(batch.slot_count / 4)
  draft
}

internal simd fn Draft.add(edit self, batch: Batch, group: Group, trace: Trace) {
  each_marked(trace, group, visit_mark, (slot, lane) => {
    @visits.push(DraftReading {
      entered: batch.time_at(group.first_slot + trace.entry_slot[slot]),
      held: trace.visit_held[slot],
      now: trace.now[slot],
      lead: group.leads[lane],
      marks: trace.marks[slot],
    })
  })

  var places = [u32(0); lane_count], end = u32(@stints.held.size)
  each_lane_where(
    k => trace.overall.stint_count[k] > 0,
    k => {
      lead = LongLead {
        held: trace.total_held[k],
        first_stint: end,
        lead: group.leads[k],
        last_team: TeamId(u8(trace.overall.last_team[k])),
      }

      @leads.push(DraftLead { lead, last_handoff: trace.overall.last_handoff[k] })
      places[k] = end
      end += trace.overall.stint_count[k]
    },
  )

  @stints.held.grow_to(end, 0)
  @stints.details.grow_to(end, StintDetail {})
  edit held = @stints.held[..end]
  edit details = @stints.details[..end]
  each_marked(trace, group, stint_mark, (slot, lane) => {
    place = places[lane]
    held[place] = trace.held[slot]
    details[place] = StintDetail {
      now: trace.now[slot],
      stage: StageId(trace.marks[slot] & stage_bits),
    }

    places[lane] = place + 1
  })
}

inline fn each_marked(trace: Trace, group: Group, mark: u8, visit: fn(Size, Lane16)) {
  for start in 0..Int(group.slot_count) by block_size {
    block = trace.marks[start..start + block_size]

    // Past the group's end, there are marks from earlier groups.
    inside = u64.max_value() >> max(0, start + block_size - group.slot_count)
    each_bit(inside & masks.bitmask_x64(k => (block[k] & mark) != 0), k => {
      visit(start + k, trace.lane[start + k])
    })
  }
}

internal fn Draft.finish(take self, batch: Batch, floors: Floors) -> Shortlist {
  // A counting sort brings each lead's readings together, and leaves where they end in `ends`.
  var ends = List.filled(batch.lead_count, u32(0)), taken: u32 = 0
  for reading in @visits { ends[reading.lead] += 1 }
  for edit end in ends { (end, taken) = (taken, taken + end) }

  var order = List.filled(@visits.size, u32(0))
  for i, reading in @visits {
    order[ends[reading.lead]] = u32(i)
    ends[reading.lead] += 1
  }

  (leads, lead_buckets) = sort_leads(@leads, ends, floors.by_team, draft => {
    floors.by_team.bucket(Int(draft.lead.last_team), draft.lead.held)
  })

  moved = @leads.filter(draft => draft.last_handoff >= floors.limits.overall)
  (handed_on, handoff_buckets) = sort_leads(moved, ends, floors.by_handoff, draft => {
    floors.by_handoff.bucket(0, draft.last_handoff)
  })

  (visits, visit_buckets) = sort_visits(@visits, order, floors.by_stage)

  // A whole vector can then be loaded from any stint.
  var stints = take @stints
  stints.held.grow_by(lane_count, 0)
  stints.held.shrink_to_fit()
  stints.details.shrink_to_fit()
  Shortlist {
    first_lead: batch.first_lead,
    rank_count: order.size + batch.lead_count,
    visits,
    visit_buckets,
    leads,
    lead_buckets,
    handed_on,
    handoff_buckets,
    stints,
  }
}

inline fn sort_leads(
  drafts: [DraftLead],
  reading_ends: [u32],
  scale: Scale,
  bucket_of: fn(DraftLead) -> Int,
) -> (List<LongLead>, Buckets) {
  var leads = List.filled(drafts.size, LongLead {}), buckets = Buckets.new(scale)
  for draft in drafts { buckets.count(bucket_of(draft), true) }

  buckets.lay_out(scale)
  for draft in reverse drafts {
    leads[buckets.place(bucket_of(draft))] = LongLead {
      ..draft.lead,
      rank: reading_ends[draft.lead.lead] + draft.lead.lead,
    }
  }

  (leads, buckets)
}

// `order` lists the drafts by lead, and then by time.
fn sort_visits(drafts: [DraftReading], order: [u32], scale: Scale) -> (List<Reading>, Buckets) {
  // Going backward, a visit's end comes just before its pauses, which join it in its bucket.
  var buckets = Buckets.new(scale), bucket_of = List.filled(order.size, u16(0)), bucket: u16 = 0
  for i in reverse 0..order.size {
    draft = drafts[order[i]]
    own = u16(scale.bucket(draft.marks & stage_bits, draft.held))
    bucket = if draft.is_end() { own } else { bucket }
    bucket_of[i] = bucket
    buckets.count(bucket, draft.is_end())
  }

  buckets.lay_out(scale)
  var visits = List.filled(order.size, Reading {})
  for i in reverse 0..order.size {
    draft = drafts[order[i]]
    visits[buckets.place(bucket_of[i])] = Reading {
      entered: draft.entered,
      held: draft.held,
      now: draft.now,
      rank: u32(i + draft.lead),
      lead: draft.lead,
      is_end: draft.is_end(),
    }
  }

  (visits, buckets)
}

inline fn DraftReading.is_end(self) -> Bool { (@marks & pause_mark) == 0 }
