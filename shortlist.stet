// The clocks of a batch that ran long enough to miss a deadline.
//
// Deadlines don't change how a clock runs, so one replay serves any number of them. Most clocks
// stop too soon to matter, and only those that reached a *floor* are kept. A shortlist has all
// that's needed to judge deadlines that are at least as long as its floors.

import masks { Lane16 }
import cpu/simd512
import ./batch {
  Batch, Group, block_size, each_bit, each_lane_where, lane_count, no_stage, sort_by_lead,
}
import ./clocks { Trace, pause_mark, stage_bits, stint_mark, visit_mark }
import ./deadlines { Limits }
import ./rules { StageId, max_stages }

// Visits and leads are in order of lead. A lead's visits are in order of time, and so are its
// stints.
internal data Shortlist { visits: Visits, leads: LongLeads, stints: Stints }

// A visit's clock is read as the visit ends, and at each pause once it has reached its floor. So
// it runs without a break from a deadline to the next reading. A pause's `stage` has `pause_mark`
// added, which no deadline matches.
internal data Visits { held: List<u32>, stage: List<u8>, details: List<VisitDetail> }

// `now` is the calendar's count of working minutes.
internal data VisitDetail { entered: Moment = Moment.epoch(), now: u32 = 0, lead: u16 = 0 }

// The team of `last_stage` held every minute of the overall clock after `last_handoff`.
internal data LongLeads {
  held: List<u32>,
  last_handoff: List<u32>,
  last_stage: List<u8>,
  details: List<LeadDetail>,
}

internal data LeadDetail { lead: u16 = 0, first_stint: u32 = 0 }

// A stint is the minutes for which a lead was held between two events. `held` is the overall clock
// at its end.
internal data Stints { held: List<u32>, details: List<StintDetail> }

internal data StintDetail { now: u32 = 0, stage: StageId = StageId(0) }

data Visit { held: u32 = 0, stage: u8 = 0, entry_slot: u32 = 0, now: u32 = 0, lead: u16 = 0 }
data LongLead { held: u32, last_handoff: u32, last_stage: u8, detail: LeadDetail }

// A shortlist that's still in the order of the batch's groups.
internal type Draft {
  visits: List<Visit> = [],
  leads: List<LongLead> = [],
  stints: Stints = Stints { held: [], details: [] },
}

internal fn Draft.new() -> Draft { Draft {} }

internal simd fn Draft.add(edit self, group: Group, trace: Trace) {
  simd512.enable()
  each_marked(trace, group, visit_mark, (slot, lane) => {
    @visits.push(Visit {
      held: trace.visit_held[slot],
      stage: trace.marks[slot] & (stage_bits | pause_mark),
      entry_slot: u32(group.first_slot + trace.entry_slot[slot]),
      now: trace.now[slot],
      lead: group.leads[lane],
    })
  })

  var places = [u32(0); lane_count], end = u32(@stints.held.size)
  each_lane_where(
    k => trace.stint_count[k] > 0,
    k => {
      @leads.push(LongLead {
        held: trace.total_held[k],
        last_handoff: trace.last_handoff[k],
        last_stage: u8(trace.last_stage[k]),
        detail: LeadDetail { lead: group.leads[k], first_stint: end },
      })

      places[k] = end
      end += trace.stint_count[k]
    },
  )

  @stints.held.grow_to(end, 0)
  @stints.details.grow_to(end, StintDetail {})
  edit held = @stints.held[..end]
  edit details = @stints.details[..end]
  each_marked(trace, group, stint_mark, (slot, lane) => {
    place = places[lane]
    held[place] = trace.held[slot]
    details[place] = StintDetail {
      now: trace.now[slot],
      stage: StageId(trace.marks[slot] & stage_bits),
    }

    places[lane] = place + 1
  })
}

inline fn each_marked(trace: Trace, group: Group, mark: u8, visit: fn(Size, Lane16)) {
  for start in 0..group.slot_count by block_size {
    block = trace.marks[start..start + block_size]

    // Past the group's end, there are marks from earlier groups.
    inside = u64.max_value() >> max(0, start + block_size - group.slot_count)
    each_bit(inside & masks.bitmask_x64(k => (block[k] & mark) != 0), k => {
      visit(start + k, trace.lane[start + k])
    })
  }
}

internal fn Draft.finish(take self, batch: Batch) -> Shortlist {
  size = @visits.size.round_up(block_size)
  var held = List.filled(size, u32(0)), stage = List.filled(size, u8(0))
  var details = List.filled(@visits.size, VisitDetail {})
  sort_by_lead(
    @visits,
    batch.lead_count,
    visit => visit.lead,
    (place, visit) => {
      held[place] = visit.held
      stage[place] = visit.stage
      details[place] = VisitDetail {
        entered: batch.time_at(visit.entry_slot),
        now: visit.now,
        lead: visit.lead,
      }
    },
  )

  leads = columns_of(@leads, batch.lead_count)

  // A whole vector can then be loaded from any stint.
  var stints = take @stints
  stints.held.grow_by(lane_count, 0)
  stints.held.shrink_to_fit()
  stints.details.shrink_to_fit()
  Shortlist { visits: Visits { held, stage, details }, leads, stints }
}

fn columns_of(leads: [LongLead], lead_count: Size) -> LongLeads {
  size = leads.size.round_up(block_size)
  var held = List.filled(size, u32(0)), last_handoff = List.filled(size, u32(0))
  var last_stage = List.filled(size, u8(0)), details = List.filled(size, LeadDetail {})
  sort_by_lead(
    leads,
    lead_count,
    lead => lead.detail.lead,
    (place, lead) => {
      held[place] = lead.held
      last_handoff[place] = lead.last_handoff
      last_stage[place] = lead.last_stage
      details[place] = lead.detail
    },
  )

  LongLeads { held, last_handoff, last_stage, details }
}

// With these, a shortlist has every clock that ran at all.
internal const lowest_floors = Limits { visit: [1; max_stages], overall: 1 }

// Given a sample's shortlist with the lowest floors, picks floors that keep the longest quarter of
// each stage's visits, and the longer half of the leads. They only affect speed and memory.
internal fn Shortlist.choose_floors(self) -> Limits {
  var by_stage = List.filled(max_stages, List<u32>())
  for i in 0..@visits.details.size {
    if @visits.stage[i] < no_stage { by_stage[@visits.stage[i]].push(@visits.held[i]) }
  }

  var floors = Limits { overall: percentile(@leads.held.filter(held => held > 0), 50) }
  for stage in 0..max_stages { floors.visit[stage] = percentile(by_stage[stage], 75) }
  floors
}

fn percentile(clocks: [u32], percent: Int) -> u32 {
  if clocks.is_empty() { 1 } else { clocks.sorted()[clocks.size * percent / 100] }
}
