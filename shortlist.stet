// The clocks of a batch that ran long enough to miss a deadline.
//
// Deadlines don't change how a clock runs, so one replay serves any number of them. Most clocks
// stop too soon to matter, and only those that reached a *floor* are kept. A shortlist has all
// that's needed to judge deadlines that are at least as long as its floors.

import masks
import cpu/simd512
import ./batch { Batch, block_size, each_bit, lane_count, no_stage }
import ./clocks { Trace, pause_mark, stage_bits, stint_mark, visit_mark }
import ./deadlines { Limits }
import ./rules { StageId, max_stages }

// Each part is in order of lead, and then of time.
internal data Shortlist { visits: Visits, leads: LongLeads, stints: Stints }

// A visit's clock is read as the visit ends, and at each pause once it has reached its floor. So
// it runs without a break from a deadline to the next reading. A pause's `stage` has `pause_mark`
// added, which no deadline matches.
internal data Visits { held: List<u32>, stage: List<u8>, details: List<VisitDetail> }

// `now` is the calendar's count of working minutes.
internal data VisitDetail { entered: Moment = Moment.epoch(), now: u32 = 0, lead: u16 = 0 }

// The team of `last_stage` held every minute of the overall clock after `last_handoff`.
internal data LongLeads {
  held: List<u32>,
  last_handoff: List<u32>,
  last_stage: List<u8>,
  details: List<LeadDetail>,
}

internal data LeadDetail { lead: u16 = 0, first_stint: u32 = 0 }

// A stint is the minutes for which a lead was held between two events. `held` is the overall clock
// at its end.
internal data Stints { held: List<u32>, details: List<StintDetail> }

internal data StintDetail { now: u32 = 0, stage: StageId = StageId(0) }

// Where a lead's next visit and stint go.
data Places { visit: u32 = 0, stint: u32 = 0 }

internal simd fn Shortlist.new(batch: Batch, trace: Trace) -> Shortlist {
  simd512.enable()
  var places = List.filled(trace.outcomes.size, Places {}), end = Places {}, lead_count: Size = 0
  for lead, outcome in trace.outcomes {
    places[lead] = end
    end.visit += outcome.visit_marks
    end.stint += outcome.stint_marks
    lead_count += Int(outcome.stint_marks > 0)
  }

  padded = (lead_count + 1).round_up(block_size)
  var leads = LongLeads {
    held: List.filled(padded, 0),
    last_handoff: List.filled(padded, 0),
    last_stage: List.filled(padded, 0),
    details: List.filled(padded, LeadDetail {}),
  }

  // Every lead is written, to save a branch, and the next overwrites one that isn't wanted.
  var next: Size = 0
  for lead, outcome in trace.outcomes {
    leads.held[next] = outcome.held
    leads.last_handoff[next] = outcome.last_handoff
    leads.last_stage[next] = outcome.last_stage
    leads.details[next] = LeadDetail { lead: u16(lead), first_stint: places[lead].stint }
    next += Int(outcome.stint_marks > 0)
  }

  leads.held[next] = 0

  var visits = Visits {
    held: List.filled(Int(end.visit).round_up(block_size), 0),
    stage: List.filled(Int(end.visit).round_up(block_size), 0),
    details: List.filled(end.visit, VisitDetail {}),
  }

  each_marked(trace.marks, visit_mark, slot => {
    lead = trace.lead[slot]
    place = places[lead].visit
    places[lead].visit += 1
    visits.held[place] = trace.visit_held[slot]
    visits.stage[place] = trace.marks[slot] & (stage_bits | pause_mark)
    entered = batch.time_at(trace.entry_slot[slot])
    visits.details[place] = VisitDetail { entered, now: trace.now[slot], lead }
  })

  var stints = Stints {
    held: List.filled(Int(end.stint) + lane_count, 0),
    details: List.filled(end.stint, StintDetail {}),
  }

  each_marked(trace.marks, stint_mark, slot => {
    lead = trace.lead[slot]
    place = places[lead].stint
    places[lead].stint += 1
    stints.held[place] = trace.held[slot]
    stints.details[place] = StintDetail {
      now: trace.now[slot],
      stage: StageId(trace.marks[slot] & stage_bits),
    }
  })

  Shortlist { visits, leads, stints }
}

inline fn each_marked(marks: [u8], mark: u8, visit: fn(Size)) {
  for start in 0..marks.size by block_size {
    block = marks[start..start + block_size]
    each_bit(masks.bitmask_x64(k => (block[k] & mark) != 0), k => visit(start + k))
  }
}

// With these, a shortlist has every clock that ran at all.
internal const lowest_floors = Limits { visit: [1; max_stages], overall: 1 }

// Given a sample's shortlist with the lowest floors, picks floors that keep the longest quarter of
// each stage's visits, and the longer half of the leads. They only affect speed and memory.
internal fn Shortlist.choose_floors(self) -> Limits {
  var by_stage = List.filled(max_stages, List<u32>())
  for i in 0..@visits.details.size {
    if @visits.stage[i] < no_stage { by_stage[@visits.stage[i]].push(@visits.held[i]) }
  }

  var floors = Limits { overall: percentile(@leads.held.filter(held => held > 0), 50) }
  for stage in 0..max_stages { floors.visit[stage] = percentile(by_stage[stage], 75) }
  floors
}

fn percentile(clocks: [u32], percent: Int) -> u32 {
  if clocks.is_empty() { 1 } else { clocks.sorted()[clocks.size * percent / 100] }
}
