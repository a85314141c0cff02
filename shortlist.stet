// The clocks of a batch that ran long enough to miss a deadline.
//
// Deadlines don't change how a clock runs, so one replay serves any number of them. Most clocks
// stop too soon to matter, and only those that reached a *floor* are kept. A shortlist has all
// that's needed to judge deadlines that are at least as long as its floors.

part drafting, sorting, proofs/long_leads, proofs/visits

import masks { Lane16 }
import ./batch { Batch, Group, lane_count, max_batch_size }
import ./rows { block_size }
import ./buckets { Buckets, Scale, Span, all_are_placed, buckets_rise }
import ./clocks { ClockTables, Trace, pause_mark, stage_bits, stint_mark, visit_mark }
import ./deadlines { Limits, unlimited }
import ./floors { Floors }
import ./model { HeldMinute, Lead, Standing, counted_back, team_of }
import ./proofs/counting { count_at, in_order_of, place_of, source_of, start_of }
import ./ranks { rank_after }
import ./rules { StageId, TeamId, max_stages, no_team }

// The scales that a shortlist is sorted by, and the floors that they start from.
internal type Scales {
  internal readonly floors: Floors,
  internal readonly by_stage: Scale,
  internal readonly by_team: Scale,
  internal readonly by_handoff: Scale,
}
  claim @floors.are_positive()

// No deadline is under its floor, and no team has one of its own.
internal spec fn Scales.allow(self, limits: Limits) -> Bool {
  @floors.are_within(limits) and limits.teams.is_empty()
}

// No bucket serves two of these tables' open stages.
internal spec fn Scales.fit(self, tables: ClockTables) -> Bool {
  every stage in 0..max_stages {
    every earlier in 0..stage {
      team_of(tables, stage) == no_team
        or @by_stage.bucket(earlier, unlimited) < @by_stage.bucket(stage, @floors.visit[stage])
    }
  }
}

internal fn Scales.new(floors: Floors, tables: ClockTables) -> Scales {
  require floors.overall >= 1 and floors.visit.all(floor => floor >= 1)
  claim result.floors == floors and result.fit(tables)

  visits =
    List.filled_by(max_stages, i => if tables.is_open(i) { floors.visit[i] } else { unlimited })
  Scales {
    floors,
    by_stage: Scale.new(visits, tables.end_minute),
    by_team: Scale.new(List.filled(tables.team_count, floors.overall), tables.end_minute),
    by_handoff: Scale.new([floors.overall], tables.end_minute),
  }
}

internal data Shortlist {
  first_lead: Size,
  rank_count: Size,
  // These are sorted by stage, and by how long the visit was.
  visits: List<Reading>,
  visit_buckets: Buckets,
  // These are sorted by their last team, and by their overall clock.
  leads: List<LongLead>,
  lead_buckets: Buckets,
  // Those that changed teams after reaching the floor are here too, sorted by when they last did.
  handed_on: List<LongLead>,
  handoff_buckets: Buckets,
  stints: Stints,
  // The plain replay of each of the batch's leads.
  plain: ProofOnly<List<Lead>>,
}

// The shortlist is true to its leads' plain replays, and has every clock that reached its floor.
internal spec fn Shortlist.is_sound(self, scales: Scales, tables: ClockTables) -> Bool {
  scales.fit(tables)
    and @plain.size <= max_batch_size
    and @has_long_leads(scales)
    and are_sorted_visits(@visits, @visit_buckets, @plain, scales)
    and every lead in @plain { identical(lead.tables, tables) }
}

// A visit's clock is read as the visit ends, and at each pause once it has reached its floor. So it
// runs without a break from a deadline to the next reading. A visit's readings are kept together.
internal data Reading {
  entered: Moment = Moment.epoch(),
  held: u32 = 0,
  // The calendar's count of working minutes.
  now: u32 = 0,
  // Where a report would list its miss among the batch's, as ranks.stet explains.
  rank: u32 = 0,
  lead: u16 = 0,
  is_end: Bool = false,
  // The lead's last step before the reading.
  step: ProofOnly<Int> = proof_only(0),
  // The bucket for its stage, and for its whole visit's length.
  bucket: ProofOnly<Int> = proof_only(0),
}

internal data LongLead {
  held: u32 = 0,
  first_stint: u32 = 0,
  rank: u32 = 0,
  lead: u16 = 0,
  last_team: TeamId = TeamId(0),
}

// A stint is the minutes for which a lead was held between two events. `held` is the overall clock
// at its end.
internal data Stints { held: List<u32>, details: List<StintDetail> }

internal data StintDetail { now: u32 = 0, stage: StageId = StageId(0) }
