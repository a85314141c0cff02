// Judges a batch's shortlist by two sets of deadlines, and finds where they differ.

import masks
import cpu/simd512
import ./batch { each_bit, lane_count, no_stage }
import ./clocks { ClockTables }
import ./deadlines { Limits }
import ./rules { StageId, TeamCount, max_stages }
import ./shortlist { Shortlist, Visits, block_size }

// A short form of a Miss. `lead` is a position in the batch, and `due` is in working minutes.
internal data Overrun { lead: u16, stage: StageId, due: u32, minutes_late: u32 }

internal data VisitOverrun { entered: Moment, overrun: Overrun }

// Each list is in order of lead, and then of time.
internal data Overruns { visits: List<VisitOverrun> = [], overall: List<Overrun> = [] }

internal fn Overruns.size(self) -> Size { @visits.size + @overall.size }

// `current` and `proposed` count each team's misses.
internal data Changes {
  current: [u32; max_stages] = [0; max_stages],
  proposed: [u32; max_stages] = [0; max_stages],
  added: Overruns = Overruns {},
  cleared: Overruns = Overruns {},
  reassigned: List<(Overrun, Overrun)> = [],
}

// No deadline may be under the shortlist's floors.
internal fn find_changes(
  shortlist: Shortlist,
  tables: ClockTables,
  current: Limits,
  proposed: Limits,
) -> Changes {
  var changes = Changes {}
  changes.judge_visits(shortlist.visits, tables, current, proposed)
  changes.judge_leads(shortlist, tables, current.overall, proposed.overall)
  changes
}

// Counts the misses of a block, which are given as a mask for each set of deadlines.
inline fn Changes.count(
  edit self,
  team_count: TeamCount,
  teams: [u8; block_size],
  current: u64,
  proposed: u64,
) {
  for team in 0..u8(team_count) {
    held = masks.bitmask_x64(k => teams[k] == team)
    @current[team] += u32((held & current).count_ones())
    @proposed[team] += u32((held & proposed).count_ones())
  }
}

simd fn Changes.judge_visits(
  edit self,
  visits: Visits,
  tables: ClockTables,
  current: Limits,
  proposed: Limits,
) {
  simd512.enable()
  var added = List<u32>(), cleared = List<u32>()
  added.reserve(visits.held.size)
  cleared.reserve(visits.held.size)
  for start in 0..visits.held.size by block_size {
    held = visits.held[start..start + block_size]
    stages = visits.stage[start..start + block_size]
    ended = masks.bitmask_x64(k => stages[k] < no_stage)
    before = ended & masks.bitmask_x64(k => held[k] > current.visit[Int(stages[k] & 15)])
    after = ended & masks.bitmask_x64(k => held[k] > proposed.visit[Int(stages[k] & 15)])

    var teams = [u8(0); block_size]
    for k in 0..block_size { teams[k] = tables.team[Int(stages[k] & 15)] }
    @count(tables.team_count, teams, before, after)

    each_bit(after & ~before, k => {
      visits.details.prefetch(start + k)
      added.push(u32(start + k))
    })

    each_bit(before & ~after, k => {
      visits.details.prefetch(start + k)
      cleared.push(u32(start + k))
    })
  }

  @added.visits = added.map(visit => visit_overrun(visits, visit, proposed))
  @cleared.visits = cleared.map(visit => visit_overrun(visits, visit, current))
}

inline fn visit_overrun(visits: Visits, visit: Size, limits: Limits) -> VisitOverrun {
  stage = StageId(visits.stage[visit])
  deadline = limits.visit[Int(stage)]

  // The deadline is counted back from the first reading that had reached it.
  var reading = visit
  while reading > 0
      and (visits.stage[reading - 1] >= no_stage) & (visits.held[reading - 1] >= deadline) {
    reading -= 1
  }

  detail = visits.details[reading]
  due = detail.now - (visits.held[reading] - deadline)
  minutes_late = visits.held[visit] - deadline
  VisitOverrun {
    entered: detail.entered,
    overrun: Overrun { lead: detail.lead, stage, due, minutes_late },
  }
}

simd fn Changes.judge_leads(
  edit self,
  shortlist: Shortlist,
  tables: ClockTables,
  current: u32,
  proposed: u32,
) {
  simd512.enable()
  leads = shortlist.leads
  shorter = min(current, proposed)
  longer = max(current, proposed)
  var missed_once = List<u32>(), handed_on = List<u32>()
  missed_once.reserve(leads.held.size)
  handed_on.reserve(leads.held.size)
  for start in 0..leads.held.size by block_size {
    held = leads.held[start..start + block_size]
    last_handoffs = leads.last_handoff[start..start + block_size]
    either = masks.bitmask_x64(k => held[k] > shorter)
    both = masks.bitmask_x64(k => held[k] > longer)

    // A lead that was already with its last team is that team's miss either way.
    settled = both & masks.bitmask_x64(k => last_handoffs[k] < shorter)
    var teams = [u8(0); block_size]
    teams.copy_from(leads.last_team[start..start + block_size])
    @count(tables.team_count, teams, settled, settled)

    each_bit(either & ~both, k => {
      prefetch_stints(shortlist, start + k)
      missed_once.push(u32(start + k))
    })

    each_bit(both & ~settled, k => {
      prefetch_stints(shortlist, start + k)
      handed_on.push(u32(start + k))
    })
  }

  overruns = missed_once.map(lead => overall_overrun(shortlist, lead, shorter))
  edit counts = if proposed < current { @proposed } else { @current }
  for overrun in overruns { counts[Int(tables.holder(overrun.stage))] += 1 }
  if proposed < current { @added.overall = overruns } else { @cleared.overall = overruns }

  for lead in handed_on {
    before = overall_overrun(shortlist, lead, current)
    after = overall_overrun(shortlist, lead, proposed)
    @current[Int(tables.holder(before.stage))] += 1
    @proposed[Int(tables.holder(after.stage))] += 1
    if tables.holder(before.stage) != tables.holder(after.stage) {
      @reassigned.push((before, after))
    }
  }
}

inline fn prefetch_stints(shortlist: Shortlist, lead: Size) {
  first = shortlist.leads.details[lead].first_stint
  shortlist.stints.held.prefetch(first)
  shortlist.stints.details.prefetch(first)
}

// The lead has to have missed the deadline, so one of its stints reaches it.
inline fn overall_overrun(shortlist: Shortlist, lead: Size, deadline: u32) -> Overrun {
  stints = shortlist.stints
  detail = shortlist.leads.details[lead]
  stint = first_reaching(stints.held, detail.first_stint, deadline)
  Overrun {
    lead: detail.lead,
    stage: stints.details[stint].stage,
    due: stints.details[stint].now - (stints.held[stint] - deadline),
    minutes_late: shortlist.leads.held[lead] - deadline,
  }
}

inline fn first_reaching(clocks: [u32], from: Size, deadline: u32) -> Size {
  var start = from
  loop {
    row = clocks[start..start + lane_count]
    reached = masks.bitmask_x16(k => row[k] >= deadline)
    if reached != 0 { return start + masks.first_set_bit(reached) }
    start += lane_count
  }
}
