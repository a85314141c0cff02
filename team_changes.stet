// Adds the teams' own deadlines to a batch's comparison.

part of comparison

// `self` is the batch's comparison of the other deadlines.
internal fn Comparison.with_team_deadlines(
  take self,
  batch: Batch,
  setting: Setting,
  current: Limits,
  proposed: Limits,
) -> Comparison {
  // A clock that misses just one of two deadlines misses the stricter, so one run serves both sets.
  strictest = current.teams.stricter(proposed.teams)
  if strictest.is_empty() { return self }

  for overrun in find_team_overruns(batch, setting, strictest) {
    team = Int(setting.clocks.holder(overrun.stage))
    before = current.teams.deadline(team, overrun.kind is :turn(_))
    after = proposed.teams.deadline(team, overrun.kind is :turn(_))
    @teams[team].current += Int(overrun.held > before)
    @teams[team].proposed += Int(overrun.held > after)
    if overrun.held <= before {
      @added.push(team_miss_of(overrun, after, batch.first_lead, setting))
    } else if overrun.held <= after {
      @cleared.push(team_miss_of(overrun, before, batch.first_lead, setting))
    }
  }

  @added.sort_by_int(miss => sort_key(miss, batch))
  @cleared.sort_by_int(miss => sort_key(miss, batch))
  self
}

inline fn team_miss_of(
  overrun: TeamOverrun,
  deadline: u32,
  first_lead: Size,
  setting: Setting,
) -> Miss {
  short = Overrun {
    due: overrun.due,
    minutes_late: overrun.held - deadline,
    lead: overrun.lead,
    stage: overrun.stage,
  }

  miss_of(short, overrun.kind, first_lead, setting)
}

// Orders a batch's misses by lead, then by kind, and then by due time. A calendar's minutes fit in
// 32 bits.
inline fn sort_key(miss: Miss, batch: Batch) -> Int {
  kind = match miss.kind {
    :visit(_) => 0
    :turn(_) => 1
    :total => 2
    :overall => 3
  }

  (((miss.lead - batch.first_lead) * 4 + kind) << 32) + (miss.due - batch.start) / 1m
}
