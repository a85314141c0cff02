// Adds the teams' own deadlines to a batch's comparison.

part of comparison

// `self` is the batch's comparison of the other deadlines. `strictest` has, of each pair of team
// deadlines, the one with the shorter cutoff.
internal fn Comparison.with_team_deadlines(
  take self,
  batch: Batch,
  strictest: TeamLimits,
  setting: Setting,
  current: Limits,
  proposed: Limits,
  plain: ProofOnly<List<Lead>>,
) -> Comparison {
  spec first = batch.first_lead
  spec end = batch.first_lead + batch.leads.size
  spec before = current.without_teams()
  spec after = proposed.without_teams()
  proved require is_packed(batch, setting) and is_batch_of(batch, plain, setting)
  proved require every lead in plain { lead.is_in_order() }
  proved require current.teams.allow_a_minute() and proposed.teams.allow_a_minute()
  proved require strictest.have_shorter_cutoffs(current, proposed)
  proved require is_comparison(self, plain, first, end, before, after, setting.calendar)
  claim is_comparison(result, plain, first, end, current, proposed, setting.calendar)

  overruns = find_team_overruns(batch, setting, strictest)
  for overrun in overruns {
    edit row = @teams[Int(setting.clocks.holder(overrun.stage))]
    row.current += Int(overrun.held > cutoff_of(overrun, current, setting))
    row.proposed += Int(overrun.held > cutoff_of(overrun, proposed, setting))
  }

  add_team_misses(edit @added, overruns, proposed, current, batch, setting)
  add_team_misses(edit @cleared, overruns, current, proposed, batch, setting)
  spec added = Question { missed: proposed, met: current, calendar: setting.calendar }
  spec cleared = Question { ..added, missed: current, met: proposed }
  proof teams_are_answered(added, old @added, @added, overruns, strictest, batch, plain, setting)
  proof teams_are_answered(
    cleared,
    old @cleared,
    @cleared,
    overruns,
    strictest,
    batch,
    plain,
    setting,
  )
  self
}

// Adds what only the `missed` deadlines count as a miss, and puts the list in a report's order.
fn add_team_misses(
  edit misses: List<Miss>,
  overruns: [TeamOverrun],
  missed: Limits,
  met: Limits,
  batch: Batch,
  setting: Setting,
) {
  claim are_merged(old misses, misses, overruns, missed, met, batch.first_lead, setting)

  for i, overrun in overruns {
    invariant are_merged(old misses, misses, overruns[..i], missed, met, batch.first_lead, setting)

    if overrun.held > cutoff_of(overrun, met, setting) { continue }
    if overrun.held <= cutoff_of(overrun, missed, setting) { continue }

    minutes_late = overrun.held - deadline_of(overrun, missed, setting)
    short = Overrun { due: overrun.due, minutes_late, lead: overrun.lead, stage: overrun.stage }
    misses.push(miss_of(short, overrun.kind, batch.first_lead, setting))
  }

  misses.sort_by_int(miss => sort_key(miss, batch))
}

inline fn deadline_of(overrun: TeamOverrun, limits: Limits, setting: Setting) -> u32 {
  claim result == allowed_minutes(overrun, limits, setting)

  team = Int(setting.clocks.holder(overrun.stage))
  if overrun.kind is :turn(_) { limits.teams.turn[team] } else { limits.teams.total[team] }
}

inline fn cutoff_of(overrun: TeamOverrun, limits: Limits, setting: Setting) -> u32 {
  team = Int(setting.clocks.holder(overrun.stage))
  if overrun.kind is :turn(_) { limits.turn_cutoff(team) } else { limits.total_cutoff(team) }
}

// Orders a batch's misses by lead, then by kind, and then by due time. A calendar's minutes fit in
// 32 bits.
inline fn sort_key(miss: Miss, batch: Batch) -> Int {
  kind = match miss.kind {
    :visit(_) => 0
    :turn(_) => 1
    :total => 2
    :overall => 3
  }

  (((miss.lead - batch.first_lead) * 4 + kind) << 32) + (miss.due - batch.start) / 1m
}
