// Takes a history through a comparison, by one of two routes.
//
// If the history's shortlists have all that the deadlines need, they're compared all at once.
// Otherwise each batch goes through the lanes again for what's missing, and is compared while it's
// still in the cache, and the batches' comparisons are then joined.

part of handoff

// What the lanes have to run again for. Each is none if it isn't needed.
data Rerun {
  // For a longer shortlist, if a deadline is under its floor.
  lower_scales: Scales?,
  // For turns and totals, of which a history keeps nothing.
  team_limits: TeamLimits?,
}

fn History.plan_rerun(self, current: Limits, proposed: Limits) -> Rerun {
  proved require current.allow_a_minute() and proposed.allow_a_minute()
  claim @is_served_by(result, current, proposed)

  needed = Floors.needed_for(current, proposed)
  is_shortlisted = @scales.floors.reach_down_to(needed)
  has_teams = not current.teams.is_empty() or not proposed.teams.is_empty()
  Rerun {
    lower_scales: if is_shortlisted { none } else { Scales.new(needed, @setting.clocks) },
    // A clock that misses just one of two deadlines misses the one with the shorter cutoff, so one
    // run serves both sets.
    team_limits: if has_teams { TeamLimits.with_shorter_cutoffs(current, proposed) } else { none },
  }
}

fn History.compare_limits(self, current: Limits, proposed: Limits) -> Comparison {
  proved require current.allow_a_minute() and proposed.allow_a_minute()
  claim is_comparison(result, @plain, 0, @plain.size, current, proposed, @setting.calendar)

  rerun = @plan_rerun(current, proposed)
  if rerun.lower_scales is none and rerun.team_limits is none {
    compare_shortlists(@shortlists, @scales, @setting, current, proposed, @plain, proof_only(0))
  } else {
    @compare_by_batch(rerun, current, proposed)
  }
}

fn History.compare_by_batch(self, rerun: Rerun, current: Limits, proposed: Limits) -> Comparison {
  proved require current.allow_a_minute() and proposed.allow_a_minute()
  proved require @is_served_by(rerun, current, proposed)
  claim is_comparison(result, @plain, 0, @plain.size, current, proposed, @setting.calendar)

  parts = parallel.filled_by(@batches.size, i => @compare_batch(i, rerun, current, proposed))

  spec firsts = range_list(0, parts.size + 1).map(i => leads_end(@shortlists, i, 0))

  // Each batch's leads begin where the last one's end, and together they're all the leads.
  prove firsts[0] == 0 and firsts[parts.size] == @plain.size and every i, shortlist in @shortlists {
    firsts[i] == shortlist.first_lead and firsts[i + 1] == end_of(shortlist)
  }

  spec added = Question { missed: proposed, met: current, calendar: @setting.calendar }
  join_comparisons(@rules.teams(), parts, @plain, proof_only(firsts), proof_only(added))
}

fn History.compare_batch(
  self,
  i: Size,
  rerun: Rerun,
  current: Limits,
  proposed: Limits,
) -> Comparison {
  require i < @batches.size
  proved require current.allow_a_minute() and proposed.allow_a_minute()
  proved require @is_served_by(rerun, current, proposed)
  spec first = @shortlists[i].first_lead
  spec end = end_of(@shortlists[i])
  claim is_comparison(result, @plain, first, end, current, proposed, @setting.calendar)

  batch = @batches[i]
  scales = rerun.lower_scales else @scales
  shortlist = if rerun.lower_scales is none {
    @shortlists[i..i + 1]
  } else {
    [replay_again(batch, @setting, scales)][..]
  }

  (before, after) = (current.without_teams(), proposed.without_teams())
  change = compare_shortlists(shortlist, scales, @setting, before, after, @plain, proof_only(first))

  team_limits = rerun.team_limits else return change
  change.with_team_deadlines(batch, team_limits, @setting, current, proposed, @plain)
}
