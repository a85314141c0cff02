// Why the overruns of the stricter team deadlines are enough to compare two sets.

part of comparison

// The batch has its part of these leads, and their time never goes back.
internal spec fn is_batch_of(batch: Batch, plain: [Lead], setting: Setting) -> Bool {
  batch.first_lead + batch.leads.size <= plain.size
    and every i, lead in plain_leads(batch, setting) {
      identical(lead, plain[batch.first_lead + i]) and lead.is_in_order()
    }
}

spec fn allowed_minutes(overrun: TeamOverrun, limits: Limits, setting: Setting) -> Int {
  by_team = if overrun.kind is :turn(_) { limits.teams.turn } else { limits.teams.total }
  by_team.get(setting.clocks.team[Int(overrun.stage)]) else 0
}

spec fn is_reported(overrun: TeamOverrun, limits: Limits, setting: Setting) -> Bool {
  grace = if overrun.kind is :turn(_) { limits.grace } else { 0 }
  overrun.held - allowed_minutes(overrun, limits, setting) > grace
}

spec fn only_misses(overrun: TeamOverrun, missed: Limits, met: Limits, setting: Setting) -> Bool {
  is_reported(overrun, missed, setting) and not is_reported(overrun, met, setting)
}

spec fn is_team_miss_of(
  miss: Miss,
  overrun: TeamOverrun,
  missed: Limits,
  first_lead: Int,
  setting: Setting,
) -> Bool {
  miss.lead == first_lead + overrun.lead
    and miss.kind == overrun.kind
    and miss.stage == overrun.stage
    and Int(miss.team) == setting.clocks.team[Int(overrun.stage)]
    and miss.minutes_late == overrun.held - allowed_minutes(overrun, missed, setting)
    and setting.calendar.reaches(overrun.due, miss.due)
}

// `after` has the misses from `before`, one for each overrun that only `missed` reports, and
// nothing else.
spec fn are_merged(
  before: [Miss],
  after: [Miss],
  overruns: [TeamOverrun],
  missed: Limits,
  met: Limits,
  first_lead: Int,
  setting: Setting,
) -> Bool {
  (every miss in before { after.has(miss) })
    and (every overrun in overruns {
      not only_misses(overrun, missed, met, setting)
        or any miss in after { is_team_miss_of(miss, overrun, missed, first_lead, setting) }
    })
    and every miss in after {
      before.has(miss) or any overrun in overruns {
        only_misses(overrun, missed, met, setting)
          and is_team_miss_of(miss, overrun, missed, first_lead, setting)
      }
    }
}

// What only one set misses is an overrun of the stricter deadlines.
proof fn stricter_deadlines_hide_nothing(
  question: Question,
  lead: Lead,
  clock: TeamClock,
  strictest: TeamLimits,
) {
  require strictest.have_shorter_cutoffs(question.missed, question.met)
    and strictest.allow_a_minute()
  require question.met.teams.allow_a_minute()
  claim question.team_lapse(lead, clock) is none or lead.team_lapse(clock, strictest) is not none
}

// Only the set with the shorter cutoff can be alone in reporting an overrun, which has its
// deadline.
proof fn overrun_is_judged(
  question: Question,
  lead: Lead,
  overrun: TeamOverrun,
  strictest: TeamLimits,
  setting: Setting,
) {
  require strictest.have_shorter_cutoffs(question.missed, question.met)
  require question.missed.teams.allow_a_minute() and question.met.teams.allow_a_minute()
  require lead.is_in_order()
    and identical(lead.tables, setting.clocks)
    and overrun.is_of(lead, strictest)

  spec found = question.team_lapse(lead, overrun.clock)
  claim (found is not none) == only_misses(overrun, question.missed, question.met, setting)
  claim if found is some(lapse) {
    lapse.due == overrun.due
      and lapse.stage == Int(overrun.stage)
      and lapse.minutes_late == overrun.held - allowed_minutes(overrun, question.missed, setting)
  }

  model.teams_count_their_own_minutes(lead, overrun.clock)
}

proof fn teams_are_answered(
  question: Question,
  before: [Miss],
  after: [Miss],
  overruns: [TeamOverrun],
  strictest: TeamLimits,
  batch: Batch,
  plain: [Lead],
  setting: Setting,
) {
  spec (missed, met) = (question.missed, question.met)
  spec (first, end) = (batch.first_lead, batch.first_lead + batch.leads.size)
  spec leads = plain_leads(batch, setting)
  spec others = Question { ..question, missed: missed.without_teams(), met: met.without_teams() }

  require identical(question.calendar, setting.calendar) and is_batch_of(batch, plain, setting)
  require strictest.have_shorter_cutoffs(missed, met) and strictest.allow_a_minute()
  require missed.teams.allow_a_minute() and met.teams.allow_a_minute()
  require every lead in plain { lead.is_in_order() }
  require are_team_overruns(overruns, leads, strictest)
  require every i, lead in leads { list_clocks(overruns, i, lead, strictest) }
  require others.is_answered(before, plain, first, end)
  require are_merged(before, after, overruns, missed, met, first, setting)

  claim question.is_answered(after, plain, first, end)

  prove every lead in plain {
    every clock: TeamClock { others.team_lapse(lead, clock) is none }
  } by {
    model.no_clock_passes_unlimited(lead)
  }

  prove question.are_true(before, plain)
  prove every overrun in overruns {
    found = question.team_lapse(leads[overrun.lead], overrun.clock)
    (found is not none) == only_misses(overrun, missed, met, setting) and every miss in after {
      if found is not none and is_team_miss_of(miss, overrun, missed, first, setting) {
        reports(miss, found, leads[overrun.lead], setting.calendar)
      }
    }
  } by {
    overrun_is_judged(question, leads[overrun.lead], overrun, strictest, setting)
  }

  // So each miss that was added is true. And none is left out, since each is an overrun.
  prove question.are_true(after, plain)
  prove every i, lead in leads {
    every clock: TeamClock { question.has_clock(after, first + i, lead, clock) }
  } by {
    stricter_deadlines_hide_nothing(question, lead, clock, strictest)
  }
}
