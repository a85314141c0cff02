// The spec's rules, as laws of the plain replay. They're worded from a lead's events alone, in case
// the replay shares a mistake with the lanes that are proved to match it.

part of model

// The last stage that the lead entered before step `n`.
internal spec fn Lead.stage_before(self, n: Int) -> Int {
  if n <= 0 { return no_stage }
  if 0 <= @step(n - 1).code <= no_stage { @step(n - 1).code } else { @stage_before(n - 1) }
}

// The working minutes before step `n` that the lead spent in stages with a team.
internal spec fn Lead.open_minutes(self, n: Int) -> Int {
  if n <= 0 { return 0 }

  is_open = team_of(@tables, @stage_before(n)) != no_team
  @open_minutes(n - 1) + if is_open { max(0, @step(n).minute - @step(n - 1).minute) } else { 0 }
}

// Every working minute of an open lead is either held or paused, and no other is.
internal proof fn no_minute_is_lost(lead: Lead, n: Int) {
  require lead.is_in_order() and n >= 0
  claim lead.at(n).stage == lead.stage_before(n)
  claim lead.at(n).held.size + lead.at(n).paused == lead.open_minutes(n)

  if n > 0 {
    no_minute_is_lost(lead, n - 1)
    step_at_once(lead, n - 1)
  }
}

internal proof fn each_held_minute_has_one_team(lead: Lead, n: Int) {
  require lead.is_in_order() and lead.tables.is_sound() and n >= 0
  claim lead.at(n).held_by_teams(lead.tables, lead.tables.team_count) == lead.at(n).held.size

  spec tables = lead.tables
  if n == 0 {
    // Before the first step, no team has any minutes.
    prove every count in 0..=tables.team_count { lead.at(0).held_by_teams(tables, count) == 0 }
  } else {
    each_held_minute_has_one_team(lead, n - 1)
    step_at_once(lead, n - 1)
    step_goes_to_one_team(lead, n - 1, tables.team_count)
  }
}

// Whether the steps before `n` leave the lead paused. A move ends a pause, and may start one.
internal spec fn Lead.is_paused_before(self, n: Int) -> Bool {
  if n <= 0 { return false }

  code = @step(n - 1).code
  if code == pause_code or code == resume_code { return code == pause_code }
  if 0 <= code < max_stages and code != @stage_before(n - 1) {
    return @tables.starts_paused[code] != 0
  }

  @is_paused_before(n - 1)
}

// The working minutes before step `n` that the lead spent open and paused in a stage, over all its
// visits, whether or not they were excused.
internal spec fn Lead.paused_in(self, stage: Int, n: Int) -> Int {
  if n <= 0 { return 0 }

  counts = @stage_before(n) == stage and @is_paused_before(n)
  @paused_in(stage, n - 1) + if counts { @open_minutes(n) - @open_minutes(n - 1) } else { 0 }
}

// The minutes before step `n` that the replay excused while the lead was in a stage.
internal spec fn Lead.excused_in(self, stage: Int, n: Int) -> Int {
  if n <= 0 { return 0 }

  @excused_in(stage, n - 1)
    + if @stage_before(n) == stage { @at(n).paused - @at(n - 1).paused } else { 0 }
}

// A stage excuses every paused minute until its allowance is used up, and never more, however the
// lead is passed around, closed or reopened. Nothing else uses the allowance.
internal proof fn pauses_are_excused_while_the_allowance_lasts(lead: Lead, stage: Int, n: Int) {
  require lead.is_in_order() and 0 <= stage < max_stages and n >= 0

  spec allowance = Int(lead.tables.max_pause[stage])
  claim lead.excused_in(stage, n) == min(lead.paused_in(stage, n), allowance)
  claim lead.at(n).allowances[stage] == allowance - lead.excused_in(stage, n)

  if n > 0 {
    pauses_are_excused_while_the_allowance_lasts(lead, stage, n - 1)
    pauses_follow_the_events(lead, n)
    no_minute_is_lost(lead, n)
    step_at_once(lead, n - 1)
  }
}

internal proof fn pauses_follow_the_events(lead: Lead, n: Int) {
  require lead.is_in_order() and n >= 0
  claim lead.stage_before(n) == no_stage or lead.at(n).is_paused == lead.is_paused_before(n)

  if n > 0 {
    pauses_follow_the_events(lead, n - 1)
    no_minute_is_lost(lead, n - 1)
    step_at_once(lead, n - 1)
  }
}

// No later event or time resets the overall clock, or changes when one of its minutes ended or
// where the lead was then. So none changes a deadline's due minute, or who's charged.
internal proof fn the_past_is_kept(lead: Lead, n: Int, later: Int) {
  require lead.is_in_order() and 0 <= n <= later
  claim lead.at(n).held.is_prefix_of(lead.at(later).held)
  decreases later

  if n < later {
    the_past_is_kept(lead, n, later - 1)
    step_at_once(lead, later - 1)
  }
}

// Moving a lead among one team's own stages never restarts that team's turn, and nor does a pause.
// The turn keeps the minutes that it had, and gains every one that's held.
internal proof fn a_turn_outlasts_its_teams_moves(lead: Lead, n: Int, later: Int) {
  spec team = team_of(lead.tables, lead.stage_before(n))

  require lead.is_in_order() and 0 <= n <= later
  require every next in n..=later { team_of(lead.tables, lead.stage_before(next)) == team }

  spec (before, after) = (lead.at(n), lead.at(later))
  claim every step in n..later { not lead.ends_turn_at(step) }
  claim before.turn().is_prefix_of(after.turn())
  claim after.turn().size - before.turn().size == after.held.size - before.held.size

  decreases later

  if n < later {
    a_turn_outlasts_its_teams_moves(lead, n, later - 1)
    a_change_of_team_begins_a_turn(lead, later - 1)
    turn_runs_on(lead, later - 1)
  }
}

// A turn ends just when the lead goes to another team or to none, and the next starts from zero.
internal proof fn a_change_of_team_begins_a_turn(lead: Lead, n: Int) {
  require lead.is_in_order() and n >= 0
  claim lead.ends_turn_at(n)
    == (team_of(lead.tables, lead.stage_before(n + 1))
      != team_of(lead.tables, lead.stage_before(n)))
  claim if lead.ends_turn_at(n) {
    lead.at(n + 1).turn().size == lead.at(n + 1).held.size - lead.at(n).held.size
  }

  no_minute_is_lost(lead, n)
}

// Other teams' minutes never add to a team's clocks.
internal proof fn teams_count_their_own_minutes(lead: Lead, clock: TeamClock) {
  require lead.is_in_order()
  claim every minute in lead.minutes_of(clock) {
    team_of(lead.tables, minute.stage) == lead.owner_of(clock)
  }

  if clock is :turn(n) and n >= 0 { turns_have_one_team(lead, n) }
}

// A held minute is put down to the stage that the lead had last entered when that minute ended.
internal proof fn the_holder_had_the_lead(lead: Lead, n: Int, i: Int) {
  require lead.is_in_order() and n >= 0 and 0 <= i < lead.at(n).held.size

  spec minute = lead.at(n).held[i]
  claim any next in 1..=n {
    lead.step(next - 1).minute < minute.end <= lead.step(next).minute
      and minute.stage == lead.stage_before(next)
  }

  if n > 0 {
    step_at_once(lead, n - 1)
    no_minute_is_lost(lead, n)
    if i < lead.at(n - 1).held.size { the_holder_had_the_lead(lead, n - 1, i) }
  }
}

// So by the wall clock, the events that decide who's charged are just those before the due time.
internal proof fn only_earlier_events_count(
  event: Event,
  count: Int,
  due: Moment,
  setting: Setting,
) {
  require setting.calendar.reaches(count, due)
    and setting.period.first <= event.at <= setting.period.as_of
  claim (Step.of(event, setting).minute < count) == (event.at < due)

  // The calendar's count never falls, so it's under `count` just until the due time.
  count_is_reached_once(setting.calendar, count, due, setting.calendar.minute_of(event.at))
}
