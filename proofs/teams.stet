// Facts about the teams' own clocks in the plain replay.

part of model

// A clock gained this many minutes in the lead's present stage, and ran without a break until now.
internal spec fn ran_on(
  before: [HeldMinute],
  after: [HeldMinute],
  gained: Int,
  at: Standing,
) -> Bool {
  gained >= 0
    and after.size == before.size + gained <= at.now
    and (every i in 0..before.size { after[i] == before[i] })
    and every i in before.size..after.size {
      after[i] == counted_back(after.size, at.now, at.stage, i + 1)
    }
}

// The turn's minutes just after step `n`, which may have begun another.
internal spec fn Lead.turn_after(self, n: Int) -> [HeldMinute] {
  if @ends_turn_at(n) { [] } else { @at(n).turn() }
}

proof fn turns_start_in_the_past(lead: Lead, n: Int) {
  require lead.is_in_order() and n >= 0
  claim 0 <= lead.at(n).turn_start <= lead.at(n).held.size

  if n > 0 {
    turns_start_in_the_past(lead, n - 1)
    step_at_once(lead, n - 1)
  }
}

internal proof fn turn_runs_on(lead: Lead, n: Int) {
  require lead.is_in_order() and n >= 0

  spec after = lead.at(n + 1)
  claim ran_on(lead.turn_after(n), after.turn(), after.held.size - lead.at(n).held.size, after)

  turns_start_in_the_past(lead, n)
  step_at_once(lead, n)
}

internal proof fn total_runs_on(lead: Lead, n: Int, team: Int) {
  require lead.is_in_order() and n >= 0

  spec before = lead.at(n)
  spec after = lead.at(n + 1)
  spec is_own = team_of(lead.tables, after.stage) == team
  claim ran_on(
    before.total(lead.tables, team),
    after.total(lead.tables, team),
    if is_own { after.held.size - before.held.size } else { 0 },
    after,
  )

  step_at_once(lead, n)
  spec gained = after.held[before.held.size..]
  prove after.held == before.held + gained
}

internal proof fn turns_have_one_team(lead: Lead, n: Int) {
  require lead.is_in_order() and n >= 0

  spec team = team_of(lead.tables, lead.at(n).stage)
  claim every minute in lead.at(n).turn() { team_of(lead.tables, minute.stage) == team }
  claim team != no_team or lead.at(n).turn().size == 0

  if n > 0 {
    turns_have_one_team(lead, n - 1)
    step_at_once(lead, n - 1)
  }
}

// No turn ends before the first step has been taken, or after the replay has stopped.
internal proof fn turns_end_in_the_replay(lead: Lead, n: Int) {
  require lead.is_in_order()
  claim 0 < n <= lead.steps.size or lead.minutes_of(:turn(n)).size == 0

  if n > lead.steps.size { nothing_follows_the_end(lead, n) }
}

// No clock runs past `unlimited`, so a cutoff that stops there reports nothing that's forgiven.
internal proof fn no_clock_passes_unlimited(lead: Lead) {
  require lead.is_in_order()
  claim every n in 0..=lead.steps.size { lead.at(n).held.size <= unlimited } by {
    step_at_once(lead, n)
  }

  claim every clock: TeamClock { lead.minutes_of(clock).size <= unlimited }
}
