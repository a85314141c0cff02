// The plain replay that the proofs hold the lanes to. It takes one lead, a working minute at a
// time, and writes down each minute that a team held. It's never compiled.

part laws, proofs/model, proofs/readings, proofs/stints, proofs/teams

import ./batch { Event, no_stage, pause_code, resume_code }
import ./calendar { count_is_reached_once, time_never_goes_back }
import ./clocks { ClockTables }
import ./deadlines { DeadlineKind, Limits, TeamLimits, unlimited }
import ./floors { Floors }
import ./proofs/counting { place_of, source_of, start_of }
import ./replay { Setting }
import ./rules { max_stages, no_team }

// An event's code, and the calendar's count of working minutes when it came.
internal spec data Step { code: Int, minute: Int }

internal spec fn Step.of(event: Event, setting: Setting) -> Step {
  at = if event.at < setting.period.as_of { event.at } else { setting.period.as_of }
  Step {
    code: setting.period.code_of(event),
    minute: setting.calendar.worked_by(setting.calendar.minute_of(at)),
  }
}

internal spec data Lead { tables: ClockTables, steps: List<Step> }

// Takes the events up to `as_of`, in order of time. Those that tie keep the order given.
internal spec fn Lead.of(events: [Event], setting: Setting) -> Lead {
  opaque

  claim identical(result.tables, setting.clocks) and result.steps.size <= events.size

  keys = setting.period.keys(events)
  count = start_of(keys, setting.period.as_of.micros() + 1)
  Lead {
    tables: setting.clocks,
    steps: range_list(0, count).map(n => Step.of(events[source_of(keys, n)], setting)),
  }
}

// After its last event, a lead leaves its stage at `as_of`.
internal spec fn Lead.step(self, n: Int) -> Step {
  @steps.get(n) else Step { code: no_stage, minute: @tables.end_minute }
}

internal spec fn Lead.is_in_order(self) -> Bool {
  every n in 0..@steps.size {
    0 <= @steps[n].minute <= @step(n + 1).minute <= @tables.end_minute
  }
}

// `end` is the calendar's count of working minutes when this one ended.
internal spec data HeldMinute { end: Int, stage: Int }

// How a lead stands when `now` working minutes have ended.
internal spec data Standing {
  now: Int,
  stage: Int = no_stage,
  // Its size is the lead's overall clock.
  held: List<HeldMinute> = [],
  // How many of those came before this visit to the stage.
  visit_start: Int = 0,
  // And how many came before this team's turn.
  turn_start: Int = 0,
  paused: Int = 0,
  is_paused: Bool = false,
  // What the lead has left of each stage's allowance.
  allowances: [u32; max_stages] = [0; max_stages],
}

internal spec fn team_of(tables: ClockTables, stage: Int) -> Int {
  if 0 <= stage < max_stages { tables.team[stage] } else { no_team }
}

internal spec fn Standing.held_by(self, tables: ClockTables, team: Int) -> Int {
  @held.count(minute => team_of(tables, minute.stage) == team)
}

// Adds up the minutes of the first `count` teams.
internal spec fn Standing.held_by_teams(self, tables: ClockTables, count: Int) -> Int {
  if count <= 0 {
    0
  } else {
    @held_by_teams(tables, count - 1) + @held_by(tables, count - 1)
  }
}

// The minutes of this visit's clock.
internal spec fn Standing.visit(self) -> [HeldMinute] {
  if 0 <= @visit_start <= @held.size { @held[@visit_start..] } else { [] }
}

internal spec fn Standing.visit_held(self) -> Int { @held.size - @visit_start }

// The minutes of this turn's clock.
internal spec fn Standing.turn(self) -> [HeldMinute] {
  if 0 <= @turn_start <= @held.size { @held[@turn_start..] } else { [] }
}

// The minutes of a team's total clock.
internal spec fn Standing.total(self, tables: ClockTables, team: Int) -> [HeldMinute] {
  @held.filter(minute => team_of(tables, minute.stage) == team)
}

internal spec fn Standing.pause_left(self) -> Int {
  if 0 <= @stage < max_stages { @allowances[@stage] } else { 0 }
}

internal spec fn Standing.is_excused(self) -> Bool { @is_paused and @pause_left() > 0 }

// One working minute passes.
internal spec fn Standing.tick(self, is_open: Bool) -> Standing {
  now = @now + 1
  if not is_open { return Standing { ..self, now } }
  if @is_excused() {
    var allowances = @allowances
    allowances[@stage] -= 1
    return Standing { ..self, now, paused: @paused + 1, allowances }
  }

  Standing { ..self, now, held: @held + [HeldMinute { end: now, stage: @stage }] }
}

internal spec fn Standing.wait(self, minutes: Int, is_open: Bool) -> Standing {
  if minutes <= 0 { self } else { @wait(minutes - 1, is_open).tick(is_open) }
}

internal spec fn Standing.apply(self, tables: ClockTables, code: Int) -> Standing {
  if code == pause_code { return Standing { ..self, is_paused: true } }
  if code == resume_code { return Standing { ..self, is_paused: false } }
  if code == @stage or code < 0 or code > no_stage { return self }

  // In `no_stage`, the lead is closed, so it doesn't matter whose pause rule it gets.
  Standing {
    ..self,
    stage: code,
    visit_start: @held.size,
    turn_start: if team_of(tables, code) == team_of(tables, @stage) {
      @turn_start
    } else {
      @held.size
    },
    is_paused: tables.starts_paused[code % max_stages] != 0,
  }
}

// How the lead stood when step `n` came, before that was applied.
internal spec fn Lead.at(self, n: Int) -> Standing {
  opaque

  if n <= 0 {
    return Standing { now: @step(0).minute, allowances: @tables.max_pause }
  }

  moved = @at(n - 1).apply(@tables, @step(n - 1).code)
  moved.wait(@step(n).minute - moved.now, team_of(@tables, moved.stage) != no_team)
}

// How it stood at `as_of`.
internal spec fn Lead.end(self) -> Standing { @at(@steps.size) }

// Its line of a Timesheet has each team's minutes, and then the paused ones.
internal spec fn Lead.line(self, column: Int) -> Int {
  if column == @tables.team_count { @end().paused } else { @end().held_by(@tables, column) }
}

// What missing a deadline means: the clock, which ran for these minutes, went past it. The miss is
// due when the last allowed minute ended, and belongs to the stage that the lead was in then.
internal spec data Lapse { due: Int, stage: Int, minutes_late: Int }

internal spec fn lapse_of(clock: [HeldMinute], deadline: Int) -> Lapse? {
  if not (1 <= deadline < clock.size) { return none }

  last = clock[deadline - 1]
  Lapse { due: last.end, stage: last.stage, minutes_late: clock.size - deadline }
}

// A miss that's late by no more than the grace is forgiven, and a later one stays as it is.
internal spec fn unless_forgiven(lapse: Lapse?, grace: Int) -> Lapse? {
  if lapse is some(found) and found.minutes_late > grace { found } else { none }
}

internal spec fn Lead.overall_lapse(self, limits: Limits) -> Lapse? {
  unless_forgiven(lapse_of(@end().held, limits.overall), limits.grace)
}

// Step `n` ends a visit, by taking the lead to another stage or to the end of the replay.
internal spec fn Lead.moves_at(self, n: Int) -> Bool {
  0 <= @step(n).code <= no_stage and @step(n).code != @at(n).stage
}

// What's missed by the visit that step `n` ends, if it ends one.
internal spec fn Lead.visit_lapse(self, n: Int, limits: Limits) -> Lapse? {
  deadline = limits.visit.get(@at(n).stage) else return none
  if 0 < n <= @steps.size and @moves_at(n) {
    unless_forgiven(lapse_of(@at(n).visit(), deadline), limits.grace)
  } else {
    none
  }
}

internal spec fn Lead.only_misses_visit(self, n: Int, missed: Limits, met: Limits) -> Bool {
  @visit_lapse(n, missed) is not none and @visit_lapse(n, met) is none
}

// Step `n` takes the lead to another team, or to none.
internal spec fn Lead.ends_turn_at(self, n: Int) -> Bool {
  @moves_at(n) and team_of(@tables, @step(n).code) != team_of(@tables, @at(n).stage)
}

// A turn is known by the step that ends it, and a total by its team.
internal spec type TeamClock = turn(Int) | total(Int)

internal spec fn TeamClock.is_kind(self, kind: DeadlineKind) -> Bool {
  if self is :turn(_) { kind is :turn(_) } else { kind is :total }
}

internal spec fn Lead.owner_of(self, clock: TeamClock) -> Int {
  match clock {
    :turn(n) => team_of(@tables, @at(n).stage)
    :total(team) => team
  }
}

internal spec fn Lead.minutes_of(self, clock: TeamClock) -> [HeldMinute] {
  match clock {
    :turn(n) => if @ends_turn_at(n) { @at(n).turn() } else { [] }
    :total(team) => @end().total(@tables, team)
  }
}

internal spec fn Lead.team_lapse(self, clock: TeamClock, limits: TeamLimits) -> Lapse? {
  opaque

  team = @owner_of(clock)
  if not (0 <= team < @tables.team_count) { return none }

  lapse_of(
    @minutes_of(clock),
    if clock is :turn(_) { limits.turn[team] } else { limits.total[team] },
  )
}

// A turn gets the grace, and a total doesn't.
internal spec fn Lead.reported_team_lapse(self, clock: TeamClock, limits: Limits) -> Lapse? {
  lapse = @team_lapse(clock, limits.teams)
  if clock is :turn(_) { unless_forgiven(lapse, limits.grace) } else { lapse }
}
