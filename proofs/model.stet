// Facts about the plain replay.

part of model

// A late event's step is the one that ends every lead, so it makes no difference if it's left out.
internal proof fn steps_are_events(events: [Event], setting: Setting) {
  spec keys = setting.period.keys(events)
  claim every n in 0..events.size {
    Lead.of(events, setting).step(n) == Step.of(events[source_of(keys, n)], setting)
  } by {
    counting.sorted_at(keys, n, setting.period.as_of.micros() + 1)
  }
}

internal proof fn steps_are_in_order(events: [Event], setting: Setting) {
  spec keys = setting.period.keys(events)
  spec lead = Lead.of(events, setting)

  require every n in 0..events.size { events[source_of(keys, n)].at >= setting.period.first }

  claim lead.is_in_order()

  prove every n in 0..lead.steps.size {
    0 <= lead.step(n).minute <= lead.step(n + 1).minute <= lead.tables.end_minute
  } by {
    spec next = min(n + 1, events.size - 1)
    counting.sorted_keys_rise(keys, next)

    // The events are sorted by time, and the calendar keeps their order.
    later_events_have_later_steps(
      events[source_of(keys, n)],
      events[source_of(keys, next)],
      setting,
    )
  }
}

proof fn later_events_have_later_steps(event: Event, later: Event, setting: Setting) {
  spec as_of = setting.period.as_of

  require setting.period.first <= event.at and (event.at <= later.at or as_of <= later.at)

  claim 0
    <= Step.of(event, setting).minute
    <= Step.of(later, setting).minute
    <= setting.clocks.end_minute

  spec calendar = setting.calendar
  spec middle = calendar.minute_of(min(later.at, as_of))

  // The calendar's count doesn't fall between the two events.
  time_never_goes_back(calendar, calendar.minute_of(min(event.at, as_of)), middle)

  // Nor does it between the later one and the end.
  time_never_goes_back(calendar, middle, calendar.minute_of(as_of))
}

internal proof fn late_events_are_ignored(events: [Event], size: Int, setting: Setting) {
  require 0 <= size <= events.size
  require every i in size..events.size { events[i].at > setting.period.as_of }
  claim identical(Lead.of(events[..size], setting), Lead.of(events, setting))

  spec keys = setting.period.keys(events)
  spec late = setting.period.as_of.micros() + 1
  counting.last_keys_stay_last(keys, size, late)
}

// A wait's excused minutes come first, and the rest are held without a break.
internal spec fn Standing.comes_of_waiting(
  self,
  before: Standing,
  minutes: Int,
  is_open: Bool,
) -> Bool {
  open = if is_open { minutes } else { 0 }
  excused = if before.is_paused { min(open, before.pause_left()) } else { 0 }
  minutes >= 0
    and excused >= 0
    and @now == before.now + minutes
    and @stage == before.stage
    and @visit_start == before.visit_start
    and @turn_start == before.turn_start
    and @is_paused == before.is_paused
    and @paused == before.paused + excused
    and (every stage in 0..max_stages {
      @allowances[stage] == before.allowances[stage] - if stage == @stage { excused } else { 0 }
    })
    and @held.size == before.held.size + open - excused
    and (every i in 0..before.held.size { @held[i] == before.held[i] })
    and every i in before.held.size..@held.size {
      @held[i].stage == @stage and @held[i].end == @now - (@held.size - 1 - i)
    }
}

proof fn wait_at_once(before: Standing, minutes: Int, is_open: Bool) {
  require minutes >= 0
  claim before.wait(minutes, is_open).comes_of_waiting(before, minutes, is_open)

  if minutes > 0 { wait_at_once(before, minutes - 1, is_open) }
}

// What a step and the wait after it do, without going a minute at a time.
internal proof fn step_at_once(lead: Lead, n: Int) {
  require lead.is_in_order() and n >= 0

  spec before = lead.at(n).apply(lead.tables, lead.step(n).code)
  spec after = lead.at(n + 1)
  claim lead.is_sound_at(n) and lead.is_sound_at(n + 1)
  claim after.comes_of_waiting(
    before,
    after.now - before.now,
    team_of(lead.tables, before.stage) != no_team,
  )

  if n > 0 { step_at_once(lead, n - 1) }
  wait_at_once(
    before,
    lead.step(n + 1).minute - before.now,
    team_of(lead.tables, before.stage) != no_team,
  )
}

internal spec fn Lead.is_sound_at(self, n: Int) -> Bool {
  at = @at(n)
  at.now == @step(n).minute
    and at.held.size + at.paused <= at.now
    and at.paused >= 0
    and 0 <= at.stage <= no_stage
    and 0 <= at.visit_start <= at.held.size
    and (team_of(@tables, at.stage) != no_team or at.visit_held() == 0)
}

internal proof fn nothing_follows_the_end(lead: Lead, n: Int) {
  require lead.is_in_order() and n >= lead.steps.size
  claim lead.at(n).held == lead.end().held and lead.at(n).paused == lead.end().paused
  claim n == lead.steps.size or lead.at(n).stage == no_stage

  if n > lead.steps.size {
    nothing_follows_the_end(lead, n - 1)
    step_at_once(lead, n - 1)
  }
}

internal proof fn step_goes_to_its_team(lead: Lead, n: Int, team: Int) {
  require lead.is_in_order() and n >= 0

  spec before = lead.at(n)
  spec after = lead.at(n + 1)
  claim after.held_by(lead.tables, team) - before.held_by(lead.tables, team)
    == if team_of(lead.tables, after.stage) == team {
      after.held.size - before.held.size
    } else {
      0
    }

  step_at_once(lead, n)
  spec gained = after.held[before.held.size..]
  prove after.held == before.held + gained
}

proof fn step_goes_to_one_team(lead: Lead, n: Int, count: Int) {
  require lead.is_in_order() and n >= 0 and count >= 0

  spec before = lead.at(n)
  spec after = lead.at(n + 1)
  claim after.held_by_teams(lead.tables, count) - before.held_by_teams(lead.tables, count)
    == if team_of(lead.tables, after.stage) < count {
      after.held.size - before.held.size
    } else {
      0
    }

  decreases count

  if count > 0 {
    step_goes_to_one_team(lead, n, count - 1)
    step_goes_to_its_team(lead, n, count - 1)
  }
}

internal proof fn held_minutes_have_teams(lead: Lead, n: Int) {
  require lead.is_in_order() and n >= 0
  claim every minute in lead.at(n).held { team_of(lead.tables, minute.stage) != no_team }

  if n > 0 {
    held_minutes_have_teams(lead, n - 1)
    step_at_once(lead, n - 1)
  }
}

internal proof fn closed_leads_have_no_visit(lead: Lead, n: Int) {
  claim team_of(lead.tables, lead.at(n).stage) != no_team or lead.at(n).visit_held() == 0

  if n > 0 {
    closed_leads_have_no_visit(lead, n - 1)
    spec moved = lead.at(n - 1).apply(lead.tables, lead.step(n - 1).code)
    wait_at_once(
      moved,
      max(0, lead.step(n).minute - moved.now),
      team_of(lead.tables, moved.stage) != no_team,
    )
  }
}
