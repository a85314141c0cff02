// The clocks of one lead. These steps are inlined into loops over the lanes, so they choose between
// values and never skip work.

import ./batch { no_stage, pause_code, resume_code }

internal data LeadClock {
  stage: u8,
  // The calendar's count of working minutes, as far as this lead has been replayed.
  now: u32,
  // The minutes that teams have held the lead. This is its overall clock.
  held: u32,
  paused: u32,
  is_paused: Bool,
  // How much more of this visit may be paused. It's 0 in a stage with no pause rule.
  pause_left: u32,
  // The minutes held in this visit to the stage.
  visit_held: u32,
  // Where `now` and `stage` stood when a clock reached its deadline. That only becomes a miss if
  // the clock runs on.
  visit_due: u32,
  overall_due: u32,
  overall_stage: u8,
}

// Lets time pass, with no event.
internal inline fn LeadClock.run_until(
  self,
  now: u32,
  is_open: Bool,
  visit_deadline: u32,
  overall_deadline: u32,
) -> LeadClock {
  // Every minute of an open lead is either held or paused, and a closed lead's is neither.
  claim (result.held - @held) + (result.paused - @paused) == if is_open { now - @now } else { 0 }
  claim result.held >= @held and result.paused >= @paused and result.now == now

  // Minutes are only excused during a pause, and come out of its allowance.
  claim @is_paused or result.paused == @paused
  claim result.paused + result.pause_left == @paused + @pause_left

  // The visit's clock runs with the overall one.
  claim result.visit_held - @visit_held == result.held - @held and result.stage == @stage

  // The overall deadline is charged to the stage where the clock reaches it, and never to another.
  claim if @held < overall_deadline <= result.held {
    result.overall_stage == @stage and @now < result.overall_due <= now
  } else {
    result.overall_stage == @overall_stage and result.overall_due == @overall_due
  }

  elapsed = now - @now
  open = if is_open { elapsed } else { 0 }
  paused = if @is_paused { min(open, @pause_left) } else { 0 }
  held = open - paused

  // Only an event starts a pause, so any paused minutes come before the held ones.
  held_from = now - held
  visit_left = minutes_left(@visit_held, visit_deadline)
  overall_left = minutes_left(@held, overall_deadline)
  reaches_visit = (0 < visit_left) & (visit_left <= held)
  reaches_overall = (0 < overall_left) & (overall_left <= held)
  LeadClock {
    ..self,
    now,
    held: @held + held,
    paused: @paused + paused,
    pause_left: @pause_left - paused,
    visit_held: @visit_held + held,
    visit_due: if reaches_visit { held_from + visit_left } else { @visit_due },
    overall_due: if reaches_overall { held_from + overall_left } else { @overall_due },
    overall_stage: if reaches_overall { @stage } else { @overall_stage },
  }
}

inline fn minutes_left(held: u32, deadline: u32) -> u32 { deadline - min(held, deadline) }

// Applies an event. If it enters a stage, the other arguments are that stage's pause rule.
internal inline fn LeadClock.apply(
  self,
  code: u8,
  starts_paused: Bool,
  max_pause: u32,
) -> LeadClock {
  // No event resets the overall clock, or gains or loses a minute.
  claim result.held == @held and result.paused == @paused and result.now == @now

  // Nor does one pass on the blame.
  claim result.overall_stage == @overall_stage and result.overall_due == @overall_due

  moves = is_move(@stage, code)
  stays_paused = (@is_paused | (code == pause_code)) & (code != resume_code)
  LeadClock {
    ..self,
    stage: if moves { code } else { @stage },
    is_paused: if moves { starts_paused } else { stays_paused },
    pause_left: if moves { max_pause } else { @pause_left },
    visit_held: if moves { 0 } else { @visit_held },
  }
}

// Entering the same stage again isn't a move, or a team could restart its own visit at will.
internal inline fn is_move(stage: u8, code: u8) -> Bool { (code <= no_stage) & (code != stage) }
