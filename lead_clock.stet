// The clocks of one lead. These steps are inlined into loops over the lanes, so they choose between
// values and never skip work.

import ./batch { no_stage, pause_code, resume_code }
import ./model { Standing }

internal data LeadClock {
  stage: u32,
  // The calendar's count of working minutes, as far as this lead has been replayed.
  now: u32,
  // The minutes that teams have held the lead. This is its overall clock.
  held: u32,
  paused: u32,
  is_paused: Bool,
  // What's left of the lead's allowance in this stage. It's 0 in a stage with no pause rule.
  pause_left: u32,
  // The minutes held in this visit to the stage.
  visit_held: u32,
}

// No count is ahead of the calendar, so none can overflow.
internal spec fn LeadClock.is_sound(self) -> Bool {
  @held + @paused <= @now and @visit_held <= @held
}

internal spec fn LeadClock.matches(self, plain: Standing) -> Bool {
  @stage == plain.stage
    and @now == plain.now
    and @held == plain.held.size
    and @paused == plain.paused
    and @is_paused == plain.is_paused
    and @pause_left == plain.pause_left()
    and @visit_held == plain.visit_held()
}

// Lets time pass, with no event.
internal inline fn LeadClock.run_until(self, now: u32, is_open: Bool) -> LeadClock {
  spec is_in_order = @is_sound() and @now <= now

  claim result.now == now and result.stage == @stage
  claim if is_in_order {
    result.is_sound() and result.held >= @held and result.paused >= @paused
  }

  // Every minute of an open lead is either held or paused, and a closed lead's is neither.
  claim if is_in_order {
    (result.held - @held) + (result.paused - @paused) == if is_open { now - @now } else { 0 }
  }

  // Minutes are only excused during a pause, and come out of its allowance.
  claim @is_paused or result.paused == @paused
  claim if is_in_order { result.paused + result.pause_left == @paused + @pause_left }

  // A pause excuses every open minute, until its allowance is used up.
  claim if is_in_order and is_open and @is_paused {
    result.paused - @paused == min(now - @now, @pause_left)
  }

  claim result.is_paused == @is_paused

  // The visit's clock runs with the overall one.
  claim if is_in_order { result.visit_held - @visit_held == result.held - @held }

  // Overflow guards would cost more than the arithmetic, and the claims show that no count wraps.
  open = if is_open { now -% @now } else { 0 }
  paused = if @is_paused { min(open, @pause_left) } else { 0 }
  LeadClock {
    ..self,
    now,
    held: @held +% (open -% paused),
    paused: @paused +% paused,
    pause_left: @pause_left -% paused,
    visit_held: @visit_held +% (open -% paused),
  }
}

// Applies an event. If it enters a stage, the other arguments say whether that stage pauses by
// itself, and what the lead has left of its allowance there.
internal inline fn LeadClock.apply(
  self,
  code: u32,
  starts_paused: Bool,
  pause_left: u32,
) -> LeadClock {
  claim if @is_sound() { result.is_sound() }

  // No event resets the overall clock, or gains or loses a minute.
  claim result.held == @held and result.paused == @paused and result.now == @now

  // Entering another stage starts a visit, with that stage's own pause rule and allowance.
  spec enters = code <= no_stage and code != @stage
  claim if enters {
    result.stage == code
      and result.visit_held == 0
      and result.is_paused == starts_paused
      and result.pause_left == pause_left
  }

  // Nothing else restarts a visit, or changes the allowance.
  claim if code == pause_code { result == LeadClock { ..self, is_paused: true } }
  claim if code == resume_code { result == LeadClock { ..self, is_paused: false } }
  claim if code == @stage and code <= no_stage { result == self }

  moves = is_move(@stage, code)
  stays_paused = (@is_paused | (code == pause_code)) & (code != resume_code)
  LeadClock {
    ..self,
    stage: if moves { code } else { @stage },
    is_paused: if moves { starts_paused } else { stays_paused },
    pause_left: if moves { pause_left } else { @pause_left },
    visit_held: if moves { 0 } else { @visit_held },
  }
}

// Entering the same stage again isn't a move, or a team could restart its own visit at will.
internal inline fn is_move(stage: u32, code: u32) -> Bool { (code <= no_stage) & (code != stage) }
