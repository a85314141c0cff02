// Converts between times and working minutes.

import time { Date }
import zone { Zone }

pub type Weekday = monday | tuesday | wednesday | thursday | friday | saturday | sunday

// Work runs from `start` until `end` on each of the days. Both are read off the local clock, from
// 0h to 24h, so a night shift is written as two.
pub data Shift {
  days: List<Weekday> = [:monday, :tuesday, :wednesday, :thursday, :friday],
  start: Duration,
  end: Duration,
}

// A minute is a working minute if the local clock is in some shift, and the date isn't a holiday.
pub type WorkingHours { zone: Zone, shifts: List<Shift>, holiday_numbers: Set<Int> }

pub data InvalidShift { position: Int }

InvalidShift is Shown {
  fn text(self) -> Text {
    "shift {@position} has to start before it ends, in whole minutes from 0h to 24h"
  }
}

pub fn WorkingHours.new(take zone: Zone, shifts: [Shift], holidays: [Date] = []) -> WorkingHours
    fails InvalidShift {
  if shifts.find_where(shift => not shift.is_valid()) is some(position) {
    fail InvalidShift { position }
  }

  var holiday_numbers = Set<Int>()
  for date in holidays { holiday_numbers.add(date.day_number()) }
  WorkingHours { zone, shifts, holiday_numbers }
}

fn Shift.is_valid(self) -> Bool {
  0h <= @start < @end <= 24h and @start.round_down(1m) == @start and @end.round_down(1m) == @end
}

const minutes_per_day = 1440

// A stretch of a UTC day in which the local clock runs evenly through part of one local day.
data Stretch { weekday: Weekday, is_holiday: Bool, local_start: Int, size: Int }

// Cuts a UTC day at the local midnight, and wherever the clocks change.
fn WorkingHours.stretches(self, day_start: Moment) -> List<Stretch> {
  var stretches = List<Stretch>(), start = day_start
  while start < day_start + 24h {
    local_minute = (start.seconds() + @zone.offset_at(start).seconds).floor_div(60)
    local_day = local_minute.floor_div(minutes_per_day)
    local_start = local_minute.floor_mod(minutes_per_day)

    var end = min(day_start + 24h, start + (minutes_per_day - local_start) * 1m)
    if @zone.next_change(start) is some(change) { end = min(end, change.round_up(1m)) }

    stretches.push(Stretch {
      weekday: Weekday.all[(local_day + 3).floor_mod(7)],  // Day 0 was a Thursday.
      is_holiday: @holiday_numbers.has(local_day),
      local_start,
      size: (end - start) / 1m,
    })

    start = end
  }

  stretches
}

// Which minutes of a UTC day are worked. Most days repeat another's, so they share one.
type DayPattern { worked_before: [u16; minutes_per_day], working_minutes: List<u16> }

fn DayPattern.new(shifts: [Shift], stretches: [Stretch]) -> DayPattern {
  var worked_before = [u16(0); minutes_per_day], working_minutes = List<u16>(), minute: u16 = 0
  for stretch in stretches {
    todays = shifts.filter(shift => shift.days.has(stretch.weekday) and not stretch.is_holiday)
    for local in stretch.local_start..stretch.local_start + stretch.size {
      worked_before[minute] = u16(working_minutes.size)
      if todays.any(shift => shift.start <= local * 1m < shift.end) { working_minutes.push(minute) }
      minute += 1
    }
  }

  DayPattern { worked_before, working_minutes }
}

data Day { worked_before: u32, pattern: u32 }

// Numbers the working minutes of a run of UTC days, so that converting a time takes two lookups.
internal type Calendar { start: Moment, days: List<Day>, patterns: List<DayPattern> }

// Working minutes are counted in 32-bit lanes. That's enough for 8,000 years without a break.
internal const max_span = 2_921_940 * 24h

// Time zones only cover the years 0 to 9999.
internal fn can_cover(first: Moment, last: Moment) -> Bool {
  time.min_millis <= first.ms() and last.ms() <= time.max_millis and 0h <= last - first <= max_span
}

internal fn Calendar.new(hours: WorkingHours, first: Moment, last: Moment) -> Calendar {
  require can_cover(first, last)

  start = first.round_down(24h)
  var days = List<Day>(), patterns = List<DayPattern>(), worked_before: u32 = 0
  var pattern_numbers = Map<List<Stretch>, u32>()
  for day in 0..=(last - start) / 24h {
    stretches = hours.stretches(start + day * 24h)
    pattern = pattern_numbers.get_or_insert(stretches, u32(patterns.size))
    if pattern == patterns.size { patterns.push(DayPattern.new(hours.shifts, stretches)) }

    days.push(Day { worked_before, pattern })
    worked_before += u32(patterns[pattern].working_minutes.size)
  }

  Calendar { start, days, patterns }
}

// Counts the working minutes that have ended by this time, which the calendar has to cover.
internal fn Calendar.minutes_at(self, at: Moment) -> u32 {
  minute = u32((at - @start) / 1m)
  day = @days[minute / minutes_per_day]
  day.worked_before + @patterns[day.pattern].worked_before[minute % minutes_per_day]
}

// Returns the earliest time at which this many working minutes have ended.
internal fn Calendar.time_reaching(self, minutes: u32) -> Moment {
  require minutes > 0

  position = @days.partition_point(day => day.worked_before < minutes) - 1
  day = @days[position]
  last_minute = @patterns[day.pattern].working_minutes[minutes - day.worked_before - 1]
  @start + (position * minutes_per_day + last_minute + 1) * 1m
}
