// Converts between times and working minutes.

part proofs/calendar

import time { Date }
import zone { Zone }

pub type Weekday = monday | tuesday | wednesday | thursday | friday | saturday | sunday

// Work runs from `start` until `end` on each of the days. Both are read off the local clock, from
// 0h to 24h. So a night shift is two shifts, with the second on the following days: for Monday to
// Friday nights, the one from 0h is on Tuesday to Saturday.
pub data Shift {
  days: List<Weekday> = [:monday, :tuesday, :wednesday, :thursday, :friday],
  start: Duration,
  end: Duration,
}

// A minute is a working minute if the local clock is in some shift, and the date isn't a holiday.
pub type WorkingHours { zone: Zone, shifts: List<Shift>, holiday_numbers: Set<Int> }
  // There's a shift, and each has some work in it, or lost hours would read as a clean month.
  claim @shifts.size > 0
  claim every shift in @shifts { shift.days.size > 0 and shift.end - shift.start >= 1m }

pub data InvalidShift { position: Int }

InvalidShift is Shown {
  fn text(self) -> Text {
    "shift {@position} has to start before it ends, in whole minutes from 0h to 24h. "
      + "A night shift is two shifts: one until 24h, and a second from 0h on the following days"
  }
}

pub data NoShifts {}

NoShifts is Shown {
  fn text(self) -> Text { "the working hours have no shifts" }
}

pub data ShiftWithoutDays { position: Int }

ShiftWithoutDays is Shown {
  fn text(self) -> Text { "shift {@position} has no days" }
}

pub fn WorkingHours.new(take zone: Zone, shifts: [Shift], holidays: [Date] = []) -> WorkingHours
    fails InvalidShift | NoShifts | ShiftWithoutDays {
  claim succeeds
    == (shifts.size > 0
      and every shift in shifts { shift.has_valid_times() and shift.days.size > 0 })
  claim if succeeds { result.shifts == shifts }

  if shifts.is_empty() { fail NoShifts {} }
  if shifts.find_where(shift => not shift.has_valid_times()) is some(position) {
    fail InvalidShift { position }
  }

  if shifts.find_where(shift => shift.days.is_empty()) is some(position) {
    fail ShiftWithoutDays { position }
  }

  var holiday_numbers = Set<Int>()
  for date in holidays { holiday_numbers.add(date.day_number()) }
  WorkingHours { zone, shifts, holiday_numbers }
}

fn Shift.has_valid_times(self) -> Bool {
  0h <= @start < @end <= 24h and @start.round_down(1m) == @start and @end.round_down(1m) == @end
}

internal const minutes_per_day = 1440
internal const micros_per_minute = 60_000_000
const ticks_per_minute = micros_per_minute >> 8

// A stretch of a UTC day in which the local clock runs evenly through part of one local day.
data Stretch { weekday: Weekday, is_holiday: Bool, local_start: Int, size: Int }

// Cuts a UTC day at the local midnight, and wherever the clocks change. `next_change` is when they
// next do, which is kept from day to day until it has passed.
inline fn WorkingHours.stretches(
  self,
  day_start: Moment,
  edit next_change: Moment?,
) -> List<Stretch> {
  var stretches = List<Stretch>(), start = day_start
  while start < day_start + 24h {
    invariant is_furthest_found(next_change)

    local_minute = (start.seconds() + @zone.offset_at(start).seconds).floor_div(60)
    local_day = local_minute.floor_div(minutes_per_day)
    local_start = local_minute.floor_mod(minutes_per_day)

    var end = min(day_start + 24h, start + (minutes_per_day - local_start) * 1m)
    if next_change is some(change) and change <= start { next_change = @zone.next_change(start) }
    if next_change is some(change) { end = min(end, change.round_up(1m)) }

    stretches.push(Stretch {
      weekday: Weekday.all[(local_day + 3).floor_mod(7)],  // Day 0 was a Thursday.
      is_holiday: @holiday_numbers.has(local_day),
      local_start,
      size: (end - start) / 1m,
    })

    start = end
  }

  stretches
}

// `run_end` is the next minute of the day that isn't worked.
data WorkingMinute { minute: u16, run_end: u16 }

// A pattern says which minutes of a UTC day are worked. Most days repeat another's, so they share
// one. `worked_before` has a count for every minute of each pattern.
data Patterns {
  worked_before: List<[u16; minutes_per_day]> = [],
  working_minutes: List<List<WorkingMinute>> = [],
}

// Returns the new pattern's number.
fn Patterns.add(edit self, is_worked: [u8]) -> u32 {
  require is_worked.size == minutes_per_day
  proved require @are_sound()
  claim @are_sound()

  var minutes = List<WorkingMinute>(), run_end = 0
  var worked_before = [u16(0); minutes_per_day]
  for minute, bit in is_worked {
    invariant minutes.size == count_worked(is_worked, minute)
    invariant every each in 0..minute { worked_before[each] == count_worked(is_worked, each) }
    invariant run_end <= minutes_per_day and every each in minute..run_end { is_worked[each] != 0 }
    invariant every i, first in minutes {
      first.minute < first.run_end <= minutes_per_day
        and count_worked(is_worked, first.minute) == i
        and every each in Int(first.minute)..first.run_end { is_worked[each] != 0 }
    }

    worked_before[minute] = u16(minutes.size)
    if bit == 0 { continue }
    if minute >= run_end { run_end = minute + is_worked[minute..].find_or_end(0) }
    minutes.push(WorkingMinute { minute: u16(minute), run_end: u16(run_end) })
  }

  @worked_before.push(worked_before)
  @working_minutes.push(minutes)
  u32(@working_minutes.size - 1)
}

// Returns a 1 for each minute that's worked, and a 0 for the others.
fn mark_shifts(shifts: [Shift], stretches: [Stretch]) -> List<u8> {
  stretches.flat_map(stretch => {
    var local_day = [u8(0); minutes_per_day]
    for shift in shifts {
      if shift.days.has(stretch.weekday) and not stretch.is_holiday {
        local_day[shift.start / 1m..shift.end / 1m].fill(1)
      }
    }

    local_day[stretch.local_start..stretch.local_start + stretch.size].list()
  })
}

data Day { worked_before: u32, pattern: u32 }

// An unbroken run of work, with the working minutes and the idle ones up to its end.
data Run { worked: u32, idle: u32 }

type SignpostShift = Int where 0 <= it <= 15

// Numbers the working minutes of a run of UTC days, so that converting a time takes two lookups.
// Converting back usually takes one: after every `1 << signpost_shift` working minutes, a signpost
// has the next two runs.
internal type Calendar {
  internal readonly start: Moment,
  days: List<Day>,
  patterns: Patterns,
  signposts: List<[Run; 2]>,
  signpost_shift: SignpostShift,
}
  claim @start.ms() <= time.max_millis and @days.size <= max_days + 1
  claim @patterns.are_sound() and are_in_order(@days, @patterns)
  claim every i, runs in @signposts {
    is_run(@days, @patterns, i << @signpost_shift, runs[0])
      and is_run(@days, @patterns, runs[0].worked, runs[1])
  }

// Counts the working minutes that have ended, this many whole minutes after the start.
internal spec fn Calendar.worked_by(self, minute: Int) -> Int {
  day = @days.get(minute / minutes_per_day) else return 0
  day.worked(@patterns, minute % minutes_per_day)
}

internal spec fn Calendar.covers(self, minute: Int) -> Bool {
  claim if result { minute <= u32.max_value() }

  0 <= minute < @days.size * minutes_per_day
}

internal spec fn Calendar.minute_of(self, at: Moment) -> Int {
  (at.micros() - @start.micros()) / micros_per_minute
}

// Says that a working minute ends exactly at this time, and brings their count to `count`.
internal spec fn Calendar.reaches(self, count: Int, at: Moment) -> Bool {
  (at.micros() - @start.micros()) % micros_per_minute == 0
    and is_reached_in(@days, @patterns, count, @minute_of(at) - 1)
}

// A later time never has fewer working minutes behind it.
internal proof fn time_never_goes_back(calendar: Calendar, earlier: Int, later: Int) {
  require 0 <= earlier <= later and calendar.covers(later)
  claim 0 <= calendar.worked_by(earlier) <= calendar.worked_by(later)
}

// The count is short of `count` at every time before the one that reaches it, and at no other.
internal proof fn count_is_reached_once(calendar: Calendar, count: Int, at: Moment, minute: Int) {
  require calendar.reaches(count, at) and calendar.covers(minute)
  claim (calendar.worked_by(minute) < count) == (minute < calendar.minute_of(at))
}

// Working minutes are counted in 32-bit lanes. That's enough for 8,000 years without a break.
const max_days = 2_921_940
internal const max_span = max_days * 24h

// Time zones only cover the years 0 to 9999.
internal fn can_cover(first: Moment, last: Moment) -> Bool {
  time.min_millis <= first.ms() and last.ms() <= time.max_millis and 0h <= last - first <= max_span
}

internal fn Calendar.new(hours: WorkingHours, first: Moment, last: Moment) -> Calendar {
  require can_cover(first, last)
  claim result.start <= first

  // A search for the zone's next change may go through thousands of years, so none is repeated.
  claim before Zone.next_change(_, from) {
    every Zone.next_change returned found { found is some(change) and change <= from }
  }

  start = first.round_down(24h)
  var days = List<Day>(), patterns = Patterns {}, worked_before: u32 = 0
  var by_stretches = Map<List<Stretch>, u32>(), by_minutes = Map<List<u8>, u32>()
  var next_change = hours.zone.next_change(start)
  for day in 0..=(last - start) / 24h {
    invariant days.size == day and patterns.are_sound() and are_in_order(days, patterns)
    invariant every each in days { each.worked(patterns, minutes_per_day) <= worked_before }
    invariant is_furthest_found(next_change)

    stretches = hours.stretches(start + day * 24h, edit next_change)
    pattern = by_stretches.get_or_insert_by(stretches, () => {
      is_worked = mark_shifts(hours.shifts, stretches)
      by_minutes.get_or_insert_by(is_worked, () => patterns.add(is_worked))
    })

    days.push(Day { worked_before, pattern })
    worked_before += u32(patterns.working_minutes[pattern].size)
  }

  // An average day gets two to four signposts, unless that would take megabytes.
  signpost_shift = max(1, worked_before / min(2 * days.size, 1 << 16)).bit_width() - 1
  var calendar = Calendar { start, days, patterns, signposts: [], signpost_shift }, day: Size = 0
  calendar.signposts.reserve_exact(Int(worked_before).ceil_div(1 << signpost_shift))
  for worked in 0..Int(worked_before) by 1 << signpost_shift {
    invariant worked == calendar.signposts.size << signpost_shift

    run = calendar.run_after(worked, edit day)
    var later_day = day
    calendar.signposts.push([run, calendar.run_after(run.worked, edit later_day)])
  }

  calendar
}

// Returns the run that follows this many working minutes, and moves `position` on to its day.
fn Calendar.run_after(self, worked: Size, edit position: Size) -> Run {
  claim is_run(@days, @patterns, worked, result)

  while @days.get(position + 1) is some(next) and next.worked_before <= worked { position += 1 }

  day = @days[position]
  first = @patterns.working_minutes[day.pattern].get(worked - day.worked_before)
    else return Run { worked: 0, idle: 0 }
  Run {
    worked: u32(worked + first.run_end - first.minute),
    idle: u32(position * minutes_per_day + first.minute - worked),
  }
}

// Counts the working minutes that have ended by this time, which the calendar has to cover.
internal fn Calendar.minutes_at(self, at: Moment) -> u32 {
  claim if at >= @start {
    @covers(@minute_of(at)) and result == @worked_by(@minute_of(at))
  }

  minute = u32((at - @start) / 1m)
  day = @days[minute / minutes_per_day]
  day.worked_before + @patterns.worked_before[day.pattern][minute % minutes_per_day]
}

// Does the same in place for many times, each given as a day's position and a minute of that day.
internal fn Calendar.to_working_minutes(self, positions: [u32], edit minutes: [u32]) {
  require positions.size == minutes.size
  claim every i in 0..minutes.size {
    minutes[i] == @worked_by(positions[i] * minutes_per_day + (old minutes)[i])
  }

  days = @days[..]
  by_minute = @patterns.worked_before[..]
  for i, position in positions {
    day = days[position]
    minutes[i] = day.worked_before + by_minute[day.pattern][minutes[i]]
  }
}

// Vectors can't divide 64-bit integers, so this takes two 32-bit steps. A minute is 234,375 ticks
// of 256 microseconds. The guess is at most three minutes short, and the rest is what it leaves
// over.
internal inline fn whole_minutes(micros: u64) -> u32 {
  claim if micros / micros_per_minute <= u32.max_value() { result == micros / micros_per_minute }

  ticks = micros >> 8
  guess = u32.wrap((u64(u32.wrap(ticks >> 18)) * ((1 << 49) / ticks_per_minute)) >> 31)
  rest = u32.wrap(ticks) -% guess *% ticks_per_minute
  guess +% rest / ticks_per_minute
}

// Returns the earliest time at which this many working minutes have ended.
internal inline fn Calendar.time_reaching(self, minutes: u32) -> Moment {
  require minutes > 0
  claim @reaches(minutes, result)

  runs = @signposts[(minutes - 1) >> @signpost_shift]
  if minutes > runs[1].worked { return @search_for(minutes) }

  idle = runs[Int(minutes > runs[0].worked)].idle
  @start + (Int(minutes) + idle) * 1m
}

fn Calendar.search_for(self, minutes: u32) -> Moment {
  claim @reaches(minutes, result)

  position = @days.partition_point(day => day.worked_before < minutes) - 1
  day = @days[position]
  last = @patterns.working_minutes[day.pattern][minutes - day.worked_before - 1]
  @start + (position * minutes_per_day + last.minute + 1) * 1m
}
