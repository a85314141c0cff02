// What a Calendar's tables have to hold for its conversions to be right.

part of calendar

// Counts a pattern's working minutes before a minute of the day, or before the day's end.
spec fn Patterns.worked(self, pattern: Int, minute: Int) -> Int {
  counts = @worked_before.get(pattern) else return 0
  listed = @working_minutes.get(pattern) else return 0
  if 0 <= minute < minutes_per_day { counts[minute] } else { listed.size }
}

// A pattern's counts start at 0 and never fall, and they rise through each run that it lists.
spec fn Patterns.is_sound(self, pattern: Int) -> Bool {
  0 <= pattern < @worked_before.size
    and pattern < @working_minutes.size
    and @worked(pattern, 0) == 0
    and (every later in 0..=minutes_per_day {
      every minute in 0..=later { @worked(pattern, minute) <= @worked(pattern, later) }
    })
    and every i, first in @working_minutes[pattern] {
      first.minute < first.run_end <= minutes_per_day
        and every minute in Int(first.minute)..=first.run_end {
          @worked(pattern, minute) == i + minute - first.minute
        }
    }
}

spec fn Patterns.are_sound(self) -> Bool {
  @worked_before.size == @working_minutes.size
    and every pattern in 0..@worked_before.size { @is_sound(pattern) }
}

spec fn count_worked(is_worked: [u8], end: Int) -> Int {
  if end <= 0 {
    0
  } else {
    count_worked(is_worked, end - 1) + Int(is_worked.get(end - 1) != 0)
  }
}

proof fn counts_rise(is_worked: [u8], first: Int, end: Int) {
  require 0 <= first <= end <= is_worked.size

  about count_worked(is_worked, first), count_worked(is_worked, end)
  spec gained = count_worked(is_worked, end) - count_worked(is_worked, first)
  claim gained >= 0
  claim if every minute in first..end { is_worked[minute] != 0 } { gained == end - first }

  decreases end

  if first < end { counts_rise(is_worked, first, end - 1) }
}

// Counts the working minutes before a minute of a day, or before the day's end.
spec fn Day.worked(self, patterns: Patterns, minute: Int) -> Int {
  @worked_before + patterns.worked(@pattern, minute)
}

spec fn are_in_order(days: [Day], patterns: Patterns) -> Bool {
  every later in 0..days.size {
    days[later].pattern < patterns.worked_before.size and every day in 0..later {
      days[day].worked(patterns, minutes_per_day) <= days[later].worked_before
    }
  }
}

// Says that the count of working minutes reaches `count` during this minute from the start.
spec fn is_reached_in(days: [Day], patterns: Patterns, count: Int, minute: Int) -> Bool {
  minute >= 0
    and days.get(minute / minutes_per_day) is some(day)
    and day.worked(patterns, minute % minutes_per_day) == count - 1
    and day.worked(patterns, minute % minutes_per_day + 1) == count
}

spec fn is_run(days: [Day], patterns: Patterns, worked_before: Int, run: Run) -> Bool {
  every count in worked_before + 1..=run.worked {
    is_reached_in(days, patterns, count, count + run.idle - 1)
  }
}

// No search of the zone has gone past this change. One that finds none goes to the end of time.
spec fn is_furthest_found(change: Moment?) -> Bool {
  every Zone.next_change returned found {
    if change is some(furthest) { found is some(other) and other <= furthest }
  }
}
