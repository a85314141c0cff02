// Whose each working minute is: a team's, a pause's or nobody's.

import handoff { Event }
import ./office { enter, history, pause, resume, team, with_an_hour }

// Returns the minutes of Marketing, Sales, Legal and pauses, up to Monday's close.
fn split(events: List<Event>) -> [Int; 4] {
  minutes = history([events]).replay().minutes
  marketing = minutes.held(0, team("Marketing"))
  sales = minutes.held(0, team("Sales"))
  legal = minutes.held(0, team("Legal"))
  expect minutes.overall(0) == marketing + sales + legal
  [marketing, sales, legal, minutes.paused(0)]
}

test "an open lead is counted up to the end, but not over the weekend" {
  expect split([enter(1, "16:30", "New"), enter(4, "09:15", "Demo")]) == [45, 465, 0, 0]
}

test "a lead isn't counted before it opens or while it's closed" {
  expect split([]) == [0, 0, 0, 0]
  expect split([pause(1, "09:00")]) == [0, 0, 0, 0]
  expect split([enter(1, "09:00", "New"), enter(1, "09:10", "Lost"), enter(4, "16:55", "New")])
    == [15, 0, 0, 0]
}

test "a stage with no team closes the lead" {
  report = with_an_hour([enter(4, "09:00", "New"), enter(4, "09:30", "Lost")])
  expect report.minutes.held(0, team("Marketing")) == 30 and report.misses.is_empty()
}

test "an illegal jump to a closing stage stops the clocks" {
  report = with_an_hour([enter(4, "09:00", "New"), enter(4, "09:30", "Won")])
  expect report.illegal_jumps.size == 1
  expect report.minutes.overall(0) == 30 and report.misses.is_empty()
}

test "a pause lasts until it's resumed or the lead moves" {
  opened = enter(4, "09:00", "Review")
  expect split([opened, pause(4, "10:00")]) == [0, 0, 60, 420]
  expect split([opened, pause(4, "10:00"), resume(4, "12:00")]) == [0, 0, 360, 120]
  expect split([opened, pause(4, "10:00"), enter(4, "12:00", "Demo")]) == [0, 300, 60, 120]
  expect split([opened, pause(4, "10:00"), enter(4, "12:00", "Review")]) == [0, 0, 60, 420]
}

test "a stage can pause by itself, or not at all" {
  expect split([enter(4, "09:00", "Nurture"), resume(4, "16:00")]) == [60, 0, 0, 420]
  expect split([enter(4, "09:00", "New"), pause(4, "10:00")]) == [480, 0, 0, 0]
}
