// Which shifts are refused, and how nights and holidays are counted.

import handoff { Deadlines, Event, Report, Shift, WorkingHours }
import time { Date }
import zone { Zone }
import ./office { allow, at, enter, history, miss }

fn hours_error(shifts: [Shift]) -> Text? {
  _ = WorkingHours.new(Zone.new_utc(), shifts) catch e { return "{e}" }
  none
}

test "hours with no shifts are refused" {
  expect hours_error([]) == "the working hours have no shifts"
}

test "a shift with no days is refused, by its position" {
  expect hours_error([Shift { start: 9h, end: 12h }, Shift { days: [], start: 13h, end: 17h }])
    == "shift 1 has no days"
}

test "a history that happens to have no working minutes is accepted" {
  hours = each(
    WorkingHours.new(Zone.new_utc(), [Shift { start: 9h, end: 17h }], [time.date(at(4, "00:00"))]),
    WorkingHours.new(Zone.new_utc(), [Shift { days: [:sunday], start: 9h, end: 9h + 1m }]),
  )
  report = history([[enter(4, "09:00", "New")]], hours: hours).replay(Deadlines { overall: 60 })
  expect report.minutes.overall(0) == 0 and report.misses.is_empty()
}

test "a shift that ends before it starts is refused, and the error says how to write a night" {
  (start, end) = each((22h, 6h), (9h, 5h))
  expect hours_error([Shift { start, end }])
    == "shift 0 has to start before it ends, in whole minutes from 0h to 24h. "
      + "A night shift is two shifts: one until 24h, and a second from 0h on the following days"
}

// Replays a lead that's in New from noon on this day until noon on the next.
fn overnight(day: Int, holidays: [Date] = []) -> Report {
  nights = [
    Shift { start: 22h, end: 24h },
    Shift { days: [:tuesday, :wednesday, :thursday, :friday, :saturday], start: 0h, end: 6h },
  ]
  hours = WorkingHours.new(Zone.new_utc(), nights, holidays)
  lead: List<Event> = [enter(day, "12:00", "New"), enter(day + 1, "12:00", "Lost")]
  history([lead], at(11, "12:00"), hours: hours).replay(Deadlines { stages: allow("New", 240) })
}

test "Monday to Friday nights have none of Sunday night, and all of Friday night" {
  sunday = overnight(3)
  expect sunday.minutes.overall(0) == 0 and sunday.misses.is_empty()

  friday = overnight(8)
  expect friday.minutes.overall(0) == 480
  expect friday.misses == [miss(:visit(at(8, "12:00")), "Marketing", at(9, "02:00"), "New", 240)]
}

test "a holiday cuts a night at midnight" {
  report = overnight(8, [time.date(at(9, "00:00"))])
  expect report.minutes.overall(0) == 120 and report.misses.is_empty()
}

test "a holiday on the day that a night begins leaves the hours after midnight" {
  report = overnight(8, [time.date(at(8, "00:00"))])
  expect report.minutes.overall(0) == 360
  expect report.misses == [miss(:visit(at(8, "12:00")), "Marketing", at(9, "04:00"), "New", 120)]
}
