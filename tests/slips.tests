// Easy slips in a caller's setup. Each is either refused, or is a limit that README.md gives.

import handoff { Deadlines, Event, Report, Rules, Shift, Stage, WorkingHours }
import time { Date }
import zone { Zone }
import ./office { allow, at, enter, history, miss, office_stages, stage, team, with_an_hour }

// The office's stages, with other teams for two of them.
fn stages(quote_team: Text = "Sales", lost_team: Text? = none) -> List<Stage> {
  var changed = copy office_stages
  changed[Int(stage("Quote"))].team = quote_team
  changed[Int(stage("Lost"))].team = lost_team
  changed
}

fn rules_error(given: [Stage]) -> Text? {
  _ = Rules.new(given) catch e { return "{e}" }
  none
}

test "an empty team is refused, and the error says how to close a lead" {
  expect rules_error(stages(lost_team: ""))
    == `Lost's team "" has an empty name, and a closing stage should have no team`
}

test "a stage with no team closes the lead" {
  report = with_an_hour([enter(4, "09:00", "New"), enter(4, "09:30", "Lost")])
  expect report.minutes.held(0, team("Marketing")) == 30 and report.misses.is_empty()
}

test "white space around a team's name is refused, at the first stage with a bad name" {
  (name, quoted) = each(
    ("Sales ", `"Sales "`),
    (" Sales", `" Sales"`),
    (" ", `" "`),
    ("Sales\t", `"Sales\t"`),
    ("Sales\r", `"Sales\r"`),
    ("Sales\u{a0}", "\"Sales\u{a0}\""),
  )

  expected = "Quote's team {quoted} begins or ends with white space"
  expect rules_error(stages(quote_team: name)) == expected
  expect rules_error(stages(quote_team: name, lost_team: "")) == expected
}

test "two stages have one team only if they name it in just the same way" {
  lead: List<Event> = [
    enter(4, "09:00", "Demo"),
    enter(4, "10:00", "Quote"),
    enter(4, "11:00", "Demo"),
    enter(4, "12:00", "Lost"),
  ]
  deadlines = Deadlines { turns: allow("Sales", 60), totals: allow("Sales", 120) }

  as_one = history([lead]).replay(deadlines)
  expect as_one.bounces.is_empty()
  expect as_one.misses == [
    miss(:turn(at(4, "09:00")), "Sales", at(4, "10:00"), "Demo", 120),
    miss(:total, "Sales", at(4, "11:00"), "Quote", 60),
  ]

  rules = Rules.new(stages(quote_team: each("Inside Sales", "sales")))
  as_two = history([lead], rules: rules).replay(deadlines)
  expect rules.teams().size == 4 and as_two.misses.is_empty()
  expect as_two.bounces is [bounce] and bounce.at == at(4, "11:00")
}

fn hours_error(shifts: [Shift]) -> Text? {
  _ = WorkingHours.new(Zone.new_utc(), shifts) catch e { return "{e}" }
  none
}

test "hours with no shifts are refused" {
  expect hours_error([]) == "the working hours have no shifts"
}

test "a shift with no days is refused, by its position" {
  expect hours_error([Shift { start: 9h, end: 12h }, Shift { days: [], start: 13h, end: 17h }])
    == "shift 1 has no days"
}

test "a history that happens to have no working minutes is accepted" {
  hours = each(
    WorkingHours.new(Zone.new_utc(), [Shift { start: 9h, end: 17h }], [time.date(at(4, "00:00"))]),
    WorkingHours.new(Zone.new_utc(), [Shift { days: [:sunday], start: 9h, end: 9h + 1m }]),
  )
  report = history([[enter(4, "09:00", "New")]], hours: hours).replay(Deadlines { overall: 60 })
  expect report.minutes.overall(0) == 0 and report.misses.is_empty()
}

test "a shift that ends before it starts is refused, and the error says how to write a night" {
  (start, end) = each((22h, 6h), (9h, 5h))
  expect hours_error([Shift { start, end }])
    == "shift 0 has to start before it ends, in whole minutes from 0h to 24h. "
      + "A night shift is two shifts: one until 24h, and a second from 0h on the following days"
}

// Replays a lead that's in New from noon on this day until noon on the next.
fn overnight(day: Int, holidays: [Date] = []) -> Report {
  nights = [
    Shift { start: 22h, end: 24h },
    Shift { days: [:tuesday, :wednesday, :thursday, :friday, :saturday], start: 0h, end: 6h },
  ]
  hours = WorkingHours.new(Zone.new_utc(), nights, holidays)
  lead: List<Event> = [enter(day, "12:00", "New"), enter(day + 1, "12:00", "Lost")]
  history([lead], at(11, "12:00"), hours: hours).replay(Deadlines { stages: allow("New", 240) })
}

test "Monday to Friday nights have none of Sunday night, and all of Friday night" {
  sunday = overnight(3)
  expect sunday.minutes.overall(0) == 0 and sunday.misses.is_empty()

  friday = overnight(8)
  expect friday.minutes.overall(0) == 480
  expect friday.misses == [miss(:visit(at(8, "12:00")), "Marketing", at(9, "02:00"), "New", 240)]
}

test "a holiday cuts a night at midnight" {
  report = overnight(8, [time.date(at(9, "00:00"))])
  expect report.minutes.overall(0) == 120 and report.misses.is_empty()
}

test "events with the same time are taken in the order given, even if that's newest first" {
  lead = [enter(4, "09:00", "New"), enter(4, "09:30", "Demo"), enter(4, "09:30", "Lost")]
  in_order = with_an_hour(lead)
  expect in_order.misses.is_empty() and in_order.illegal_jumps.is_empty()

  newest_first = with_an_hour(lead.reversed())
  expect newest_first.illegal_jumps is [jump]
    and (jump.from, jump.to) == (stage("Lost"), stage("Demo"))
  expect newest_first.misses == [miss(:overall, "Sales", at(4, "10:00"), "Demo", 420)]
}

test "a placeholder date is taken as a real one" {
  undated = Event { at: Moment.epoch(), action: :enter(stage("Demo")) }
  report = with_an_hour([enter(4, "09:00", "New"), undated, enter(4, "09:30", "Lost")])
  expect report.minutes.held(0, team("Sales")) == 7_138_560
  expect report.minutes.held(0, team("Marketing")) == 30
}
