// Each lead has one pause allowance in each stage, for all its visits together.

import handoff { Deadlines, Event, History, IllegalJump, Miss, Report }
import ./office { office_hours }
import ./sales { at, enter, pause, sales_rules, stage, team }

fn replay(
  leads: [List<Event>],
  last_day: Int = 4,
  deadlines: Deadlines = Deadlines {},
  quote_allowance: u32? = 120,
) -> Report {
  History.new(sales_rules(quote_allowance), office_hours(), leads, at(last_day, "17:00"))
    .replay(deadlines)
}

test "moving a lead out and straight back each evening doesn't hold its overall clock still" {
  var lead: List<Event> = [enter(4, "09:00", "Demo"), pause(4, "09:00")]
  for day in 4..=28 {
    is_weekday = (day - 4) % 7 < 5
    if is_weekday {
      lead.extend([enter(day, "18:00", "Quote"), enter(day, "18:01", "Demo"), pause(day, "18:02")])
    }
  }

  report = replay([lead], last_day: 29, deadlines: Deadlines { overall: 960 })
  expect report.minutes.paused(0) == 480 and report.minutes.held(0, team("Sales")) == 9120
  expect report.misses == [
    Miss {
      lead: 0,
      kind: :overall,
      due: at(6, "17:00"),
      stage: stage("Demo"),
      team: team("Sales"),
      minutes_late: 8160,
    },
  ]
  expect report.bounces.is_empty() and report.refused_pauses.is_empty()
}

fn replay_two_quotes(quote_allowance: u32?) -> Report {
  lead: List<Event> = [
    enter(4, "09:00", "Quote"),
    pause(4, "09:00"),
    Event { at: at(4, "10:30"), action: :resume },
    enter(4, "11:00", "Demo"),
    enter(4, "12:00", "Quote"),
    pause(4, "12:00"),
    enter(4, "15:00", "Lost"),
  ]
  replay(
    [lead],
    deadlines: Deadlines { stages: Map.of_pairs([("Quote", 60)]) },
    quote_allowance: quote_allowance,
  )
}

test "what one visit leaves of an allowance is there for the next" {
  report = replay_two_quotes(120)
  expect report.minutes.paused(0) == 120 and report.minutes.held(0, team("Sales")) == 240
  expect report.misses == [
    Miss {
      lead: 0,
      kind: :visit(at(4, "12:00")),
      due: at(4, "13:30"),
      stage: stage("Quote"),
      team: team("Sales"),
      minutes_late: 90,
    },
  ]
}

test "a pause rule with no limit excuses every visit's pauses" {
  report = replay_two_quotes(none)
  expect report.minutes.paused(0) == 270 and report.minutes.held(0, team("Sales")) == 90
  expect report.misses.is_empty()
}

test "an automatic pause starts at every visit, and draws on the one allowance" {
  lead: List<Event> = [
    enter(4, "09:00", "Contract"),
    enter(4, "09:40", "Quote"),
    enter(4, "10:00", "Contract"),
    enter(4, "11:00", "Quote"),
    enter(4, "12:00", "Contract"),
    pause(4, "12:10"),
    enter(4, "12:30", "Lost"),
  ]
  report = replay([lead])
  expect report.minutes.paused(0) == 60 and report.refused_pauses.is_empty()
  expect report.minutes.held(0, team("Legal")) == 70 and report.minutes.held(0, team("Sales")) == 80

  // The first visit is excused 40 of those minutes, and the second the rest.
  expect replay([copy lead[..2]]).minutes.paused(0) == 40
  expect replay([copy lead[..4]]).minutes.paused(0) == 60
}

test "closing a lead and reopening it by an illegal jump doesn't renew an allowance" {
  lead: List<Event> = [
    enter(4, "09:00", "Quote"),
    pause(4, "09:00"),
    enter(4, "11:00", "Lost"),
    enter(5, "09:00", "Quote"),
    pause(5, "09:00"),
    enter(5, "10:00", "Lost"),
  ]
  report = replay([lead], last_day: 5)
  expect report.minutes.paused(0) == 120 and report.minutes.held(0, team("Sales")) == 60
  expect report.illegal_jumps
    == [IllegalJump { lead: 0, at: at(5, "09:00"), from: stage("Lost"), to: stage("Quote") }]
}

test "a weekend uses none of an allowance" {
  lead: List<Event> = [
    enter(8, "16:30", "Quote"),
    pause(8, "16:30"),
    enter(11, "09:00", "Demo"),
    enter(11, "10:00", "Quote"),
    pause(11, "10:00"),
    enter(11, "12:00", "Lost"),
  ]
  report = replay([lead], last_day: 11)
  expect report.minutes.paused(0) == 120 and report.minutes.held(0, team("Sales")) == 90

  // The first visit is excused 30 of those minutes, which leaves 90 for the second.
  expect replay([copy lead[..3]], last_day: 11).minutes.paused(0) == 30
}

test "each lead has its own allowance in each of a team's stages" {
  lead: List<Event> = [
    enter(4, "09:00", "Quote"),
    pause(4, "09:00"),
    enter(4, "12:00", "Demo"),
    pause(4, "12:00"),
    enter(4, "14:00", "Quote"),
    pause(4, "14:00"),
    enter(4, "15:00", "Lost"),
  ]

  // With 40, each lane takes one lead after another.
  lead_count = each(2, 40)
  report = replay(List.filled(lead_count, lead))
  for i in 0..lead_count {
    expect report.minutes.paused(i) == 240 and report.minutes.held(i, team("Sales")) == 120
  }
}
