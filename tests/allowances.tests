// Each lead has one pause allowance in each stage, for all its visits together.

import handoff { Deadlines, Event, IllegalJump, PauseRule, Report, Rules, Stage }
import ./office {
  allow, at, delayed, enter, history, miss, pause, resume, stage, team, with_allowance,
}

test "pausing again doesn't renew a stage's allowance" {
  lead: List<Event> = [
    enter(4, "09:00", "Demo"),
    pause(4, "09:00"),
    resume(4, "09:40"),
    enter(4, "10:00", "Demo"),
    pause(4, "10:00"),
  ]
  minutes = history([lead], rules: with_allowance("Demo", 60)).replay().minutes
  expect minutes.paused(0) == 60 and minutes.overall(0) == 420
  expect ["Marketing", "Sales", "Legal"].map(name => minutes.held(0, team(name))) == [0, 420, 0]
}

test "an allowance of 0 excuses nothing, and one of 1 excuses a minute" {
  allowance: u32 = each(0, 1)
  rule = PauseRule { is_automatic: each(false, true), max_minutes: allowance }
  rules = Rules.new([Stage { name: "New", team: "Marketing", pause: rule }])
  var lead: List<Event> = [enter(4, "09:00", "New")]
  if not rule.is_automatic { lead.push(pause(4, "09:10")) }

  report = history([lead], rules: rules).replay(Deadlines { overall: 60 })
  expect report.minutes.paused(0) == allowance and report.minutes.overall(0) == 480 - allowance
  expect report.misses is [miss] and miss.due == at(4, "10:00") + allowance * 1m
  expect report.refused_pauses.is_empty()
}

test "passing a lead back and forth doesn't renew its pauses, or hold its overall clock still" {
  round = [enter(4, "09:00", "New"), enter(4, "09:00", "Demo"), pause(4, "09:00")]
  hourly = List.filled_by(80, hour => round.map(event => delayed(event, hour * 1h)))
  report = history([hourly.flatten()], at(7, "17:00"), with_allowance("Demo", 60))
    .replay(Deadlines { overall: 60 })
  expect report.minutes.overall(0) == 4 * 480 - 60 and report.minutes.paused(0) == 60
  expect report.misses is [miss] and miss.team == team("Sales") and miss.due == at(4, "11:00")
  expect report.bounced_leads() == [0]
}

test "moving a lead out and straight back each evening doesn't hold its overall clock still" {
  var lead: List<Event> = [enter(4, "09:00", "Demo"), pause(4, "09:00")]
  for day in 4..=28 {
    is_weekday = (day - 4) % 7 < 5
    if is_weekday {
      lead.extend([enter(day, "18:00", "Quote"), enter(day, "18:01", "Demo"), pause(day, "18:02")])
    }
  }

  report = history([lead], at(29, "17:00")).replay(Deadlines { overall: 960 })
  expect report.minutes.paused(0) == 480 and report.minutes.held(0, team("Sales")) == 9120
  expect report.misses == [miss(:overall, "Sales", at(6, "17:00"), "Demo", 8160)]
  expect report.bounces.is_empty() and report.refused_pauses.is_empty()
}

fn replay_two_quotes(quote_allowance: u32?) -> Report {
  lead: List<Event> = [
    enter(4, "09:00", "Quote"),
    pause(4, "09:00"),
    resume(4, "10:30"),
    enter(4, "11:00", "Demo"),
    enter(4, "12:00", "Quote"),
    pause(4, "12:00"),
    enter(4, "15:00", "Lost"),
  ]
  history([lead], rules: with_allowance("Quote", quote_allowance))
    .replay(Deadlines { stages: allow("Quote", 60) })
}

test "what one visit leaves of an allowance is there for the next" {
  report = replay_two_quotes(120)
  expect report.minutes.paused(0) == 120 and report.minutes.held(0, team("Sales")) == 240
  expect report.misses == [miss(:visit(at(4, "12:00")), "Sales", at(4, "13:30"), "Quote", 90)]
}

test "a pause rule with no limit excuses every visit's pauses" {
  report = replay_two_quotes(none)
  expect report.minutes.paused(0) == 270 and report.minutes.held(0, team("Sales")) == 90
  expect report.misses.is_empty()
}

test "an automatic pause starts at every visit, and draws on the one allowance" {
  lead: List<Event> = [
    enter(4, "09:00", "Contract"),
    enter(4, "09:40", "Quote"),
    enter(4, "10:00", "Contract"),
    enter(4, "11:00", "Quote"),
    enter(4, "12:00", "Contract"),
    pause(4, "12:10"),
    enter(4, "12:30", "Lost"),
  ]
  report = history([lead]).replay()
  expect report.minutes.paused(0) == 60 and report.refused_pauses.is_empty()
  expect report.minutes.held(0, team("Legal")) == 70 and report.minutes.held(0, team("Sales")) == 80

  // The first visit is excused 40 of those minutes, and the second the rest.
  expect history([copy lead[..2]]).replay().minutes.paused(0) == 40
  expect history([copy lead[..4]]).replay().minutes.paused(0) == 60
}

test "closing a lead and reopening it by an illegal jump doesn't renew an allowance" {
  lead: List<Event> = [
    enter(4, "09:00", "Quote"),
    pause(4, "09:00"),
    enter(4, "11:00", "Lost"),
    enter(5, "09:00", "Quote"),
    pause(5, "09:00"),
    enter(5, "10:00", "Lost"),
  ]
  report = history([lead], at(5, "17:00")).replay()
  expect report.minutes.paused(0) == 120 and report.minutes.held(0, team("Sales")) == 60
  expect report.illegal_jumps
    == [IllegalJump { lead: 0, at: at(5, "09:00"), from: stage("Lost"), to: stage("Quote") }]
}

test "a weekend uses none of an allowance" {
  lead: List<Event> = [
    enter(8, "16:30", "Quote"),
    pause(8, "16:30"),
    enter(11, "09:00", "Demo"),
    enter(11, "10:00", "Quote"),
    pause(11, "10:00"),
    enter(11, "12:00", "Lost"),
  ]
  report = history([lead], at(11, "17:00")).replay()
  expect report.minutes.paused(0) == 120 and report.minutes.held(0, team("Sales")) == 90

  // The first visit is excused 30 of those minutes, which leaves 90 for the second.
  expect history([copy lead[..3]], at(11, "17:00")).replay().minutes.paused(0) == 30
}

test "each lead has its own allowance in each of a team's stages" {
  lead: List<Event> = [
    enter(4, "09:00", "Quote"),
    pause(4, "09:00"),
    enter(4, "12:00", "Demo"),
    pause(4, "12:00"),
    enter(4, "14:00", "Quote"),
    pause(4, "14:00"),
    enter(4, "15:00", "Lost"),
  ]

  // With 40, each lane takes one lead after another.
  lead_count = each(2, 40)
  report = history(List.filled(lead_count, lead)).replay()
  for i in 0..lead_count {
    expect report.minutes.paused(i) == 240 and report.minutes.held(i, team("Sales")) == 120
  }
}
