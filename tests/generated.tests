// Compares the package with the plain replay, on random rules, hours and leads.

import handoff {
  Action, Deadlines, Event, History, Miss, PauseRule, Rules, Shift, Stage, StageId, Weekday,
  WorkingHours,
}
import random { Rng }
import time { Date }
import tzdata
import ./plain { Setup, plain_replay }

// Most times and limits are whole numbers of steps, so that they often tie.
const step_minutes = 20
const step_count = 90

// New York's clocks go forward 15 hours after this.
const start = Date { year: 2027, month: 3, day: 13 }.start_of_day() + 16h

fn any_time(edit rng: Rng) -> Moment {
  jitter = if rng.chance(0.2) { rng.below(150) * 1s } else { 0s }
  start + rng.below(step_count) * step_minutes * 1m + jitter
}

fn any_limit(edit rng: Rng, most_steps: Int) -> u32? {
  match rng.below(10) {
    0 => none
    1 => 1
    2 => u32.max_value()
    else => u32((1 + rng.below(most_steps)) * step_minutes)
  }
}

fn any_stage(edit rng: Rng, name: Str, names: [Text], team: Str) -> Stage {
  next = names.filter(_ => rng.chance(0.7))
  if rng.chance(0.1) { return Stage { name, team: none, next } }

  max_minutes: u32? = if rng.chance(0.1) { 0 } else { any_limit(edit rng, 4) }
  pause = PauseRule { is_automatic: rng.chance(0.3), max_minutes }
  Stage { name, team, next, pause: if rng.chance(0.7) { pause } else { none } }
}

fn any_setup(edit rng: Rng) -> Setup {
  names = List.filled_by(if rng.chance(0.5) { 16 } else { 1 + rng.below(16) }, i => "stage {i}")
  team_count = 1 + rng.below(16)
  Setup {
    stages: List.filled_by(
      names.size,
      i => any_stage(edit rng, names[i], names, "team {i % team_count}"),
    ),
    zone: tzdata.load("America/New_York") else panic("the zone exists"),
    shifts: List.filled_by(1 + rng.below(3), _ => {
      days = Weekday.all.filter(_ => rng.chance(0.8))
      first_hour = rng.below(17)
      Shift { days, start: first_hour * 1h, end: (first_hour + 8) * 1h }
    }),
    holidays: [time.date(start + rng.below(8) * 24h)],
    as_of: max(any_time(edit rng), start + 24h),
  }
}

fn any_deadlines(edit rng: Rng, setup: Setup) -> Deadlines {
  var deadlines = Deadlines { overall: any_limit(edit rng, 20) }
  for stage in setup.stages {
    if stage.team is not none and any_limit(edit rng, 5) is some(minutes) {
      deadlines.stages[stage.name] = minutes
    }
  }

  deadlines
}

fn any_lead(edit rng: Rng, setup: Setup) -> List<Event> {
  events = List.filled_by(rng.below(if rng.chance(0.1) { 60 } else { 10 }), _ => {
    action: Action = match rng.below(6) {
      0 => :pause
      1 => :resume
      else => :enter(StageId(u8(rng.below(setup.stages.size))))
    }

    Event { at: any_time(edit rng), action }
  })

  if rng.chance(0.8) { events.sorted_by(event => event.at) } else { events }
}

fn history_of(setup: Setup, leads: [List<Event>]) -> History {
  hours = WorkingHours.new(setup.zone, setup.shifts, setup.holidays)
  History.new(Rules.new(setup.stages), hours, leads, setup.as_of)
}

fn expect_plain_answers(edit rng: Rng, setup: Setup, lead_count: Size) {
  deadlines = any_deadlines(edit rng, setup)
  leads = List.filled_by(lead_count, _ => any_lead(edit rng, setup))
  expect_plain_report(setup, leads, deadlines)
}

fn expect_plain_report(setup: Setup, leads: [List<Event>], deadlines: Deadlines) {
  report = history_of(setup, leads).replay(deadlines)

  working_minutes = setup.working_minutes(start)
  expected = List.filled_by(leads.size, i => plain_replay(setup, working_minutes, i, leads[i]))
  expect report.misses == expected.flat_map(lead => lead.misses(setup, deadlines))
  expect report.illegal_jumps == expected.flat_map(lead => lead.illegal_jumps)
  expect report.bounces == expected.flat_map(lead => lead.bounces)
  expect report.refused_pauses == expected.flat_map(lead => lead.refused_pauses)

  teams = Rules.new(setup.stages).teams()
  for i, lead in expected {
    expect report.minutes.paused(i) == lead.paused and report.minutes.overall(i) == lead.held.size
    for team in teams {
      expect report.minutes.held(i, team) == lead.held.count(minute => minute.team == team)
    }
  }
}

test "the report matches a plain replay" (seed: u64) {
  var rng = random.new(seed)
  setup = any_setup(edit rng)
  lead_count = rng.below(70)
  expect_plain_answers(edit rng, setup, lead_count)
}

test "it matches with sixteen teams, at the edges of groups and batches" {
  lead_count = each(0, 1, 15, 16, 17, 31, 32, 33, 1024, 1025, 2100, 4096, 4097)
  var rng = random.new(lead_count), setup = any_setup(edit rng)
  names = List.filled_by(16, i => "stage {i}")
  setup.stages = names.map(name => Stage { ..any_stage(edit rng, name, names, name), team: name })
  expect_plain_answers(edit rng, setup, lead_count)
}

// This and the next test state the rules directly, in case the plain replay shares a mistake.
test "however a lead is passed around, its overall deadline falls at the same time" (seed: u64) {
  var rng = random.new(seed), setup = any_setup(edit rng)
  setup.stages = setup.stages.map(stage => Stage { name: stage.name, team: stage.name })
  opened: List<Event> = [Event { at: start, action: :enter(StageId(0)) }]
  leads = List.filled_by(20, _ => opened + any_lead(edit rng, setup))
  allowed = 1 + rng.below(300)
  report = history_of(setup, leads).replay(Deadlines { overall: u32(allowed) })

  working_minutes = setup.working_minutes(start)
  for lead in 0..leads.size { expect report.minutes.overall(lead) == working_minutes.size }
  expect report.misses.size == if working_minutes.size > allowed { leads.size } else { 0 }
  expect report.misses.all(miss => miss.due == working_minutes[allowed - 1] + 1m)
}

fn holder_before(setup: Setup, ordered: [Event], at: Moment) -> Text? {
  last = try ordered.last_where(event => event.at < at and event.action is :enter(_))
  if last.action is :enter(stage) { setup.stages[Int(stage)].team } else { none }
}

test "no open minute is lost, and nobody is charged for a lead that they didn't hold" (seed: u64) {
  var rng = random.new(seed)
  setup = any_setup(edit rng)
  events = any_lead(edit rng, setup).sorted_by(event => event.at)
  report = history_of(setup, [events]).replay(any_deadlines(edit rng, setup))

  working_minutes = setup.working_minutes(start)
  open = working_minutes.count(minute => holder_before(setup, events, minute + 1m) is not none)
  expect report.minutes.overall(0) + report.minutes.paused(0) == open
  for miss in report.misses {
    expect holder_before(setup, events, miss.due) == Rules.new(setup.stages).team_name(miss.team)
    expect working_minutes.has(miss.due - 1m)
  }
}

fn counterpart(misses: [Miss], miss: Miss) -> Miss? {
  misses.first_where(other => other.lead == miss.lead and other.kind == miss.kind)
}

test "a comparison is the difference between two replays, which differ only in misses" (seed: u64) {
  var rng = random.new(seed)
  setup = any_setup(edit rng)
  current = any_deadlines(edit rng, setup)
  proposed = any_deadlines(edit rng, setup)
  lead_count = if rng.chance(0.1) { 1100 } else { rng.below(70) }

  // The empty leads spread a long list over two batches.
  leads =
    List.filled_by(4 * lead_count, i => if i % 4 == 0 { any_lead(edit rng, setup) } else { [] })
  history = history_of(setup, leads)
  before = history.replay(current)
  after = history.replay(proposed)
  expect handoff.Report { ..before, misses: after.misses } == after

  change = history.compare(current, proposed)
  expect change.added == after.misses.filter(miss => counterpart(before.misses, miss) is none)
  expect change.cleared == before.misses.filter(miss => counterpart(after.misses, miss) is none)

  pairs =
    before.misses.filter_map(miss => counterpart(after.misses, miss).map(other => (miss, other)))
  expect change.reassigned.map(each => (each.current, each.proposed))
    == pairs.filter(((a, b)) => a.team != b.team)

  expect change.teams.map(row => row.team) == Rules.new(setup.stages).teams()
  for row in change.teams {
    expect row.current == before.misses.count(miss => miss.team == row.team)
    expect row.proposed == after.misses.count(miss => miss.team == row.team)
  }
}

// A large history only shortlists its longer clocks, and replays again for the rest.
test "deadlines on either side of a shortlist's floors match a plain replay" {
  var rng = random.new(each(1, 2)), setup = any_setup(edit rng)
  names: List<Text> = ["a", "b", "c"]
  setup.stages = names.map(name => Stage { name, team: name, pause: PauseRule { max_minutes: 60 } })
  setup.shifts = [Shift { days: Weekday.all, start: 0h, end: 24h }]
  setup.holidays = []
  setup.as_of = start + 8h

  // The leads repeat, so that few need the slow replay.
  kinds = List.filled_by(37, _ => any_lead(edit rng, setup) + any_lead(edit rng, setup))
  history = history_of(setup, List.filled_by(2100, i => kinds[i % kinds.size]))
  working_minutes = setup.working_minutes(start)
  plain = List.filled_by(kinds.size, i => plain_replay(setup, working_minutes, i, kinds[i]))
  for step in 1..24 {
    for minutes in [u32(step * step_minutes - 1), u32(step * step_minutes)] {
      for_visits = Deadlines { stages: Map.of(names, name => (name, minutes)) }
      for deadlines in [for_visits, Deadlines { overall: minutes }] {
        by_kind = plain.map(lead => lead.misses(setup, deadlines))
        var expected = List<Miss>()
        for lead in 0..2100 {
          for miss in by_kind[lead % kinds.size] { expected.push(Miss { ..miss, lead }) }
        }

        expect history.compare(deadlines, Deadlines {}).cleared == expected
      }
    }
  }
}

test "long leads, which go in smaller batches, match a plain replay" {
  var rng = random.new(3)
  setup = any_setup(edit rng)
  leads = List.filled_by(140, _ => List.filled_by(70, _ => any_lead(edit rng, setup)).flatten())
  expect_plain_report(setup, leads, any_deadlines(edit rng, setup))
}
