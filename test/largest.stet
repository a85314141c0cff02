// Replays the longest period that's allowed, where the lanes' 32-bit counts are nearly full.

import handoff { Deadlines, Event, History, PauseRule, Rules, Shift, Stage, Weekday, WorkingHours }
import time { Date }
import zone { Zone }

const start = Date { year: 1, month: 1, day: 1 }.start_of_day()
const span = Date { year: 8001, month: 1, day: 1 }.start_of_day() - start

fn main() {
  always = WorkingHours.new(Zone.new_utc(), [Shift { days: Weekday.all, start: 0h, end: 24h }])
  check_due_times(always)
  check_allowances(always)
  check_team_deadlines(always)
  check_graces(always)
}

fn check_due_times(always: WorkingHours) {
  rules = Rules.new([
    Stage { name: "New", team: "Marketing", next: ["Demo"] },
    Stage { name: "Demo", team: "Sales", pause: PauseRule {} },
  ])

  new = rules.stage("New") else panic("the stage exists")
  demo = rules.stage("Demo") else panic("the stage exists")
  handover = start + 3_000_000_000 * 1m
  leads: List<List<Event>> = List.filled_by(100_000, i => [
    Event { at: start, action: :enter(new) },
    Event { at: handover, action: :enter(demo) },
    Event { at: handover, action: :pause },
    Event { at: handover + i * 1m, action: :resume },
  ])

  report =
    History.new(rules, always, leads, start + span).replay(Deadlines { overall: 4_000_000_000 })
  if report.misses.size != leads.size { panic("every lead should be late") }

  for i, miss in report.misses {
    if miss.lead != i or miss.stage != demo { panic("a miss is charged wrongly") }
    if miss.due != start + (4_000_000_000 + i) * 1m { panic("a due time is wrong") }
    if report.minutes.paused(i) != i { panic("a pause is miscounted") }
    if report.minutes.overall(i) + i != span / 1m { panic("a lead's minutes don't add up") }
  }
}

// Each lead is closed and reopened at a different time, before or after its allowance runs out.
fn check_allowances(always: WorkingHours) {
  allowance: u32 = 4_000_000_000
  rules = Rules.new([
    Stage {
      name: "Demo",
      team: "Sales",
      pause: PauseRule { is_automatic: true, max_minutes: allowance },
    },
    Stage { name: "Lost", team: none },
  ])

  demo = rules.stage("Demo") else panic("the stage exists")
  lost = rules.stage("Lost") else panic("the stage exists")
  leads: List<List<Event>> = List.filled_by(100_000, i => [
    Event { at: start, action: :enter(demo) },
    Event { at: start + i * 42_000m, action: :enter(lost) },
    Event { at: start + i * 42_000m, action: :enter(demo) },
  ])

  minutes = History.new(rules, always, leads, start + span).replay().minutes
  for i in 0..leads.size {
    if minutes.paused(i) != allowance { panic("an allowance is miscounted") }
    if minutes.overall(i) + allowance != span / 1m { panic("a lead's minutes don't add up") }
  }
}

// Sales has each lead for a billion minutes, and gets it back after a different time with
// Marketing.
fn check_team_deadlines(always: WorkingHours) {
  rules =
    Rules.new([Stage { name: "New", team: "Marketing" }, Stage { name: "Demo", team: "Sales" }])
  new = rules.stage("New") else panic("the stage exists")
  demo = rules.stage("Demo") else panic("the stage exists")
  handover = start + 1_000_000_000 * 1m
  leads: List<List<Event>> = List.filled_by(100_000, i => [
    Event { at: start, action: :enter(demo) },
    Event { at: handover, action: :enter(new) },
    Event { at: handover + i * 1m, action: :enter(demo) },
  ])

  deadlines = Deadlines {
    turns: Map.of_pairs([("Sales", 3_200_000_000)]),
    totals: Map.of_pairs([("Sales", 4_000_000_000)]),
  }

  misses = History.new(rules, always, leads, start + span).replay(deadlines).misses
  if misses.size != 2 * leads.size { panic("every lead should miss a turn and a total") }

  for i in 0..leads.size {
    (turn, total) = (misses[2 * i], misses[2 * i + 1])
    if turn.lead != i or turn.kind != :turn(handover + i * 1m) { panic("a turn is misplaced") }
    if total.lead != i or total.kind is not :total { panic("a total is misplaced") }
    if turn.due != start + (4_200_000_000 + i) * 1m { panic("a turn's due time is wrong") }
    if total.due != start + (4_000_000_000 + i) * 1m { panic("a total's due time is wrong") }
  }

  if misses.any(miss => miss.due + Int(miss.minutes_late) * 1m != start + span) {
    panic("a late clock should run to the end")
  }
}

// Each lead opens a minute after the last, so the first grace forgives just the later half. The
// others would overflow 32 bits if they were added to the deadline.
fn check_graces(always: WorkingHours) {
  rules = Rules.new([Stage { name: "Demo", team: "Sales" }])
  demo = rules.stage("Demo") else panic("the stage exists")
  leads: List<List<Event>> =
    List.filled_by(100_000, i => [Event { at: start + i * 1m, action: :enter(demo) }])
  history = History.new(rules, always, leads, start + span)

  allowed: u32 = 1_000_000_000
  exact = Deadlines {
    overall: allowed,
    stages: Map.of_pairs([("Demo", allowed)]),
    turns: Map.of_pairs([("Sales", allowed)]),
  }

  misses = history.replay(exact).misses
  if misses.size != 300_000 { panic("every lead should miss all three deadlines") }

  for_half = Deadlines { ..exact, grace: u32(span / 1m - allowed - 50_000) }
  if history.replay(for_half).misses != misses[..150_000] { panic("the wrong misses are kept") }
  if history.compare(exact, for_half).cleared != misses[150_000..] {
    panic("the wrong misses are cleared")
  }

  var huge = copy exact
  for grace in [u32.max_value() - allowed + 1, u32.max_value()] {
    huge.grace = grace
    change = history.compare(huge, exact)
    if change.added != misses or change.teams[0].current != 0 {
      panic("a huge grace should forgive every miss")
    }
  }
}
