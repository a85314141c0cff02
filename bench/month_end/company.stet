// A made-up company, with its rules, its deadlines and two years of leads.

import handoff { Action, Deadlines, Event, PauseRule, Rules, Shift, Stage, StageId, WorkingHours }
import random { Rng }
import time { Date }
import tzdata
import zone { Zone }

const first_day = Date { year: 2025, month: 1, day: 1 }.start_of_day()
const period = 730 * 24h

const manual = PauseRule { max_minutes: 960 }
const automatic = PauseRule { is_automatic: true, max_minutes: 480 }

// The open stages, in the order that a lead goes through them. Won and Lost come after these.
table Step    | team: Str   | pause: PauseRule? | deadline: Int {
  new         | "Marketing" | none              | 1920
  nurture     | "Marketing" | automatic         | 2400
  scored      | "Marketing" | manual            | 1920
  contacted   | "Outreach"  | manual            | 2400
  qualified   | "Outreach"  | none              | 1920
  demo        | "Sales"     | manual            | 2400
  proposal    | "Sales"     | manual            | 2880
  negotiation | "Sales"     | PauseRule {}      | 3360
  review      | "Legal"     | manual            | 2400
  signature   | "Legal"     | automatic         | 1920
}

const last_step = Step.all.size - 1
const won = last_step + 1
const lost = last_step + 2

pub fn rules() -> Rules { Rules.new(stages()) }

pub fn stages() -> List<Stage> {
  open = Step.all.map(step => {
    neighbors = [Int(step) - 1, Int(step) + 1].filter(next => 0 <= next <= last_step)
    var next: List<Text> = neighbors.map(other => "{Step.all[other].name}")
    next.append(["won", "lost"])
    Stage { name: step.name, team: step.team, next, pause: step.pause }
  })

  open + [Stage { name: "won", team: none }, Stage { name: "lost", team: none }]
}

pub const shifts: List<Shift> = [Shift { start: 9h, end: 12h }, Shift { start: 13h, end: 18h }]

pub fn local_zone() -> Zone { tzdata.load("Europe/Berlin") else panic("the zone exists") }

pub fn holidays() -> List<Date> { List.filled_by(20, i => time.date(first_day + i * 36 * 24h)) }

pub fn hours() -> WorkingHours { WorkingHours.new(local_zone(), shifts, holidays()) }

// Each deadline is the usual one, times a percentage.
pub fn deadlines(percent: fn() -> Int) -> Deadlines {
  var scaled = Deadlines { overall: u32(7200 * percent() / 100) }
  for step in Step.all {
    scaled.stages[step.name] = u32(step.deadline * percent() / 100)
  }

  scaled
}

// Gives every team both of its deadlines, scaled in the same way.
pub fn add_team_deadlines(edit scaled: Deadlines, percent: fn() -> Int) {
  for team in Set.of(Step.all.map(step => "{step.team}")) {
    scaled.turns[team] = u32(3840 * percent() / 100)
    scaled.totals[team] = u32(4800 * percent() / 100)
  }
}

pub fn make_lead(edit rng: Rng) -> List<Event> {
  is_long = rng.chance(0.01)
  size = if is_long { rng.between(50, 300) } else { rng.between(2, 15) }
  usual_wait_ms = if is_long { 20e6 } else { 80e6 }
  is_closed = rng.chance(0.8)
  may_bounce = rng.chance(0.7)
  jump_at = if rng.chance(0.054) { rng.between(1, max(1, size - 2)) } else { 0 }

  var at = first_day + rng.below(period.ms()) * 1ms, step = rng.below(3), is_paused = false
  var events = List.filled_by(size, i => {
    if i > 0 {
      at += (usual_wait_ms * rng.normal().exp()).to_int_clamped(0, period.ms()) * 1ms
    }

    action: Action = if i == 0 {
      enter(step)
    } else if i == size - 1 and is_closed {
      enter(if step > 5 { won } else { lost })
    } else if i == jump_at {
      step += if step + 2 <= last_step { 2 } else { -2 }
      enter(step)
    } else if is_paused and rng.chance(0.8) {
      :resume
    } else if rng.chance(if Step.all[step].pause is none { 0.005 } else { 0.12 }) {
      :pause
    } else {
      step = next_step(edit rng, step, may_bounce)
      enter(step)
    }

    is_paused = action is :pause
    Event { at, action }
  })

  if rng.chance(0.1) { rng.shuffle(edit events) }
  events
}

fn enter(stage: Int) -> Action { :enter(StageId(u8(stage))) }

fn next_step(edit rng: Rng, step: Int, may_bounce: Bool) -> Int {
  may_go_back = step > 0 and (may_bounce or Step.all[step - 1].team == Step.all[step].team)
  if step == last_step or (may_go_back and rng.chance(0.2)) { step - 1 } else { step + 1 }
}
