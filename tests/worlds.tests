// Makes random rules, hours, leads and deadlines.

import handoff {
  Action, Deadlines, Event, History, PauseRule, Rules, Shift, Stage, StageId, Weekday, WorkingHours,
}
import random { Rng }
import time
import tzdata
import ./plain { Setup }

// Each has a time when something odd happened to the zone's clocks, or to its calendar.
table Place        | zone_name: Str        | oddity: Str {
  forward          | "America/New_York"    | "2027-03-14T07:00:00Z"
  back             | "Europe/Berlin"       | "2027-10-31T01:00:00Z"
  back_at_midnight | "America/Sao_Paulo"   | "2018-02-18T02:00:00Z"
  half_hour        | "Australia/Lord_Howe" | "2027-04-03T15:00:00Z"
  skipped_day      | "Pacific/Apia"        | "2011-12-30T10:00:00Z"
  repeated_day     | "America/Juneau"      | "1867-10-19T00:00:00Z"
  odd_seconds      | "Africa/Monrovia"     | "1972-01-07T01:00:00Z"
  leap_day         | "Asia/Kathmandu"      | "2028-02-29T06:15:00Z"
  epoch            | "UTC"                 | "1970-01-01T00:00:00Z"
  far_future       | "Pacific/Auckland"    | "9998-12-31T11:00:00Z"
}

const step_count = 90

// Events fall in the `step_count` steps from `start`. Most times and limits are whole numbers of
// steps, so that they often tie.
pub data World { setup: Setup, start: Moment, step: Duration }

// Starts a random test, whose events span an hour and a half, 30 hours or a little over a week.
pub fn seeded_world(seed: u64) -> (Rng, World) {
  var rng = random.new(seed)
  step = [1m, 20m, 20m, 2h][rng.below(4)]
  world = any_world(edit rng, step)
  (rng, world)
}

pub fn any_world(edit rng: Rng, step: Duration) -> World {
  place = Place.all[rng.below(Place.all.size)]
  oddity = time.parse(place.oddity) else panic("the time is valid")
  start = oddity - rng.below(step_count) * step
  names = List.filled_by(if rng.chance(0.5) { 16 } else { 1 + rng.below(16) }, i => "stage {i}")
  team_count = 1 + rng.below(16)
  setup = Setup {
    stages: List.filled_by(
      names.size,
      i => any_stage(edit rng, step, names[i], names, "team {i % team_count}"),
    ),
    zone: tzdata.load(place.zone_name) else panic("the zone exists"),
    shifts: List.filled_by(1 + rng.below(3), _ => any_shift(edit rng)),
    holidays: List.filled_by(rng.below(3), _ => {
      time.date(any_time(edit rng, start, step) + rng.below(6) * 24h)
    }),
    as_of: max(any_time(edit rng, start, step), start + step_count * 4 / 5 * step),
  }

  World { setup, start, step }
}

fn any_shift(edit rng: Rng) -> Shift {
  var days = Weekday.all.filter(_ => rng.chance(0.8))
  if days.is_empty() { days.push(Weekday.all[rng.below(7)]) }
  if rng.chance(0.3) {
    first_minute = rng.below(1440)
    return Shift { days, start: first_minute * 1m, end: rng.between(first_minute + 1, 1440) * 1m }
  }

  first_hour = rng.below(17)
  Shift { days, start: first_hour * 1h, end: (first_hour + 8) * 1h }
}

fn any_time(edit rng: Rng, start: Moment, step: Duration) -> Moment {
  jitter = match rng.below(20) {
    0 => 1m - 1us
    1..=3 => rng.below(150) * 1s
    else => 0s
  }

  start + rng.below(step_count) * step + jitter
}

fn any_limit(edit rng: Rng, step: Duration, most_steps: Int) -> u32? {
  match rng.below(10) {
    0 => none
    1 => 1
    2 => u32.max_value()
    else => u32((1 + rng.below(most_steps)) * step / 1m)
  }
}

pub fn any_stage(edit rng: Rng, step: Duration, name: Str, names: [Text], team: Str) -> Stage {
  next = names.filter(_ => rng.chance(0.7))
  if rng.chance(0.1) { return Stage { name, team: none, next } }

  max_minutes: u32? = if rng.chance(0.1) { 0 } else { any_limit(edit rng, step, 4) }
  pause = PauseRule { is_automatic: rng.chance(0.3), max_minutes }
  Stage { name, team, next, pause: if rng.chance(0.7) { pause } else { none } }
}

pub fn World.any_grace(self, edit rng: Rng) -> u32 {
  if rng.chance(0.4) { 0 } else { any_limit(edit rng, @step, 6) else 0 }
}

pub fn World.any_deadlines(self, edit rng: Rng) -> Deadlines {
  var deadlines = Deadlines { overall: any_limit(edit rng, @step, 20), grace: @any_grace(edit rng) }
  for stage in @setup.stages {
    if stage.team is not none and any_limit(edit rng, @step, 5) is some(minutes) {
      deadlines.stages[stage.name] = minutes
    }
  }

  // Deadlines take another path if no team has any.
  if rng.chance(0.5) { deadlines } else { @with_team_deadlines(edit rng, deadlines) }
}

pub fn World.with_team_deadlines(self, edit rng: Rng, take deadlines: Deadlines) -> Deadlines {
  for name in Set.of(@setup.stages.filter_map(stage => stage.team)) {
    if any_limit(edit rng, @step, 8) is some(minutes) { deadlines.turns[name] = minutes }
    if any_limit(edit rng, @step, 12) is some(minutes) { deadlines.totals[name] = minutes }
  }

  deadlines
}

pub fn World.any_lead(self, edit rng: Rng) -> List<Event> {
  // Some leads seldom move, so that one visit has many pauses.
  move_chance = if rng.chance(0.2) { 0.2 } else { 0.67 }
  events = List.filled_by(rng.below(if rng.chance(0.1) { 60 } else { 10 }), _ => {
    action: Action = if rng.chance(move_chance) {
      :enter(StageId(u8(rng.below(@setup.stages.size))))
    } else if rng.chance(0.5) {
      :pause
    } else {
      :resume
    }

    Event { at: any_time(edit rng, @start, @step), action }
  })

  if rng.chance(0.8) { events.sorted_by(event => event.at) } else { events }
}

pub fn World.any_leads(self, edit rng: Rng, count: Size) -> List<List<Event>> {
  List.filled_by(count, _ => @any_lead(edit rng))
}

pub fn World.working_minutes(self) -> List<Moment> { @setup.working_minutes(@start) }

pub fn World.history_of(self, leads: [List<Event>]) -> History {
  hours = WorkingHours.new(@setup.zone, @setup.shifts, @setup.holidays)
  History.new(Rules.new(@setup.stages), hours, leads, @setup.as_of)
}
