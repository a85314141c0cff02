// The small sales office that the hand-worked tests share.

import handoff {
  Comparison, DeadlineKind, Deadlines, Event, History, Miss, PauseRule, Report, Rules, Shift, Stage,
  StageId, TeamId, WorkingHours,
}
import time
import zone { Zone }

pub const office_stages: List<Stage> = [
  Stage { name: "New", team: "Marketing", next: ["Demo", "Nurture", "Lost"] },
  Stage {
    name: "Nurture",
    team: "Marketing",
    next: ["New"],
    pause: PauseRule { is_automatic: true },
  },
  Stage {
    name: "Demo",
    team: "Sales",
    next: ["New", "Quote", "Review", "Lost"],
    pause: PauseRule { max_minutes: 480 },
  },
  Stage {
    name: "Quote",
    team: "Sales",
    next: ["Demo", "Contract", "Lost"],
    pause: PauseRule { max_minutes: 120 },
  },
  Stage { name: "Review", team: "Legal", next: ["Won"], pause: PauseRule {} },
  Stage {
    name: "Contract",
    team: "Legal",
    next: ["Quote", "Lost"],
    pause: PauseRule { is_automatic: true, max_minutes: 60 },
  },
  Stage { name: "Won", team: none },
  Stage { name: "Lost", team: none, next: ["New"] },
]

fn office_rules() -> Rules { Rules.new(office_stages) }

// The office's rules, with another allowance in one stage.
pub fn with_allowance(name: Str, max_minutes: u32?) -> Rules {
  var stages = copy office_stages
  stages[Int(stage(name))].pause = PauseRule { max_minutes }
  Rules.new(stages)
}

pub fn stage(name: Str) -> StageId { office_rules().stage(name) else panic("no such stage") }

pub fn team(name: Str) -> TeamId { office_rules().team(name) else panic("no such team") }

// The day is in January 2027, when the 1st and the 8th are Fridays, and the 4th and 11th Mondays.
pub fn at(day: Int, clock_time: Str) -> Moment {
  time.parse("2027-01-{day.zero_pad(2)}T{clock_time}:00Z") else panic("no such time")
}

pub fn enter(day: Int, clock_time: Str, name: Str) -> Event {
  Event { at: at(day, clock_time), action: :enter(stage(name)) }
}

pub fn pause(day: Int, clock_time: Str) -> Event {
  Event { at: at(day, clock_time), action: :pause }
}

pub fn resume(day: Int, clock_time: Str) -> Event {
  Event { at: at(day, clock_time), action: :resume }
}

pub fn delayed(event: Event, delay: Duration) -> Event { Event { ..event, at: event.at + delay } }

// The office works from 9 to 5 on weekdays.
fn office_hours() -> WorkingHours {
  WorkingHours.new(Zone.new_utc(), [Shift { start: 9h, end: 17h }])
}

// Unless a test says otherwise, the replay stops as the office closes on Monday the 4th.
pub fn history(
  leads: [List<Event>],
  as_of: Moment = at(4, "17:00"),
  rules: Rules = office_rules(),
  hours: WorkingHours = office_hours(),
) -> History {
  History.new(rules, hours, leads, as_of)
}

// Replays one lead with an overall deadline of an hour.
pub fn with_an_hour(lead: [Event], as_of: Moment = at(4, "17:00")) -> Report {
  history([lead.list()], as_of).replay(Deadlines { overall: 60 })
}

// A deadline for one stage, or for one team.
pub fn allow(name: Text, minutes: u32) -> Map<Text, u32> { Map.of_pairs([(name, minutes)]) }

pub fn miss(
  kind: DeadlineKind,
  team_name: Str,
  due: Moment,
  stage_name: Str,
  minutes_late: u32,
  lead: Int = 0,
) -> Miss {
  Miss { lead, kind, due, stage: stage(stage_name), team: team(team_name), minutes_late }
}

// Returns a team's number of misses under the current set, and under the proposed one.
pub fn counts(change: Comparison, team_name: Str) -> (Int, Int) {
  row = change.teams[Int(team(team_name))]
  (row.current, row.proposed)
}
