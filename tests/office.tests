// A small sales office, for the tests that are worked out by hand.

import handoff { Event, History, PauseRule, Rules, Shift, Stage, StageId, TeamId, WorkingHours }
import time
import zone { Zone }

pub fn office_rules() -> Rules {
  Rules.new([
    Stage { name: "New", team: "Marketing", next: ["Demo", "Nurture", "Lost"] },
    Stage {
      name: "Nurture",
      team: "Marketing",
      next: ["New"],
      pause: PauseRule { is_automatic: true },
    },
    Stage {
      name: "Demo",
      team: "Sales",
      next: ["New", "Contract", "Lost"],
      pause: PauseRule { max_minutes: 60 },
    },
    Stage { name: "Contract", team: "Legal", next: ["Won"], pause: PauseRule {} },
    Stage { name: "Won", team: none },
    Stage { name: "Lost", team: none, next: ["New"] },
  ])
}

pub fn stage(name: Str) -> StageId { office_rules().stage(name) else panic("no such stage") }

pub fn team(name: Str) -> TeamId { office_rules().team(name) else panic("no such team") }

// Reads a time such as "Fri 16:30", in the week from Friday 8 January 2027.
pub fn at(text: Str) -> Moment {
  day = ["Fri", "Sat", "Sun", "Mon", "Tue", "Wed", "Thu"].find(text[..3]) else panic("no such day")
  time.parse("2027-01-{(8 + day).zero_pad(2)}T{text[4..]}:00Z") else panic("no such time")
}

pub fn enter(when: Str, name: Str) -> Event { Event { at: at(when), action: :enter(stage(name)) } }

pub fn pause(when: Str) -> Event { Event { at: at(when), action: :pause } }

pub fn resume(when: Str) -> Event { Event { at: at(when), action: :resume } }

// The office works from 9 to 5 on weekdays.
pub fn office_hours() -> WorkingHours {
  WorkingHours.new(Zone.new_utc(), [Shift { start: 9h, end: 17h }])
}

pub fn history(leads: [List<Event>], as_of: Moment) -> History {
  History.new(office_rules(), office_hours(), leads, as_of)
}
