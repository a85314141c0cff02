// Rules in which Sales has two stages, for the cases that are worked out by hand.

import handoff { Event, PauseRule, Rules, Stage, StageId, TeamId }
import time

pub fn sales_rules(quote_allowance: u32? = 120) -> Rules {
  Rules.new([
    Stage { name: "New", team: "Marketing", next: ["Demo", "Lost"] },
    Stage {
      name: "Demo",
      team: "Sales",
      next: ["New", "Quote", "Lost"],
      pause: PauseRule { max_minutes: 480 },
    },
    Stage {
      name: "Quote",
      team: "Sales",
      next: ["Demo", "Contract", "Lost"],
      pause: PauseRule { max_minutes: quote_allowance },
    },
    Stage {
      name: "Contract",
      team: "Legal",
      next: ["Quote", "Lost"],
      pause: PauseRule { is_automatic: true, max_minutes: 60 },
    },
    Stage { name: "Lost", team: none, next: ["New"] },
  ])
}

pub fn stage(name: Str) -> StageId { sales_rules().stage(name) else panic("no such stage") }

pub fn team(name: Str) -> TeamId { sales_rules().team(name) else panic("no such team") }

// The day is in January 2027, when the 4th is a Monday.
pub fn at(day: Int, clock_time: Str) -> Moment {
  time.parse("2027-01-{day.zero_pad(2)}T{clock_time}:00Z") else panic("no such time")
}

pub fn enter(day: Int, clock_time: Str, name: Str) -> Event {
  Event { at: at(day, clock_time), action: :enter(stage(name)) }
}

pub fn pause(day: Int, clock_time: Str) -> Event {
  Event { at: at(day, clock_time), action: :pause }
}
