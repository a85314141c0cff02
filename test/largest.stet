// Replays the longest period that's allowed, where the lanes' 32-bit counts are nearly full.

import handoff { Deadlines, Event, History, PauseRule, Rules, Shift, Stage, Weekday, WorkingHours }
import time { Date }
import zone { Zone }

fn main() {
  rules = Rules.new([
    Stage { name: "New", team: "Marketing", next: ["Demo"] },
    Stage { name: "Demo", team: "Sales", pause: PauseRule {} },
  ])

  new = rules.stage("New") else panic("the stage exists")
  demo = rules.stage("Demo") else panic("the stage exists")
  always = WorkingHours.new(Zone.new_utc(), [Shift { days: Weekday.all, start: 0h, end: 24h }])
  start = Date { year: 1, month: 1, day: 1 }.start_of_day()
  span = Date { year: 8001, month: 1, day: 1 }.start_of_day() - start
  handover = start + 3_000_000_000 * 1m
  leads: List<List<Event>> = List.filled_by(100_000, i => [
    Event { at: start, action: :enter(new) },
    Event { at: handover, action: :enter(demo) },
    Event { at: handover, action: :pause },
    Event { at: handover + i * 1m, action: :resume },
  ])

  report =
    History.new(rules, always, leads, start + span).replay(Deadlines { overall: 4_000_000_000 })
  if report.misses.size != leads.size { panic("every lead should be late") }

  for i, miss in report.misses {
    if miss.lead != i or miss.stage != demo { panic("a miss is charged wrongly") }
    if miss.due != start + (4_000_000_000 + i) * 1m { panic("a due time is wrong") }
    if report.minutes.paused(i) != i { panic("a pause is miscounted") }
    if report.minutes.overall(i) + i != span / 1m { panic("a lead's minutes don't add up") }
  }
}
