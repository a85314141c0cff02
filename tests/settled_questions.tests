// The owner's answers to questions that SPEC.md left open. NOTES.md has them as rules.

import handoff { Deadlines, Event, Report }
import ./office { at, enter, history, pause, team }

fn with_an_hour(events: List<Event>) -> Report {
  history([events], at("Thu 17:00")).replay(Deadlines { overall: 60 })
}

fn plus(event: Event, delay: Duration) -> Event { Event { ..event, at: event.at + delay } }

test "passing a lead back and forth doesn't renew its pauses, or hold its overall clock still" {
  round = [enter("Mon 09:00", "New"), enter("Mon 09:00", "Demo"), pause("Mon 09:00")]
  hourly = List.filled_by(80, hour => round.map(event => plus(event, hour * 1h)))
  report = with_an_hour(hourly.flatten())
  expect report.minutes.overall(0) == 4 * 480 - 60 and report.minutes.paused(0) == 60
  expect report.misses is [miss] and miss.team == team("Sales") and miss.due == at("Mon 11:00")
  expect report.bounced_leads() == [0]
}

test "a team that closes a lead just in time is charged if another reopens it" {
  closed: List<Event> = [enter("Mon 09:00", "New"), enter("Mon 10:00", "Lost")]
  expect with_an_hour(closed).misses.is_empty()
  expect with_an_hour(closed + [enter("Thu 09:00", "Demo")]).misses is [miss]
    and miss.team == team("Marketing")
    and miss.due == at("Mon 10:00")
}

test "only a total or an overall deadline catches a team that keeps closing and reopening a lead" {
  round = [enter("Mon 09:00", "New"), enter("Mon 10:00", "Lost")]
  hourly = List.filled_by(8, hour => round.map(event => plus(event, hour * 1h)))
  report = history([hourly.flatten()], at("Mon 17:00")).replay(Deadlines {
    overall: 60,
    stages: Map.of_pairs([("New", 60)]),
    turns: Map.of_pairs([("Marketing", 60)]),
    totals: Map.of_pairs([("Marketing", 60)]),
  })

  expect report.misses.map(miss => (miss.kind, miss.minutes_late))
    == [(:total, 420), (:overall, 420)]
  expect report.bounces.is_empty() and report.illegal_jumps.is_empty()
}

test "dropping seconds can bring a deadline forward by 59 of them, and so move the blame" {
  events = [plus(enter("Mon 09:00", "New"), 59s), plus(enter("Mon 10:00", "Demo"), 1s)]
  expect with_an_hour(events.list()).misses is [miss]
    and miss.team == team("Marketing")
    and miss.due == at("Mon 10:00")
}

test "an illegal jump to a closing stage stops the clocks" {
  report = with_an_hour([enter("Mon 09:00", "New"), enter("Mon 09:30", "Won")])
  expect report.illegal_jumps.size == 1
  expect report.minutes.overall(0) == 30 and report.misses.is_empty()
}
