// The owner's answers to questions that SPEC.md left open. NOTES.md has them as rules.

import handoff { Deadlines, Event }
import ./office { allow, at, delayed, enter, history, pause, team, with_allowance, with_an_hour }

test "passing a lead back and forth doesn't renew its pauses, or hold its overall clock still" {
  round = [enter(4, "09:00", "New"), enter(4, "09:00", "Demo"), pause(4, "09:00")]
  hourly = List.filled_by(80, hour => round.map(event => delayed(event, hour * 1h)))
  report = history([hourly.flatten()], at(7, "17:00"), with_allowance("Demo", 60))
    .replay(Deadlines { overall: 60 })
  expect report.minutes.overall(0) == 4 * 480 - 60 and report.minutes.paused(0) == 60
  expect report.misses is [miss] and miss.team == team("Sales") and miss.due == at(4, "11:00")
  expect report.bounced_leads() == [0]
}

test "a team that closes a lead just in time is charged if another reopens it" {
  closed: List<Event> = [enter(4, "09:00", "New"), enter(4, "10:00", "Lost")]
  expect with_an_hour(closed, at(7, "17:00")).misses.is_empty()
  expect with_an_hour(closed + [enter(7, "09:00", "Demo")], at(7, "17:00")).misses is [miss]
    and miss.team == team("Marketing")
    and miss.due == at(4, "10:00")
}

test "only a total or an overall deadline catches a team that keeps closing and reopening a lead" {
  round = [enter(4, "09:00", "New"), enter(4, "10:00", "Lost")]
  hourly = List.filled_by(8, hour => round.map(event => delayed(event, hour * 1h)))
  report = history([hourly.flatten()]).replay(Deadlines {
    overall: 60,
    stages: allow("New", 60),
    turns: allow("Marketing", 60),
    totals: allow("Marketing", 60),
  })

  expect report.misses.map(miss => (miss.kind, miss.minutes_late))
    == [(:total, 420), (:overall, 420)]
  expect report.bounces.is_empty() and report.illegal_jumps.is_empty()
}

test "dropping seconds can bring a deadline forward by 59 of them, and so move the blame" {
  events = [delayed(enter(4, "09:00", "New"), 59s), delayed(enter(4, "10:00", "Demo"), 1s)]
  expect with_an_hour(events).misses is [miss]
    and miss.team == team("Marketing")
    and miss.due == at(4, "10:00")
}

test "an illegal jump to a closing stage stops the clocks" {
  report = with_an_hour([enter(4, "09:00", "New"), enter(4, "09:30", "Won")])
  expect report.illegal_jumps.size == 1
  expect report.minutes.overall(0) == 30 and report.misses.is_empty()
}
