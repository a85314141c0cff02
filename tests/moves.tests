import handoff { Bounce, Event, IllegalJump, RefusedPause, Report, UnsupportedPeriod }
import time { Date }
import ./office { at, enter, history, pause, resume, stage, team }

fn replay(leads: [List<Event>]) -> Report { history(leads, at(7, "17:00")).replay() }

test "an illegal jump is reported, and then followed" {
  report =
    replay([[enter(4, "09:00", "New"), enter(4, "20:00", "Review"), enter(5, "09:00", "Won")]])
  expect report.illegal_jumps
    == [IllegalJump { lead: 0, at: at(4, "20:00"), from: stage("New"), to: stage("Review") }]
}

test "a lead may start in any stage, and entering the same one again isn't a move" {
  report = replay([[enter(4, "09:00", "Review"), enter(4, "10:00", "Review")]])
  expect report.illegal_jumps.is_empty() and report.bounces.is_empty()
}

test "a lead bounces each time that it goes back to an earlier team" {
  new = enter(4, "09:00", "New")
  demo = enter(4, "10:00", "Demo")
  back = enter(5, "09:00", "New")
  report = replay([
    [new, demo, enter(4, "11:00", "Review")],
    [new, demo, back, enter(5, "10:00", "Demo")],
    [new, enter(4, "10:00", each("Nurture", "Lost")), back],
    [new, demo, enter(4, "11:00", "Lost"), back],
  ])

  expect report.bounced_leads() == [1, 3]
  expect report.bounces == [
    Bounce { lead: 1, at: at(5, "09:00"), from: team("Sales"), to: team("Marketing") },
    Bounce { lead: 1, at: at(5, "10:00"), from: team("Marketing"), to: team("Sales") },
    Bounce { lead: 3, at: at(5, "09:00"), from: team("Sales"), to: team("Marketing") },
  ]
}

test "a pause needs a stage with a pause rule" {
  report = replay([
    [pause(4, "08:00"), enter(4, "09:00", "New"), pause(4, "10:00"), resume(4, "11:00")],
    [enter(4, "09:00", "Demo"), pause(4, "10:00")],
  ])

  expect report.refused_pauses == [
    RefusedPause { lead: 0, at: at(4, "08:00"), stage: none },
    RefusedPause { lead: 0, at: at(4, "10:00"), stage: stage("New") },
  ]
}

test "a period that can't be counted is refused" {
  (first_year, last_year) = each((-1, 2000), (9000, 10_001), (1, 9999))
  first = Event { at: Moment.epoch() + (first_year - 1970) * 8766h, action: :enter(stage("New")) }
  expect history([[first]], Moment.epoch() + (last_year - 1970) * 8766h) fails UnsupportedPeriod {
    ..,
  }
}

fn new_year(year: time.Year) -> Moment { Date { year, month: 1, day: 1 }.start_of_day() }

test "a period may reach each of its limits, but not go a microsecond further" {
  (first, as_of, before, after) = each(
    (new_year(0), new_year(1), 1us, 0us),
    (new_year(9999), new_year(9999) + 365 * 24h - 1us, 0us, 1us),
    (new_year(1000), new_year(9000), 0us, 1us),
  )

  opened = Event { at: first, action: :enter(stage("New")) }
  expect history([[opened]], as_of) succeeds

  (earliest, latest) = (first - before, as_of + after)
  lead: List<Event> = [Event { ..opened, at: earliest }]
  expect history([lead], latest) fails UnsupportedPeriod { earliest: earliest, as_of: latest }
}

test "a lead is listed once, however many bounces there are" {
  counts = [3, 0, 4093, 1, 9000, 0, 2]
  moves = [enter(4, "09:00", "New"), enter(4, "09:00", "Demo")]
  report = replay(counts.map(count => List.filled_by(count + 2, i => moves[i % 2])))
  expect report.bounces.size == counts.sum() and report.bounced_leads() == [0, 2, 3, 4, 6]
}

// The bounces are scanned 4,096 at a time.
test "a bounced lead is listed once, wherever its bounces fall among thousands" {
  bounce_counts = [each(4094, 4095, 4096, 4097, 8192), 2, 1]
  (new, demo) = (enter(4, "09:00", "New"), enter(4, "09:00", "Demo"))
  leads =
    bounce_counts.map(count => List.filled_by(count + 2, i => if i % 2 == 0 { new } else { demo }))
  report = history(leads).replay()
  expect report.bounces.size == bounce_counts.sum() and report.bounced_leads() == [0, 1, 2]
}
