// Illegal jumps, bounces and refused pauses.

import handoff { Bounce, Event, IllegalJump, RefusedPause, Report }
import ./office { at, enter, history, miss, pause, resume, stage, team, with_an_hour }

fn replay(leads: [List<Event>]) -> Report { history(leads, at(7, "17:00")).replay() }

test "an illegal jump is reported, and then followed" {
  report =
    replay([[enter(4, "09:00", "New"), enter(4, "20:00", "Review"), enter(5, "09:00", "Won")]])
  expect report.illegal_jumps
    == [IllegalJump { lead: 0, at: at(4, "20:00"), from: stage("New"), to: stage("Review") }]
}

test "a lead may start in any stage, and entering the same one again isn't a move" {
  report = replay([[enter(4, "09:00", "Review"), enter(4, "10:00", "Review")]])
  expect report.illegal_jumps.is_empty() and report.bounces.is_empty()
}

test "a lead bounces each time that it goes back to an earlier team" {
  new = enter(4, "09:00", "New")
  demo = enter(4, "10:00", "Demo")
  back = enter(5, "09:00", "New")
  report = replay([
    [new, demo, enter(4, "11:00", "Review")],
    [new, demo, back, enter(5, "10:00", "Demo")],
    [new, enter(4, "10:00", each("Nurture", "Lost")), back],
    [new, demo, enter(4, "11:00", "Lost"), back],
  ])

  expect report.bounced_leads() == [1, 3]
  expect report.bounces == [
    Bounce { lead: 1, at: at(5, "09:00"), from: team("Sales"), to: team("Marketing") },
    Bounce { lead: 1, at: at(5, "10:00"), from: team("Marketing"), to: team("Sales") },
    Bounce { lead: 3, at: at(5, "09:00"), from: team("Sales"), to: team("Marketing") },
  ]
}

test "a pause needs a stage with a pause rule" {
  report = replay([
    [pause(4, "08:00"), enter(4, "09:00", "New"), pause(4, "10:00"), resume(4, "11:00")],
    [enter(4, "09:00", "Demo"), pause(4, "10:00")],
  ])

  expect report.refused_pauses == [
    RefusedPause { lead: 0, at: at(4, "08:00"), stage: none },
    RefusedPause { lead: 0, at: at(4, "10:00"), stage: stage("New") },
  ]
}

// The bounces are scanned 4,096 at a time.
test "a bounced lead is listed once, wherever its bounces fall among thousands" {
  (bounce_counts, bounced): (List<Int>, List<Int>) = each(
    ([3, 0, 4093, 1, 9000, 0, 2], [0, 2, 3, 4, 6]),
    ([4094, 2, 1], [0, 1, 2]),
    ([4095, 2, 1], [0, 1, 2]),
    ([4096, 2, 1], [0, 1, 2]),
    ([4097, 2, 1], [0, 1, 2]),
    ([8192, 2, 1], [0, 1, 2]),
  )

  moves = [enter(4, "09:00", "New"), enter(4, "09:00", "Demo")]
  report = replay(bounce_counts.map(count => List.filled_by(count + 2, i => moves[i % 2])))
  expect report.bounces.size == bounce_counts.sum() and report.bounced_leads() == bounced
}

test "a pause while a lead is closed is refused, and excuses nothing once it's reopened" {
  report = with_an_hour([
    enter(4, "09:00", "New"),
    enter(4, "09:30", "Lost"),
    pause(4, "10:00"),
    enter(4, "16:00", "New"),
  ])

  expect report.refused_pauses
    == [RefusedPause { lead: 0, at: at(4, "10:00"), stage: stage("Lost") }]
  expect report.minutes.held(0, team("Marketing")) == 90 and report.minutes.paused(0) == 0
  expect report.misses == [miss(:overall, "Marketing", at(4, "16:30"), "New", 30)]
  expect report.illegal_jumps.is_empty() and report.bounces.is_empty()
}
