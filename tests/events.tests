// How events' times, and the order that they're given in, are read.

import handoff { Event }
import ./office { at, delayed, enter, history, miss, stage, team, with_an_hour }

test "dropping seconds can bring a deadline forward by 59 of them, and so move the blame" {
  events = [delayed(enter(4, "09:00", "New"), 59s), delayed(enter(4, "10:00", "Demo"), 1s)]
  expect with_an_hour(events).misses is [miss]
    and miss.team == team("Marketing")
    and miss.due == at(4, "10:00")
}

test "events with the same time are taken in the order given, even if that's newest first" {
  lead = [enter(4, "09:00", "New"), enter(4, "09:30", "Demo"), enter(4, "09:30", "Lost")]
  in_order = with_an_hour(lead)
  expect in_order.misses.is_empty() and in_order.illegal_jumps.is_empty()

  newest_first = with_an_hour(lead.reversed())
  expect newest_first.illegal_jumps is [jump]
    and (jump.from, jump.to) == (stage("Lost"), stage("Demo"))
  expect newest_first.misses == [miss(:overall, "Sales", at(4, "10:00"), "Demo", 420)]
}

test "a placeholder date is taken as a real one" {
  undated = Event { at: Moment.epoch(), action: :enter(stage("Demo")) }
  report = with_an_hour([enter(4, "09:00", "New"), undated, enter(4, "09:30", "Lost")])
  expect report.minutes.held(0, team("Sales")) == 7_138_560
  expect report.minutes.held(0, team("Marketing")) == 30
}

test "a lead that's far older than the rest is counted in full" {
  var leads = List<List<Event>>.filled(5000, [enter(4, "16:00", "New")])
  leads[4500][0].at -= 100 * 7 * 24h
  minutes = history(leads).replay().minutes
  expect minutes.overall(4500) == 100 * 2400 + 60 and minutes.overall(0) == 60
}
