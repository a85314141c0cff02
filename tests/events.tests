// How events are read: their times, their order and their stages' ids.

import handoff { Deadlines, Event, IllegalJump, Rules, Stage, UnknownStage }
import ./office { at, delayed, enter, history, miss, stage, team, with_an_hour }

test "dropping seconds can bring a deadline forward by 59 of them, and so move the blame" {
  events = [delayed(enter(4, "09:00", "New"), 59s), delayed(enter(4, "10:00", "Demo"), 1s)]
  expect with_an_hour(events).misses is [miss]
    and miss.team == team("Marketing")
    and miss.due == at(4, "10:00")
}

test "events with the same time are taken in the order given, even if that's newest first" {
  lead = [enter(4, "09:00", "New"), enter(4, "09:30", "Demo"), enter(4, "09:30", "Lost")]
  in_order = with_an_hour(lead)
  expect in_order.misses.is_empty() and in_order.illegal_jumps.is_empty()

  newest_first = with_an_hour(lead.reversed())
  expect newest_first.illegal_jumps is [jump]
    and (jump.from, jump.to) == (stage("Lost"), stage("Demo"))
  expect newest_first.misses == [miss(:overall, "Sales", at(4, "10:00"), "Demo", 420)]
}

test "tied events that are given twice are replayed twice" {
  once: List<Event> = [
    enter(4, "09:00", "New"),
    enter(4, "09:30", "Demo"),
    enter(4, "09:30", "Lost"),
  ]
  report = with_an_hour(once + once)
  expect report.minutes.held(0, team("Marketing")) == 30
  expect report.minutes.held(0, team("Sales")) == 0
  expect report.misses.is_empty() and report.bounces.is_empty()
  expect report.illegal_jumps
    == [IllegalJump { lead: 0, at: at(4, "09:30"), from: stage("Lost"), to: stage("Demo") }]
}

test "a placeholder date is taken as a real one" {
  undated = Event { at: Moment.epoch(), action: :enter(stage("Demo")) }
  report = with_an_hour([enter(4, "09:00", "New"), undated, enter(4, "09:30", "Lost")])
  expect report.minutes.held(0, team("Sales")) == 7_138_560
  expect report.minutes.held(0, team("Marketing")) == 30
}

test "a lead that's far older than the rest is counted in full" {
  var leads = List<List<Event>>.filled(5000, [enter(4, "16:00", "New")])
  leads[4500][0].at -= 100 * 7 * 24h
  minutes = history(leads).replay().minutes
  expect minutes.overall(4500) == 100 * 2400 + 60 and minutes.overall(0) == 60
}

test "a stage id from other rules means the stage in its position, if there is one" {
  rules = Rules.new([
    Stage { name: "New", team: "Marketing", next: ["Demo", "Lost"] },
    Stage { name: "Demo", team: "Sales", next: ["New", "Lost"] },
    Stage { name: "Lost", team: none, next: ["New"] },
  ])
  others = Rules.new(["First", "Second", "Third", "Fourth"].map(name => Stage { name, team: none }))
  leads = ["First", "Fourth"].map(name => {
    id = others.stage(name) else panic("the stage exists")
    [Event { at: at(4, "09:00"), action: :enter(id) }].list()
  })

  // New and Marketing come first here, as they do in the office.
  report = history(leads[..1], rules: rules).replay(Deadlines { overall: 60 })
  expect report.minutes.held(0, team("Marketing")) == 480
  expect report.misses == [miss(:overall, "Marketing", at(4, "10:00"), "New", 420)]

  expect history(leads[1..], rules: rules) fails UnknownStage(error)
    and "{error}" == "lead 0 enters a stage that isn't in the rules"
}
