// When a stage's or an overall deadline is missed, and who's charged.

import handoff { Deadlines, Event, Miss, TeamChange }
import ./office {
  allow, at, enter, history, miss, pause, resume, team, with_allowance, with_an_hour,
}

fn misses(deadlines: Deadlines, events: List<Event>) -> List<Miss> {
  history([events]).replay(deadlines).misses
}

test "a lead that's still waiting has missed its deadline" {
  expect misses(Deadlines { stages: allow("New", 60) }, [enter(1, "16:30", "New")])
    == [miss(:visit(at(1, "16:30")), "Marketing", at(4, "09:30"), "New", 450)]
}

test "taking exactly the time allowed is on time" {
  deadlines = each(Deadlines { stages: allow("New", 60) }, Deadlines { overall: 60 })
  opened = enter(1, "16:00", "New")
  closed = each(enter(1, "17:00", "Lost"), enter(4, "09:00", "Lost"))
  expect misses(deadlines, [opened, closed]).is_empty()
  expect misses(deadlines, [opened, enter(4, "09:01", "Lost")]) is [miss] and miss.minutes_late == 1
}

test "passing a lead back and forth dodges its stages' deadlines, but not the overall one" {
  deadlines = Deadlines { overall: 200, stages: Map.of_pairs([("New", 60), ("Demo", 60)]) }
  events: List<Event> = [
    enter(4, "09:00", "New"),
    enter(4, "10:00", "Demo"),
    enter(4, "11:00", "New"),
    enter(4, "12:00", "Demo"),
    enter(4, "13:00", "New"),
    enter(4, "14:00", "Lost"),
  ]

  expect misses(deadlines, events) == [miss(:overall, "Sales", at(4, "12:20"), "Demo", 100)]
}

test "closing and reopening a lead doesn't reset its overall clock" {
  events: List<Event> = [
    enter(1, "09:00", "New"),
    enter(1, "09:50", "Lost"),
    enter(4, "09:00", "New"),
  ]
  expect misses(Deadlines { overall: 60 }, events) is [miss] and miss.due == at(4, "09:10")
}

test "a team that uses up the time can't pass on the blame" {
  handover = each(enter(1, "17:00", "Demo"), enter(2, "12:00", "Demo"), enter(4, "09:00", "Demo"))
  found = misses(Deadlines { overall: 60 }, [enter(1, "16:00", "New"), handover])
  expect found is [miss] and miss.team == team("Marketing") and miss.due == at(1, "17:00")
}

test "a team that closes a lead just in time is charged if another reopens it" {
  closed: List<Event> = [enter(4, "09:00", "New"), enter(4, "10:00", "Lost")]
  expect with_an_hour(closed, at(7, "17:00")).misses.is_empty()
  expect with_an_hour(closed + [enter(7, "09:00", "Demo")], at(7, "17:00")).misses is [miss]
    and miss.team == team("Marketing")
    and miss.due == at(4, "10:00")
}

test "a pause puts a deadline off, as far as its allowance goes" {
  deadlines = each(Deadlines { stages: allow("Demo", 60) }, Deadlines { overall: 60 })
  paused: List<Event> = [enter(4, "09:00", "Demo"), pause(4, "09:30")]
  leads = [paused + [resume(4, "09:45")], paused]
  found = history(leads, rules: with_allowance("Demo", 60)).replay(deadlines).misses
  expect found.map(late => (late.lead, late.due)) == [(0, at(4, "10:15")), (1, at(4, "11:00"))]
}

test "entering the same stage again doesn't restart the visit" {
  events: List<Event> = [enter(4, "15:30", "New"), enter(4, "16:15", "New")]
  expect misses(Deadlines { stages: allow("New", 60) }, events) is [miss]
    and miss.kind == :visit(at(4, "15:30"))
}

test "other deadlines clear some misses, add some and move some to another team" {
  opened = enter(4, "09:00", "New")
  demo = enter(4, "11:00", "Demo")
  leads: List<List<Event>> = [
    [opened, enter(4, "11:00", "Lost")],
    [opened, demo, enter(4, "13:00", "Lost")],
  ]
  proposed = Deadlines { stages: allow("Demo", 90), overall: 180 }
  change = history(leads).compare(Deadlines { overall: 60 }, proposed)

  expect change.cleared is [cleared] and cleared.lead == 0
  expect change.added is [added] and added.lead == 1 and added.due == at(4, "12:30")
  expect change.reassigned is [moved] and moved.proposed.due == at(4, "12:00")
  expect change.teams == [
    TeamChange { team: team("Marketing"), current: 2, proposed: 0 },
    TeamChange { team: team("Sales"), current: 0, proposed: 2 },
    TeamChange { team: team("Legal"), current: 0, proposed: 0 },
  ]
}

test "one lead's pause doesn't move the deadline of another that took as long" {
  opened = enter(4, "09:00", "Review")
  leads: List<List<Event>> = [
    [opened, pause(4, "11:00"), resume(4, "12:00")],
    [opened, pause(4, "09:30"), resume(4, "10:30")],
  ]

  found = history(leads).replay(Deadlines { stages: allow("Review", 60) }).misses
  expect found.map(miss => miss.due) == [at(4, "10:00"), at(4, "11:00")]
}
