import handoff { Deadlines, DeadlinesError, Event, Miss, TeamChange }
import ./office { at, enter, history, pause, resume, stage, team }

fn misses(deadlines: Deadlines, events: List<Event>) -> List<Miss> {
  history([events], at("Mon 17:00")).replay(deadlines).misses
}

fn for_stage(name: Str, minutes: u32) -> Deadlines {
  Deadlines { stages: Map.of_pairs([(name, minutes)]) }
}

test "a lead that's still waiting has missed its deadline" {
  expect misses(for_stage("New", 60), [enter("Fri 16:30", "New")]) == [
    Miss {
      lead: 0,
      kind: :visit(at("Fri 16:30")),
      due: at("Mon 09:30"),
      stage: stage("New"),
      team: team("Marketing"),
      minutes_late: 450,
    },
  ]
}

test "taking exactly the time allowed is on time" {
  deadlines = each(for_stage("New", 60), Deadlines { overall: 60 })
  opened = enter("Fri 16:00", "New")
  expect misses(deadlines, [opened, enter(each("Fri 17:00", "Mon 09:00"), "Lost")]).is_empty()
  expect misses(deadlines, [opened, enter("Mon 09:01", "Lost")]) is [miss]
    and miss.minutes_late == 1
}

test "passing a lead back and forth dodges its stages' deadlines, but not the overall one" {
  deadlines = Deadlines { overall: 200, stages: Map.of_pairs([("New", 60), ("Demo", 60)]) }
  events: List<Event> = [
    enter("Mon 09:00", "New"),
    enter("Mon 10:00", "Demo"),
    enter("Mon 11:00", "New"),
    enter("Mon 12:00", "Demo"),
    enter("Mon 13:00", "New"),
    enter("Mon 14:00", "Lost"),
  ]

  expect misses(deadlines, events) == [
    Miss {
      lead: 0,
      kind: :overall,
      due: at("Mon 12:20"),
      stage: stage("Demo"),
      team: team("Sales"),
      minutes_late: 100,
    },
  ]
}

test "closing and reopening a lead doesn't reset its overall clock" {
  events: List<Event> = [
    enter("Fri 09:00", "New"),
    enter("Fri 09:50", "Lost"),
    enter("Mon 09:00", "New"),
  ]
  expect misses(Deadlines { overall: 60 }, events) is [miss] and miss.due == at("Mon 09:10")
}

test "a team that uses up the time can't pass on the blame" {
  handover = enter(each("Fri 17:00", "Sat 12:00", "Mon 09:00"), "Demo")
  found = misses(Deadlines { overall: 60 }, [enter("Fri 16:00", "New"), handover])
  expect found is [miss] and miss.team == team("Marketing") and miss.due == at("Fri 17:00")
}

test "a pause puts a deadline off, as far as its allowance goes" {
  deadlines = each(for_stage("Demo", 60), Deadlines { overall: 60 })
  paused: List<Event> = [enter("Mon 09:00", "Demo"), pause("Mon 09:30")]
  expect misses(deadlines, paused + [resume("Mon 09:45")]) is [early]
    and early.due == at("Mon 10:15")
  expect misses(deadlines, paused) is [late] and late.due == at("Mon 11:00")
}

test "entering the same stage again doesn't restart the visit" {
  events: List<Event> = [enter("Mon 15:30", "New"), enter("Mon 16:15", "New")]
  expect misses(for_stage("New", 60), events) is [miss] and miss.kind == :visit(at("Mon 15:30"))
}

test "a deadline that couldn't be charged to anyone is refused" {
  expect misses(for_stage("Trial", 60), []) fails DeadlinesError.unknown_stage("Trial")
  expect misses(for_stage("Won", 60), []) fails :closed_stage("Won")
  expect misses(each(for_stage("New", 0), Deadlines { overall: 0 }), []) fails :zero_minutes
}

test "other deadlines clear some misses, add some and move some to another team" {
  opened = enter("Mon 09:00", "New")
  demo = enter("Mon 11:00", "Demo")
  leads: List<List<Event>> = [
    [opened, enter("Mon 11:00", "Lost")],
    [opened, demo, enter("Mon 13:00", "Lost")],
  ]
  proposed = Deadlines { ..for_stage("Demo", 90), overall: 180 }
  change = history(leads, at("Mon 17:00")).compare(Deadlines { overall: 60 }, proposed)

  expect change.cleared is [cleared] and cleared.lead == 0
  expect change.added is [added] and added.lead == 1 and added.due == at("Mon 12:30")
  expect change.reassigned is [moved] and moved.proposed.due == at("Mon 12:00")
  expect change.teams == [
    TeamChange { team: team("Marketing"), current: 2, proposed: 0 },
    TeamChange { team: team("Sales"), current: 0, proposed: 2 },
    TeamChange { team: team("Legal"), current: 0, proposed: 0 },
  ]
}

test "one lead's pause doesn't move the deadline of another that took as long" {
  opened = enter("Mon 09:00", "Contract")
  leads: List<List<Event>> = [
    [opened, pause("Mon 11:00"), resume("Mon 12:00")],
    [opened, pause("Mon 09:30"), resume("Mon 10:30")],
  ]

  found = history(leads, at("Mon 17:00")).replay(for_stage("Contract", 60)).misses
  expect found.map(miss => miss.due) == [at("Mon 10:00"), at("Mon 11:00")]
}
