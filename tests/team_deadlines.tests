// A team's own deadlines, for each of its turns and for its total.

import handoff { Deadlines, Event, History, Rules, Stage, StageId, TeamChange }
import ./office { allow, at, delayed, enter, history, miss, pause, stage, team }

test "moving a lead among a team's own stages doesn't restart its turn" {
  lead: List<Event> = [
    enter(4, "09:00", "Demo"),
    enter(4, "10:00", "Quote"),
    enter(4, "11:00", "Demo"),
    enter(4, "12:00", "Quote"),
    enter(4, "13:00", "Demo"),
    enter(4, "14:00", "Lost"),
  ]
  deadlines = Deadlines {
    stages: Map.of_pairs([("Demo", 60), ("Quote", 60)]),
    turns: allow("Sales", 200),
  }

  expect history([lead]).replay(deadlines).misses
    == [miss(:turn(at(4, "09:00")), "Sales", at(4, "12:20"), "Quote", 100)]
}

test "a team that uses up the overall time misses its total, though another has the overall miss" {
  lead: List<Event> = [
    enter(4, "09:00", "New"),
    enter(4, "16:59", "Demo"),
    enter(5, "09:05", "Lost"),
  ]
  deadlines = Deadlines { overall: 480, totals: Map.of_pairs([("Marketing", 240), ("Sales", 240)]) }
  expect history([lead], at(5, "17:00")).replay(deadlines).misses == [
    miss(:total, "Marketing", at(4, "13:00"), "New", 239),
    miss(:overall, "Sales", at(4, "17:00"), "Demo", 5),
  ]
}

fn two_turns_for_sales() -> History {
  lead: List<Event> = [
    enter(4, "09:00", "Demo"),
    enter(4, "10:30", "New"),
    enter(4, "11:00", "Demo"),
    enter(4, "12:00", "Quote"),
    enter(4, "12:30", "Contract"),
    enter(4, "15:00", "Lost"),
  ]
  history([lead])
}

test "turns that are exactly on time can add up to a missed total" {
  deadlines = Deadlines { turns: allow("Sales", 90), totals: allow("Sales", 160) }
  expect two_turns_for_sales().replay(deadlines).misses
    == [miss(:total, "Sales", at(4, "12:10"), "Quote", 20)]
}

test "a total that's exactly used up is missed once the team holds the lead again" {
  lead: List<Event> = [
    enter(4, "09:00", "Demo"),
    enter(4, "11:00", "Lost"),
    enter(5, "10:00", "Quote"),
    enter(5, "10:30", "Lost"),
  ]
  deadlines = Deadlines { turns: allow("Sales", 120), totals: allow("Sales", 120) }
  expect history([lead], at(5, "10:00")).replay(deadlines).misses.is_empty()
  expect history([lead], at(5, "17:00")).replay(deadlines).misses
    == [miss(:total, "Sales", at(4, "11:00"), "Demo", 30)]
}

test "one delay can miss all four kinds of deadline, and none counts a pause or a weekend" {
  lead: List<Event> = [enter(8, "16:00", "Quote"), pause(8, "16:30")]
  deadlines = Deadlines {
    overall: 30,
    stages: allow("Quote", 75),
    turns: allow("Sales", 60),
    totals: allow("Sales", 45),
  }

  expect history([lead], at(11, "12:00")).replay(deadlines).misses == [
    miss(:visit(at(8, "16:00")), "Sales", at(11, "11:15"), "Quote", 45),
    miss(:turn(at(8, "16:00")), "Sales", at(11, "11:00"), "Quote", 60),
    miss(:total, "Sales", at(11, "10:45"), "Quote", 75),
    miss(:overall, "Sales", at(8, "16:30"), "Quote", 90),
  ]
}

test "a handoff ends a turn, however briefly, and the total carries on" {
  lead: List<Event> = [
    enter(4, "09:00", "Demo"),
    enter(4, "11:00", each("New", "Lost")),
    enter(4, "11:00", "Demo"),
    enter(4, "13:00", "Lost"),
  ]
  deadlines = Deadlines { turns: allow("Sales", 100), totals: allow("Sales", 200) }
  expect history([lead]).replay(deadlines).misses == [
    miss(:turn(at(4, "09:00")), "Sales", at(4, "10:40"), "Demo", 20),
    miss(:turn(at(4, "11:00")), "Sales", at(4, "12:40"), "Demo", 20),
    miss(:total, "Sales", at(4, "12:20"), "Demo", 40),
  ]
}

test "only a total or an overall deadline catches a team that keeps closing and reopening a lead" {
  round = [enter(4, "09:00", "New"), enter(4, "10:00", "Lost")]
  hourly = List.filled_by(8, hour => round.map(event => delayed(event, hour * 1h)))
  report = history([hourly.flatten()]).replay(Deadlines {
    overall: 60,
    stages: allow("New", 60),
    turns: allow("Marketing", 60),
    totals: allow("Marketing", 60),
  })

  expect report.misses.map(miss => (miss.kind, miss.minutes_late))
    == [(:total, 420), (:overall, 420)]
  expect report.bounces.is_empty() and report.illegal_jumps.is_empty()
}

test "a turn is known by the very event that began it, even after a pause or out of hours" {
  began = at(4, "07:00") + 1.5s
  lead: List<Event> = [
    pause(4, "06:00"),
    Event { at: began, action: :enter(stage("Demo")) },
    enter(4, "08:00", "Quote"),
  ]
  expect history([lead]).replay(Deadlines { turns: allow("Sales", 60) }).misses
    == [miss(:turn(began), "Sales", at(4, "10:00"), "Quote", 420)]
}

test "a comparison counts turns and totals, and lists those that only one set misses" {
  current = Deadlines { turns: allow("Sales", 60), totals: allow("Legal", 70) }
  proposed = Deadlines { totals: Map.of_pairs([("Marketing", 20), ("Sales", 60), ("Legal", 80)]) }
  change = two_turns_for_sales().compare(current, proposed)

  expect change.teams == [
    TeamChange { team: team("Marketing"), current: 0, proposed: 1 },
    TeamChange { team: team("Sales"), current: 2, proposed: 1 },
    TeamChange { team: team("Legal"), current: 1, proposed: 1 },
  ]
  expect change.added == [
    miss(:total, "Sales", at(4, "10:00"), "Demo", 120),
    miss(:total, "Marketing", at(4, "10:50"), "New", 10),
  ]
  expect change.cleared == [
    miss(:turn(at(4, "09:00")), "Sales", at(4, "10:00"), "Demo", 30),
    miss(:turn(at(4, "11:00")), "Sales", at(4, "12:00"), "Demo", 30),
  ]
  expect change.reassigned.is_empty()
}

test "a lead's totals are listed by due time, and not by team" {
  lead: List<Event> = [
    enter(4, "09:00", "Demo"),
    enter(4, "10:00", "New"),
    enter(4, "12:00", "Quote"),
  ]
  deadlines = Deadlines { totals: Map.of_pairs([("Marketing", 30), ("Sales", 60)]) }
  expect history([lead], at(4, "12:01")).replay(deadlines).misses == [
    miss(:total, "Sales", at(4, "10:00"), "Demo", 1),
    miss(:total, "Marketing", at(4, "10:30"), "New", 90),
  ]
}

test "a total that's used up isn't missed by a visit that's all excused" {
  lead: List<Event> = [
    enter(4, "09:00", "Demo"),
    enter(4, "10:00", "New"),
    enter(4, "11:00", "Demo"),
    pause(4, "11:00"),
  ]
  expect history([lead]).replay(Deadlines { totals: allow("Sales", 60) }).misses.is_empty()
}

test "a stage and a team that share a name have separate deadlines" {
  rules = Rules.new([
    Stage { name: "Legal", team: "Sales", next: ["Review"] },
    Stage { name: "Review", team: "Legal" },
  ])
  lead: List<Event> = [
    Event { at: at(4, "09:00"), action: :enter(StageId(0)) },
    Event { at: at(4, "10:00"), action: :enter(StageId(1)) },
  ]
  deadlines = Deadlines {
    stages: allow("Legal", 10),
    turns: allow("Legal", 20),
    totals: allow("Legal", 30),
  }

  misses = history([lead], at(4, "11:00"), rules).replay(deadlines).misses
  expect misses.map(each => (each.kind, each.due)) == [
    (:visit(at(4, "09:00")), at(4, "09:10")),
    (:turn(at(4, "10:00")), at(4, "10:20")),
    (:total, at(4, "10:30")),
  ]
}
