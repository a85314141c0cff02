// A team may have deadlines of its own.

import handoff { DeadlineKind, Deadlines, Event, History, Miss, Rules, Stage, StageId, TeamChange }
import ./office { office_hours }
import ./sales { at, enter, pause, sales_rules, stage, team }

fn history(lead: List<Event>, as_of: Moment) -> History {
  History.new(sales_rules(), office_hours(), [lead], as_of)
}

fn for_sales(minutes: u32) -> Map<Text, u32> { Map.of_pairs([("Sales", minutes)]) }

fn miss(
  kind: DeadlineKind,
  team_name: Str,
  due: Moment,
  stage_name: Str,
  minutes_late: u32,
) -> Miss {
  Miss { lead: 0, kind, due, stage: stage(stage_name), team: team(team_name), minutes_late }
}

test "a team that uses up the overall time misses its total, though another has the overall miss" {
  lead: List<Event> = [
    enter(4, "09:00", "New"),
    enter(4, "16:59", "Demo"),
    enter(5, "09:05", "Lost"),
  ]
  deadlines = Deadlines { overall: 480, totals: Map.of_pairs([("Marketing", 240), ("Sales", 240)]) }
  expect history(lead, at(5, "17:00")).replay(deadlines).misses == [
    miss(:total, "Marketing", at(4, "13:00"), "New", 239),
    miss(:overall, "Sales", at(4, "17:00"), "Demo", 5),
  ]
}

test "a lead's totals are listed by due time, and not by team" {
  lead: List<Event> = [
    enter(4, "09:00", "Demo"),
    enter(4, "10:00", "New"),
    enter(4, "12:00", "Quote"),
  ]
  deadlines = Deadlines { totals: Map.of_pairs([("Marketing", 30), ("Sales", 60)]) }
  expect history(lead, at(4, "12:01")).replay(deadlines).misses == [
    miss(:total, "Sales", at(4, "10:00"), "Demo", 1),
    miss(:total, "Marketing", at(4, "10:30"), "New", 90),
  ]
}

test "a total that's used up isn't missed by a visit that's all excused" {
  lead: List<Event> = [
    enter(4, "09:00", "Demo"),
    enter(4, "10:00", "New"),
    enter(4, "11:00", "Demo"),
    pause(4, "11:00"),
  ]
  expect history(lead, at(4, "17:00")).replay(Deadlines { totals: for_sales(60) }).misses.is_empty()
}

test "a deadline for a name that's no team's is refused, even if it's a stage's" {
  name = each("Support", "Demo")
  bad = Deadlines { totals: Map.of_pairs([(name, 60)]) }
  empty = history([], at(4, "17:00"))
  expect empty.replay(bad) fails :unknown_team(name)
  expect empty.compare(bad, Deadlines {}) fails :unknown_team(name)
  expect empty.compare(Deadlines {}, bad) fails :unknown_team(name)
}

test "a team's deadline of no minutes is refused" {
  bad = Deadlines { totals: for_sales(0) }
  empty = history([], at(4, "17:00"))
  expect empty.replay(bad) fails :zero_minutes
  expect empty.compare(bad, Deadlines {}) fails :zero_minutes
  expect empty.compare(Deadlines {}, bad) fails :zero_minutes
}

test "a stage and a team that share a name have separate deadlines" {
  rules = Rules.new([
    Stage { name: "Legal", team: "Sales", next: ["Review"] },
    Stage { name: "Review", team: "Legal" },
  ])
  lead: List<Event> = [
    Event { at: at(4, "09:00"), action: :enter(StageId(0)) },
    Event { at: at(4, "10:00"), action: :enter(StageId(1)) },
  ]
  deadlines = Deadlines {
    stages: Map.of_pairs([("Legal", 10)]),
    totals: Map.of_pairs([("Legal", 30)]),
  }

  misses = History.new(rules, office_hours(), [lead], at(4, "11:00")).replay(deadlines).misses
  expect misses.map(each => (each.kind, each.due))
    == [(:visit(at(4, "09:00")), at(4, "09:10")), (:total, at(4, "10:30"))]
}
