// The deadlines that are refused.

import handoff { Deadlines }
import ./office { allow, history }

test "a deadline that couldn't be charged to anyone is refused" {
  empty = history([[]])
  expect empty.replay(Deadlines { stages: allow("Trial", 60) }) fails :unknown_stage("Trial")
  expect empty.replay(Deadlines { stages: allow("Won", 60) }) fails :closed_stage("Won")

  no_time = each(Deadlines { stages: allow("New", 0) }, Deadlines { overall: 0 })
  expect empty.replay(no_time) fails :zero_minutes
}

test "a deadline for a name that's no team's is refused, even if it's a stage's" {
  name = each("Support", "Demo")
  named = allow(name, 60)
  bad = each(Deadlines { turns: named }, Deadlines { totals: named })
  empty = history([[]])
  expect empty.replay(bad) fails :unknown_team(name)
  expect empty.compare(bad, Deadlines {}) fails :unknown_team(name)
  expect empty.compare(Deadlines {}, bad) fails :unknown_team(name)
}

test "a team's deadline of no minutes is refused" {
  bad = each(Deadlines { turns: allow("Sales", 0) }, Deadlines { totals: allow("Sales", 0) })
  empty = history([[]])
  expect empty.replay(bad) fails :zero_minutes
  expect empty.compare(bad, Deadlines {}) fails :zero_minutes
  expect empty.compare(Deadlines {}, bad) fails :zero_minutes
}
