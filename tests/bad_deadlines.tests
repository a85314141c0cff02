// The deadlines that are refused.

import handoff { Deadlines }
import ./office { allow, history }

test "a deadline that couldn't be charged to anyone is refused" {
  empty = history([[]])
  expect empty.replay(Deadlines { stages: allow("Trial", 60) }) fails :unknown_stage("Trial")
  expect empty.replay(Deadlines { stages: allow("Won", 60) }) fails :closed_stage("Won")

  no_time = each(Deadlines { stages: allow("New", 0) }, Deadlines { overall: 0 })
  expect empty.replay(no_time) fails :zero_minutes
}

test "a deadline for a name that's no team's is refused, even if it's a stage's" {
  name = each("Support", "Demo")
  named = allow(name, 60)
  bad = each(Deadlines { turns: named }, Deadlines { totals: named })
  empty = history([[]])
  expect empty.replay(bad) fails :unknown_team(name)
  expect empty.compare(bad, Deadlines {}) fails :unknown_team(name)
  expect empty.compare(Deadlines {}, bad) fails :unknown_team(name)
}

test "a team's deadline of no minutes is refused" {
  bad = each(Deadlines { turns: allow("Sales", 0) }, Deadlines { totals: allow("Sales", 0) })
  empty = history([[]])
  expect empty.replay(bad) fails :zero_minutes
  expect empty.compare(bad, Deadlines {}) fails :zero_minutes
  expect empty.compare(Deadlines {}, bad) fails :zero_minutes
}

test "the error for a bad deadline says what's wrong" {
  (bad, expected) = each(
    (
      Deadlines { stages: allow("Trial", 60) },
      "there's a deadline for Trial, but no stage has that name",
    ),
    (Deadlines { stages: allow("Lost", 60) }, "Lost has a deadline, but no team to meet it"),
    (
      Deadlines { turns: allow("Support", 60) },
      "there's a deadline for Support, but no team has that name",
    ),
    (Deadlines { overall: 0 }, "a deadline has to allow at least a minute"),
  )

  expect history([[]]).replay(bad) fails error and "{error}" == expected
}
