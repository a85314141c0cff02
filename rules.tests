test "stages and teams are found by name" {
  rules = Rules.new([
    Stage { name: "New", team: "Marketing", next: ["Demo"] },
    Stage { name: "Demo", team: "Sales", next: ["Nurture", "Won"] },
    Stage { name: "Nurture", team: "Marketing" },
    Stage { name: "Won", team: none },
  ])

  expect rules.teams().map(team => copy rules.team_name(team)) == ["Marketing", "Sales"]
  expect rules.stage("Won") is some(won) and rules.stage_name(won) == "Won"
  expect rules.stages[2].team == rules.team("Marketing")
  expect rules.stages[1].next == [StageId(2), StageId(3)]
  expect rules.stage("won") is none and rules.team("Legal") is none
}

fn numbered_stages(count: Size) -> List<Stage> {
  List.filled_by(count, i => Stage { name: "stage {i}", team: "team {i}" })
}

test "sixteen stages fit, each with its own team, and seventeen don't" {
  expect Rules.new(numbered_stages(16)).teams().size == 16
  expect Rules.new(numbered_stages(17)) fails :too_many_stages(17)
}

test "rules that contradict themselves are refused" {
  won = Stage { name: "Won", team: none }
  expect Rules.new([won, won]) fails :duplicate_stage("Won")
  expect Rules.new([Stage { ..won, next: ["Lost"] }]) fails :unknown_stage("Lost")
  expect Rules.new([Stage { ..won, pause: PauseRule {} }]) fails :pause_in_closed_stage("Won")
}
