test "stages and teams are found by name" {
  rules = Rules.new([
    Stage { name: "New", team: "Marketing", next: ["Demo"] },
    Stage { name: "Demo", team: "Sales", next: ["Nurture", "Won"] },
    Stage { name: "Nurture", team: "Marketing" },
    Stage { name: "Won", team: none },
  ])

  expect rules.teams().map(team => copy rules.team_name(team)) == ["Marketing", "Sales"]
  expect rules.stage("Won") is some(won) and rules.stage_name(won) == "Won"
  expect rules.stages[2].team == rules.team("Marketing")
  expect rules.stages[1].next == [StageId(2), StageId(3)]
  expect rules.stage("won") is none and rules.team("Legal") is none
}

fn numbered_stages(count: Size) -> List<Stage> {
  List.filled_by(count, i => Stage { name: "stage {i}", team: "team {i}" })
}

test "sixteen stages fit, each with its own team, and seventeen don't" {
  expect Rules.new(numbered_stages(16)).teams().size == 16
  expect Rules.new(numbered_stages(17)) fails :too_many_stages(17)
}

test "rules that contradict themselves are refused" {
  won = Stage { name: "Won", team: none }
  expect Rules.new([won, won]) fails :duplicate_stage("Won")
  expect Rules.new([Stage { ..won, next: ["Lost"] }]) fails :unknown_stage("Lost")
  expect Rules.new([Stage { ..won, pause: PauseRule {} }]) fails :pause_in_closed_stage("Won")
}

test "the error for bad rules says what's wrong" {
  new = Stage { name: "New", team: "Marketing", next: ["Demo", "Lost"] }
  demo = Stage { name: "Demo", team: "Sales", next: ["New", "Lost"] }
  lost = Stage { name: "Lost", team: none, next: ["New"] }
  (stages, expected): (List<Stage>, Str) = each(
    (numbered_stages(17), "there are 17 stages, and the limit is 16"),
    ([new, new, demo, lost], "two stages are named New"),
    ([new, demo], "a stage leads to Lost, but no stage has that name"),
    ([new, demo, Stage { ..lost, pause: PauseRule {} }], "Lost has a pause rule, but no team"),
  )

  expect Rules.new(stages) fails error and "{error}" == expected
}

// These are the characters with Unicode's White_Space property.
fn is_white_space(code: u32) -> Bool {
  code is 9..=13 | 0x20 | 0x85 | 0xa0 | 0x1680 | 0x2000..=0x200a
    or code is 0x2028 | 0x2029 | 0x202f | 0x205f | 0x3000
}

fn accepted_name(team: Str) -> Text? {
  rules = Rules.new([Stage { name: "New", team }]) catch _ { return none }
  rules.team_name(TeamId(0))
}

test "white space is refused at either end of a team's name, and any other name is kept" {
  for code in 0..=0x10ffff {
    char = Char.of(u32(code)) else continue
    for name in ["{char}", "{char}Sales", "Sales{char}"] {
      expect accepted_name(name) == if is_white_space(u32(code)) { none } else { name }
    }

    expect accepted_name("Inside{char}Sales") == "Inside{char}Sales"
  }
}

test "a stage's name may be empty, or have white space around it" {
  name = each("", " ", " New", "New\u{a0}")
  expect Rules.new([Stage { name, team: "Sales" }]).stage(name) == StageId(0)
}
